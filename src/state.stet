// The stored data, and the rules that every change to it has to pass.
import error
import unicode
import server/saved_state { Tx }
import server/store
import ./access
import ./ballot_box { BallotBox }
import ./census { Census }
import ./findings { Entry }
import ./recount { Revision }

pub type Title = Text
  where it.char_count() <= 200 and not unicode.trim(it).is_empty(), "must have 1 to 200 characters"

pub data Consultation { title: Title }

pub type StatementText = Text
  where it.char_count() <= 280 and not unicode.trim(it).is_empty(), "must have 1 to 280 characters"

pub data Statement { author: Text, text: StatementText, duplicate_of: Text? = none }

// A statement is live unless it has been screened out.
pub fn Statement.is_live(self) -> Bool { @duplicate_of is none }

pub data StatementIndexes {
  live: store.Index<Text>,            // by consultation
  author: store.Index<(Text, Text)>,  // by consultation and author
}

pub StatementIndexes is store.Indexes<(Text, Text), Statement> {
  fn add_keys(edit self, key: (Text, Text), statement: Statement) {
    if statement.is_live() { @live.add(key.0) }
    @author.add((key.0, statement.author))
  }
}

pub type State {
  pub consultations: store.Table<Text, Consultation> = store.Table(),
  // By consultation and id, which puts the oldest first.
  pub statements: store.Table<(Text, Text), Statement, store.InMemory, StatementIndexes> =
    store.Table(),
  pub ballot_box: BallotBox = BallotBox(),
  // These two are by consultation.
  pub censuses: store.Table<Text, Census> = store.Table(),
  pub revisions: store.Table<Text, Revision> = store.Table(),
}

pub State is store.Tables

// These lookups fail with 404.
pub fn State.consultation(self, id: Str) -> Consultation { error.found(@consultations.get(id)) }

pub fn State.statement(self, consultation: Str, id: Str) -> Statement {
  error.found(@statements.get((consultation, id)))
}

pub fn State.census(self, consultation: Str) -> Census {
  @censuses.get(consultation) else Census.empty()
}

// Returns the statements that are live now, oldest first, even if the census is older than that.
pub fn State.live_entries(self, consultation: Str, census: Census) -> List<Entry> {
  rows = @statements.all_with_key(it => it.live, consultation).to_list()
  rows.map((((_, id), statement)) => Entry {
    id,
    text: statement.text,
    opinions: census.opinions(id),
  })
}

pub const database = saved_state.Database<State>.new()

pub State is saved_state.Stored {
  keeps_members = true
  keeps_jobs = true

  // Asks for recounts here, so that no route can forget to.
  fn add_to_change(before: State, edit after: State, edit tx: Tx) {
    var changed = Set<Text>()
    _ = after.statements.all_changes(before.statements, ((consultation, _), _, _) => {
      changed.add(consultation)
      true
    })

    _ = after.ballot_box.all_changes(before.ballot_box, (consultation, _) => {
      changed.add(consultation)
      true
    })

    for consultation in changed { recount.request(edit after, edit tx, consultation) }
  }

  fn rules(before: State, after: State, edit tx: Tx) {
    // A new table won't compile until it's listed here.
    State { consultations, statements, ballot_box, censuses: _, revisions: _ } = after
    by_planner = access.is_planner(tx.role)

    run_by_planners = consultations.all_changes(before.consultations, (_, _, _) => by_planner)
    tx.guard_rule("only a planner changes a consultation", run_by_planners)

    words_stand = statements.all_changes(
      before.statements,
      (_, earlier, later) => match (earlier, later) {
        (none, some(posted)) => posted.author == tx.user_id and posted.is_live()
        (some(was), some(now)) => by_planner and now.text == was.text and now.author == was.author
        (_, none) => false
      },
    )
    tx.guard_rule(
      "a statement keeps its author's words, and only a planner screens it out",
      words_stand,
    )

    own_votes_only = ballot_box.all_changes(before.ballot_box, (_, rider) => rider == tx.user_id)
    kept_own_votes_only = tx.keeps_rule("only its rider changes a vote", own_votes_only)
    proved require kept_own_votes_only

    // An honest request can break a quota, so these have messages, which are sent with a 409.
    author_has_room = statements.all_changes(before.statements, ((consultation, _), _, _) => {
      statements.count_by(it => it.author, (consultation, tx.user_id)) <= 20
    })

    tx.guard_rule(
      "a rider's quota of statements",
      author_has_room,
      message: "You can post at most 20 statements in a consultation.",
    )

    consultation_has_room = statements.all_changes(before.statements, ((consultation, _), _, _) => {
      statements.count_by(it => it.live, consultation) <= 2_000
    })

    tx.guard_rule(
      "a consultation's quota of statements",
      consultation_has_room,
      message: "A consultation can have at most 2,000 statements, apart from duplicates.",
    )
  }
}

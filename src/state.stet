// The stored data, and the rules that every change to it has to pass.
import error
import unicode
import server/saved_state { Tx }
import server/store
import ./access
import ./ballot_box { BallotBox }
import ./census { Census }
import ./findings { Entry }
import ./publishing { Publication }
import ./recount { Revision }
import ./stage { has_come, Stage }
import ./wording { shows_something }

pub type Title = Text
  where it.char_count() <= 200 and not unicode.trim(it).is_empty(), "must have 1 to 200 characters"

pub data Consultation { title: Title, closes_at: Moment? = none }

pub type StatementText = Text
  where it.char_count() <= 280 and not unicode.trim(it).is_empty(), "must have 1 to 280 characters"

pub data Statement {
  author: Text,
  text: StatementText,
  duplicate_of: Text? = none,
  is_taken_down: Bool = false,
}

// A statement is live unless it has been screened out or taken down.
pub fn Statement.is_live(self) -> Bool { @duplicate_of is none and not @is_taken_down }

pub data StatementIndexes {
  live: store.Index<Text>,              // by consultation
  taken_down: store.Index<Text>,        // by consultation
  author: store.Index<(Text, Text)>,    // by consultation and author
  original: store.Index<(Text, Text)>,  // the duplicates, by consultation and original
}

pub StatementIndexes is store.Indexes<(Text, Text), Statement> {
  fn add_keys(edit self, key: (Text, Text), statement: Statement) {
    if statement.is_live() { @live.add(key.0) }
    if statement.is_taken_down { @taken_down.add(key.0) }
    @author.add((key.0, statement.author))
    if statement.duplicate_of is some(id) { @original.add((key.0, id)) }
  }
}

pub type State {
  pub consultations: store.Table<Text, Consultation> = store.Table(),
  // By consultation and id, which puts the oldest first.
  pub statements: store.Table<(Text, Text), Statement, store.InMemory, StatementIndexes> =
    store.Table(),
  pub ballot_box: BallotBox = BallotBox(),
  // These three are by consultation.
  pub censuses: store.Table<Text, Census> = store.Table(),
  pub revisions: store.Table<Text, Revision> = store.Table(),
  pub publications: store.Table<Text, Publication> = store.Table(),
  // Only `mend_old_duplicates` adds to this, which is how the rules know its change from any other.
  duplicates_mended: Int = 0,
}

pub State is store.Tables

pub fn State.new() -> State { State {} }

// These lookups fail with 404.
pub fn State.consultation(self, id: Str) -> Consultation { error.found(@consultations.get(id)) }

pub fn State.statement(self, consultation: Str, id: Str) -> Statement {
  error.found(@statements.get((consultation, id)))
}

// This goes by the clock, so a consultation closes on time even if the server is down then.
pub fn State.stage(self, consultation: Str, now: Moment) -> Stage {
  claim (result is :published) == (@publications.row(consultation) is not none)
  claim if @consultations.row(consultation)?.closes_at is some(closes_at) {
    (if closes_at <= now { result is not :open })
      and if closes_at - now >= 1ms { result is not :closed }
  } else {
    result is not :closed
  }

  if @publications.has(consultation) { return :published }
  if has_come(@consultations.get(consultation)?.closes_at, now) { :closed } else { :open }
}

pub fn State.is_live(self, consultation: Str, id: Str) -> Bool {
  @statements.get((consultation, id)) is some(statement) and statement.is_live()
}

// Makes each duplicate of one statement a duplicate of another.
pub fn State.move_duplicates(edit self, consultation: Str, from_id: Str, to_id: Str) {
  claim if from_id != to_id {
    @statements.count_by(it => it.original, (consultation, from_id)) == 0
  }

  keys = @statements.all_with_key(it => it.original, (consultation, from_id)).keys()
  for done, key in keys {
    invariant every other: (Text, Text) {
      if (old @statements).row(other) is some(was) and keys[..done].has(other) {
        @statements.row(other) == Statement { ..was, duplicate_of: to_id }
      } else {
        @statements.row(other) == (old @statements).row(other)
      }
    }

    _ = @statements.update(key, row => row.duplicate_of = to_id)
  }

  spec left = @statements.rows_with(it => it.original, (consultation, from_id))
  prove if from_id != to_id {
    every key: (Text, Text) { left.get(key) is none }
  }

  prove if from_id != to_id { left.size() == 0 }
}

// An earlier release left a duplicate behind when its original was screened out. This gives each of
// those the live statement at the end of its chain.
pub fn State.mend_old_duplicates(edit self) {
  for (consultation, id) in @statements.all().keys() {
    var original = @statements.get((consultation, id))?.duplicate_of else continue
    if @is_live(consultation, original) { continue }

    // No release has allowed a circle, so this ends.
    while not @is_live(consultation, original) {
      original = @statements.get((consultation, original))?.duplicate_of
        else panic("no statement is ever deleted")
    }

    _ = @statements.update((consultation, id), row => row.duplicate_of = original)
    @duplicates_mended += 1
  }
}

pub fn State.census(self, consultation: Str) -> Census {
  claim if @censuses.row(consultation) is some(saved) {
    identical(result, saved)
  } else {
    result.camps.is_empty()
  }

  @censuses.get(consultation) else Census.empty()
}

// Returns the ids of the statements that are live now, oldest first.
pub fn State.live_ids(self, consultation: Str) -> List<Text> {
  claim @are_live_ids(consultation, result)

  keys = @statements.all_with_key(it => it.live, consultation).keys()
  prove every key in keys {
    key.0 == consultation and @statements.row(key) is some(row) and row.is_live()
  }

  keys.map(key => key.1)
}

// Returns the statements that are live now, oldest first, even if the census is older than that.
pub fn State.live_entries(self, consultation: Str, census: Census) -> List<Entry> {
  claim @are_live_ids(consultation, result.map(entry => entry.id))
  claim every entry in result {
    @text_of(consultation, entry.id) == entry.text
      and entry.opinions == census.opinions_of(entry.id)
  }

  rows = @statements.all_with_key(it => it.live, consultation).to_list()
  prove every (key, _) in rows { @statements.rows_with(it => it.live, consultation).has(key) }
  prove every (key, row) in rows {
    key.0 == consultation and @statements.row(key) == row and row.is_live()
  }

  rows.map((((_, id), statement)) => Entry {
    id,
    text: statement.text,
    opinions: census.opinions(id),
  })
}

pub const database = saved_state.Database<State>.new()

pub State is saved_state.Stored {
  keeps_members = true
  keeps_jobs = true

  // Asks for recounts here, so that no route can forget to.
  fn add_to_change(before: State, edit after: State, edit tx: Tx) {
    var changed = Set<Text>()
    _ = after.statements.all_changes(before.statements, ((consultation, _), _, _) => {
      changed.add(consultation)
      true
    })

    _ = after.ballot_box.all_changes(before.ballot_box, vote => {
      changed.add(vote.consultation)
      true
    })

    for consultation in changed { recount.request(edit after, edit tx, consultation) }
  }

  fn rules(before: State, after: State, edit tx: Tx) {
    // A new table won't compile until it's listed here.
    State {
      consultations,
      statements,
      ballot_box,
      censuses: _,
      revisions: _,
      publications,
      duplicates_mended,
    } = after

    by_planner = access.is_planner(tx.role)
    by_mending = tx.user_id == "" and duplicates_mended > before.duplicates_mended

    run_by_planners = consultations.all_changes(before.consultations, (_, _, _) => by_planner)
    kept_run_by_planners = tx.keeps_rule("only a planner changes a consultation", run_by_planners)
    proved require kept_run_by_planners

    not_backdated = consultations.all_changes(before.consultations, (_, earlier, later) => {
      closes_at = later?.closes_at else return true
      closes_at >= tx.now or earlier?.closes_at == closes_at
    })

    kept_not_backdated = tx.keeps_rule("closing isn't backdated", not_backdated)
    proved require kept_not_backdated

    words_stand = statements.all_changes(
      before.statements,
      ((consultation, _), earlier, later) => match (earlier, later) {
        (none, some(posted)) => posted.author == tx.user_id and posted.is_live()
        (some(was), some(now)) => {
          is_mended = by_mending
            and now.duplicate_of is not none
            and was.duplicate_of is some(original)
            and not before.is_live(consultation, original)
          (by_planner or is_mended) and now.text == was.text and now.author == was.author
        }
        (_, none) => false
      },
    )
    kept_words_stand = tx.keeps_rule(
      "a statement keeps its author's words, and only a planner screens it out",
      words_stand,
    )
    proved require kept_words_stand

    planners_take_down = statements.all_changes(before.statements, (_, earlier, later) => {
      by_planner or earlier is none or earlier?.is_taken_down == later?.is_taken_down
    })

    kept_planners_take_down =
      tx.keeps_rule("only a planner takes a statement down or puts it back", planners_take_down)
    proved require kept_planners_take_down

    // The stored types can't require this, since an earlier release saved some blanks.
    new_words_show = consultations.all_changes(before.consultations, (_, earlier, later) => {
      earlier is not none or (later is some(opened) and shows_something(opened.title))
    })
      and statements.all_changes(before.statements, (_, earlier, later) => {
        earlier is not none or (later is some(posted) and shows_something(posted.text))
      })

    kept_words_show = tx.keeps_rule("a new statement or title shows something", new_words_show)
    proved require kept_words_show

    // A link can be broken from either end, so it takes two rules.
    originals_are_live = statements.all_changes(
      before.statements,
      ((consultation, _), was, now) => {
        original = now?.duplicate_of else return true

        // A full disk can put off the mending of an old link, and a takedown can't wait for that.
        awaits_mending =
          was?.duplicate_of == original and not before.is_live(consultation, original)
        after.is_live(consultation, original) or awaits_mending
      },
    )

    kept_originals_live = tx.keeps_rule("a duplicate names a live original", originals_are_live)
    proved require kept_originals_live

    none_left_behind = statements.all_changes(before.statements, ((consultation, id), _, _) => {
      stops_being_live = before.is_live(consultation, id) and not after.is_live(consultation, id)
      not stops_being_live or statements.count_by(it => it.original, (consultation, id)) == 0
    })

    kept_none_behind = tx.keeps_rule("a statement with duplicates stays live", none_left_behind)
    proved require kept_none_behind

    own_votes_only = ballot_box.all_changes(before.ballot_box, vote => vote.rider == tx.user_id)
    kept_own_votes_only = tx.keeps_rule("only its rider changes a vote", own_votes_only)
    proved require kept_own_votes_only

    votes_stay = ballot_box.all_changes(before.ballot_box, vote => not vote.is_removed)
    kept_votes_stay = tx.keeps_rule("no vote is removed", votes_stay)
    proved require kept_votes_stay

    votes_are_fair = ballot_box.all_changes(before.ballot_box, vote => {
      statement = statements.get((vote.consultation, vote.statement)) else return false
      statement.is_live() and statement.author != vote.rider
    })

    kept_votes_fair = tx.keeps_rule("a vote is on someone else's live statement", votes_are_fair)
    proved require kept_votes_fair

    only_riders_speak = not by_planner
      or (ballot_box.all_changes(before.ballot_box, _ => false)
        and statements.all_changes(before.statements, (_, earlier, _) => earlier is not none))
    kept_only_riders_speak = tx.keeps_rule("a planner doesn't post or vote", only_riders_speak)
    proved require kept_only_riders_speak

    only_while_open = ballot_box.all_changes(before.ballot_box, vote => {
      before.stage(vote.consultation, tx.now) is :open
    })
      and statements.all_changes(before.statements, ((consultation, _), earlier, _) => {
        earlier is not none or before.stage(consultation, tx.now) is :open
      })

    kept_only_while_open = tx.keeps_rule("nobody posts or votes once it's closed", only_while_open)
    proved require kept_only_while_open

    published_when_ready = publications.all_changes(before.publications, (consultation, _, _) => {
      by_planner
        and before.stage(consultation, tx.now) is :closed
        and recount.is_up_to_date(before, consultation)
    })

    kept_published_when_ready = tx.keeps_rule(
      "a planner publishes a result once, when it's closed and counted",
      published_when_ready,
    )
    proved require kept_published_when_ready

    // The server's mending only gives a duplicate another original, which no result shows.
    published_is_final = consultations.all_changes(before.consultations, (id, earlier, _) => {
      earlier is none or not publications.has(id)
    })
      and statements.all_changes(before.statements, ((consultation, _), _, _) => {
        by_mending or not publications.has(consultation)
      })

    kept_published_final = tx.keeps_rule("a published consultation is final", published_is_final)
    proved require kept_published_final

    // An honest request can break a quota, so these have messages, which are sent with a 409.
    author_has_room = statements.all_changes(before.statements, ((consultation, _), _, _) => {
      statements.count_by(it => it.author, (consultation, tx.user_id)) <= 20
    })

    tx.guard_rule(
      "a rider's quota of statements",
      author_has_room,
      message: "You can post at most 20 statements in a consultation.",
    )

    consultation_has_room = statements.all_changes(before.statements, ((consultation, _), _, _) => {
      statements.count_by(it => it.live, consultation) <= 2_000
    })

    tx.guard_rule(
      "a consultation's quota of statements",
      consultation_has_room,
      message: "A consultation can have at most 2,000 statements, apart from duplicates and takedowns.",
    )
  }
}

// The terms of the claims.

pub spec fn State.has_live(self, consultation: Str, id: Str) -> Bool {
  @statements.row((consultation, id)) is some(row)
    and row.duplicate_of is none
    and not row.is_taken_down
}

// The list has each live statement of the consultation once, and no others.
pub spec fn State.are_live_ids(self, consultation: Str, ids: [Text]) -> Bool {
  ids.all_distinct(id => id) and every id: Text { ids.has(id) == @has_live(consultation, id) }
}

pub spec fn State.has_taken_down(self, consultation: Str, id: Str) -> Bool {
  @statements.row((consultation, id)) is some(row) and row.is_taken_down
}

pub spec fn State.text_of(self, consultation: Str, id: Str) -> Text? {
  @statements.row((consultation, id))?.text
}

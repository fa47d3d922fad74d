// The stored data. state/rules.stet has the rules that every change to it has to pass.
part state/rules, state/mending

import error
import unicode
import server/saved_state { Tx }
import server/store
import ./access
import ./ballot_box { BallotBox, VoteChange }
import ./census { Census }
import ./findings { Entry }
import ./publishing { Publication }
import ./recount { Revision }
import ./stage { has_come, Stage }
import ./wording { shows_something }

pub type Title = Text
  where it.char_count() <= 200 and not unicode.trim(it).is_empty(), "must have 1 to 200 characters"

pub data Consultation { title: Title, closes_at: Moment? = none }

pub type StatementText = Text
  where it.char_count() <= 280 and not unicode.trim(it).is_empty(), "must have 1 to 280 characters"

pub data Statement {
  author: Text,
  text: StatementText,
  duplicate_of: Text? = none,
  is_taken_down: Bool = false,
}

// A statement is live unless it has been screened out or taken down.
pub fn Statement.is_live(self) -> Bool { @duplicate_of is none and not @is_taken_down }

pub data StatementIndexes {
  live: store.Index<Text>,              // by consultation
  taken_down: store.Index<Text>,        // by consultation
  author: store.Index<(Text, Text)>,    // by consultation and author
  original: store.Index<(Text, Text)>,  // the duplicates, by consultation and original
}

pub StatementIndexes is store.Indexes<(Text, Text), Statement> {
  fn add_keys(edit self, key: (Text, Text), statement: Statement) {
    if statement.is_live() { @live.add(key.0) }
    if statement.is_taken_down { @taken_down.add(key.0) }
    @author.add((key.0, statement.author))
    if statement.duplicate_of is some(id) { @original.add((key.0, id)) }
  }
}

pub type State {
  pub consultations: store.Table<Text, Consultation> = store.Table(),
  // By consultation and id, which puts the oldest first.
  pub statements: store.Table<(Text, Text), Statement, store.InMemory, StatementIndexes> =
    store.Table(),
  pub ballot_box: BallotBox = BallotBox(),
  // These three are by consultation.
  pub censuses: store.Table<Text, Census> = store.Table(),
  pub revisions: store.Table<Text, Revision> = store.Table(),
  pub publications: store.Table<Text, Publication> = store.Table(),
  // Only `mend_old_duplicates` adds to this, which is how the rules know its change from any other.
  duplicates_mended: Int = 0,
}

pub State is store.Tables

pub fn State.new() -> State { State {} }

// These lookups fail with 404.
pub fn State.consultation(self, id: Str) -> Consultation { error.found(@consultations.get(id)) }

pub fn State.statement(self, consultation: Str, id: Str) -> Statement {
  error.found(@statements.get((consultation, id)))
}

// This goes by the clock, so a consultation closes on time even if the server is down then.
pub fn State.stage(self, consultation: Str, now: Moment) -> Stage {
  claim (result is :published) == (@publications.row(consultation) is not none)
  claim if @consultations.row(consultation)?.closes_at is some(closes_at) {
    (if closes_at <= now { result is not :open })
      and if closes_at - now >= 1ms { result is not :closed }
  } else {
    result is not :closed
  }

  if @publications.has(consultation) { return :published }
  if has_come(@consultations.get(consultation)?.closes_at, now) { :closed } else { :open }
}

pub fn State.is_live(self, consultation: Str, id: Str) -> Bool {
  @statements.get((consultation, id)) is some(statement) and statement.is_live()
}

// Makes each duplicate of one statement a duplicate of another.
pub fn State.move_duplicates(edit self, consultation: Str, from_id: Str, to_id: Str) {
  claim if from_id != to_id {
    @statements.count_by(it => it.original, (consultation, from_id)) == 0
  }

  keys = @statements.all_with_key(it => it.original, (consultation, from_id)).keys()
  for done, key in keys {
    invariant every other: (Text, Text) {
      if (old @statements).row(other) is some(was) and keys[..done].has(other) {
        @statements.row(other) == Statement { ..was, duplicate_of: to_id }
      } else {
        @statements.row(other) == (old @statements).row(other)
      }
    }

    _ = @statements.update(key, row => row.duplicate_of = to_id)
  }

  spec left = @statements.rows_with(it => it.original, (consultation, from_id))
  prove if from_id != to_id {
    every key: (Text, Text) { left.get(key) is none }
  }

  prove if from_id != to_id { left.size() == 0 }
}

pub fn State.census(self, consultation: Str) -> Census {
  claim if @censuses.row(consultation) is some(saved) {
    identical(result, saved)
  } else {
    result.camps.is_empty()
  }

  @censuses.get(consultation) else Census.empty()
}

// Returns the ids of the statements that are live now, oldest first.
pub fn State.live_ids(self, consultation: Str) -> List<Text> {
  claim @are_live_ids(consultation, result)

  keys = @statements.all_with_key(it => it.live, consultation).keys()
  prove every key in keys {
    key.0 == consultation and @statements.row(key) is some(row) and row.is_live()
  }

  keys.map(key => key.1)
}

// Returns the statements that are live now, oldest first, even if the census is older than that.
pub fn State.live_entries(self, consultation: Str, census: Census) -> List<Entry> {
  claim @are_live_ids(consultation, result.map(entry => entry.id))
  claim every entry in result {
    @text_of(consultation, entry.id) == entry.text
      and entry.opinions == census.opinions_of(entry.id)
  }

  rows = @statements.all_with_key(it => it.live, consultation).to_list()
  prove every (key, _) in rows { @statements.rows_with(it => it.live, consultation).has(key) }
  prove every (key, row) in rows {
    key.0 == consultation and @statements.row(key) == row and row.is_live()
  }

  rows.map((((_, id), statement)) => Entry {
    id,
    text: statement.text,
    opinions: census.opinions(id),
  })
}

pub const database = saved_state.Database<State>.new()

// The terms of the claims.

pub spec fn State.has_live(self, consultation: Str, id: Str) -> Bool {
  @statements.row((consultation, id)) is some(row)
    and row.duplicate_of is none
    and not row.is_taken_down
}

// The list has each live statement of the consultation once, and no others.
pub spec fn State.are_live_ids(self, consultation: Str, ids: [Text]) -> Bool {
  ids.all_distinct(id => id) and every id: Text { ids.has(id) == @has_live(consultation, id) }
}

pub spec fn State.has_taken_down(self, consultation: Str, id: Str) -> Bool {
  @statements.row((consultation, id)) is some(row) and row.is_taken_down
}

pub spec fn State.text_of(self, consultation: Str, id: Str) -> Text? {
  @statements.row((consultation, id))?.text
}

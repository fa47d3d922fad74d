// These tests break each rule in `State.rules` on purpose. The routes never do, so nothing else
// would notice if a rule were weakened.

fn sample_state() -> State {
  var state = State {}
  state.consultations.insert("route", Consultation { title: "Route 12" })
  for id in ["first", "original", "repeat"] { add_statement(edit state, id, "ann") }
  link(edit state, "repeat", "original")
  state
}

fn add_statement(edit state: State, id: Str, author: Str) {
  state.statements.insert(("route", id), Statement { author, text: "Shelters" })
}

fn edit_statement(edit state: State, change: fn(edit Statement)) {
  expect state.statements.update(("route", "first"), change)
}

fn link(edit state: State, id: Str, original: Str) {
  expect state.statements.update(("route", id), row => row.duplicate_of = original)
}

fn set_closing(edit state: State, closes_at: Moment?) {
  expect state.consultations.update("route", row => row.closes_at = closes_at)
}

fn set_taken_down(edit state: State, id: Str, is_taken_down: Bool) {
  expect state.statements.update(("route", id), row => row.is_taken_down = is_taken_down)
}

// An earlier release could leave a duplicate naming another.
fn state_with_chain() -> State {
  var state = sample_state()
  add_statement(edit state, "stray", "ann")
  link(edit state, "stray", "repeat")
  state
}

fn closed_state() -> State {
  var state = sample_state()
  set_closing(edit state, Moment.epoch())
  state
}

fn published_state() -> State {
  var state = closed_state()
  publishing.publish_once(edit state, "route", Moment.epoch())
  state
}

fn add_publication(edit state: State) {
  state.publications.put(
    "route",
    published_state().publications.get("route") else panic("it's there"),
  )
}

// Returns whether the rules let `user_id` make this edit to the sample. Pat is a planner.
fn is_allowed(user_id: Str, make_edit: fn(edit State)) -> Bool {
  is_allowed_in(sample_state(), user_id, make_edit)
}

fn is_allowed_in(before: State, user_id: Str, make_edit: fn(edit State)) -> Bool {
  role = if user_id == "pat" { access.planner_role } else { access.rider_role }
  var after = copy before, tx = saved_state.fake_tx(user_id, Moment.epoch(), role)
  make_edit(edit after)
  saved_state.run_rules(before, after, edit tx)
  tx.broken_rule is none
}

// Returns whether the rules let `user_id` vote on a statement in the sample.
fn may_vote(user_id: Str, consultation: Str, id: Str) -> Bool {
  as_user = saved_state.fake_tx(user_id, Moment.epoch())
  is_allowed(user_id, state => state.ballot_box.cast(as_user, consultation, id, :agree))
}

// Consultations.

test "only a planner changes a consultation" {
  user = each("pat", "ann")
  added = Consultation { title: "Route 7" }
  expect is_allowed(user, state => state.consultations.insert("new", added)) == (user == "pat")
}

test "only a planner sets a closing time, and never one in the past" {
  (user, delay) = (each("pat", "ann", ""), each(-1ms, 0s, 1h))
  expect is_allowed(user, state => set_closing(edit state, Moment.epoch() + delay))
    == (user == "pat" and delay >= 0s)
}

// Posting.

test "a new statement is live, and is its poster's" {
  expect is_allowed("bo", state => add_statement(edit state, "second", "bo"))
  expect not is_allowed("bo", state => add_statement(edit state, "second", "ann"))
  expect not is_allowed("bo", state => {
    add_statement(edit state, "second", "bo")
    link(edit state, "second", "original")
  })
}

test "a new statement or title shows something" {
  text = each("?", "\u{200b}")
  expect is_allowed("pat", state => state.consultations.insert("new", Consultation { title: text }))
    == (text == "?")
  expect is_allowed("bo", state => {
    state.statements.insert(("route", "new"), Statement { author: "bo", text })
  }) == (text == "?")
}

test "a statement keeps its author's words" {
  user = each("pat", "ann")
  expect not is_allowed(user, state => edit_statement(edit state, row => row.text = "No shelters"))
  expect not is_allowed(user, state => edit_statement(edit state, row => row.author = "bo"))
  expect not is_allowed(user, state => state.statements.remove(("route", "first")))
}

// Screening out and taking down.

test "only a planner screens out a statement" {
  user = each("pat", "ann")
  expect is_allowed(user, state => link(edit state, "first", "original")) == (user == "pat")
}

test "only a planner moves or restores a duplicate whose original is live" {
  user = each("pat", "ann", "")
  expect is_allowed(user, state => link(edit state, "repeat", "first")) == (user == "pat")
  expect is_allowed(user, state => {
    expect state.statements.update(("route", "repeat"), row => row.duplicate_of = none)
  }) == (user == "pat")
}

test "only a planner takes a statement down or puts it back" {
  (user, id, was_down) = (each("pat", "ann", "bo", ""), each("first", "repeat"), each(false, true))
  var before = sample_state()
  set_taken_down(edit before, id, was_down)
  expect is_allowed_in(before, user, state => set_taken_down(edit state, id, not was_down))
    == (user == "pat")
}

test "a duplicate names a live original" {
  for original in ["first", "repeat", "missing"] {
    expect not is_allowed("pat", state => link(edit state, "first", original))
  }

  expect not is_allowed("pat", state => link(edit state, "original", "first"))
  expect is_allowed("pat", state => {
    for id in ["original", "repeat"] { link(edit state, id, "first") }
  })
}

test "nobody votes on a statement that's taken down, and no duplicate names one" {
  expect not is_allowed("pat", state => set_taken_down(edit state, "original", true))

  var before = sample_state()
  set_taken_down(edit before, "first", true)
  expect not is_allowed_in(before, "pat", state => link(edit state, "repeat", "first"))
  as_bo = saved_state.fake_tx("bo", Moment.epoch())
  expect not is_allowed_in(before, "bo", state => {
    state.ballot_box.cast(as_bo, "route", "first", :agree)
  })
}

// Voting.

test "only its rider changes a vote" {
  (user, as_bo) = (each("bo", "ann", "pat"), saved_state.fake_tx("bo", Moment.epoch()))
  expect is_allowed(user, state => state.ballot_box.cast(as_bo, "route", "first", :agree))
    == (user == "bo")
}

test "a vote is on someone else's live statement" {
  expect may_vote("bo", "route", "first")
  expect not may_vote("ann", "route", "first")
  expect not may_vote("bo", "route", "repeat")
  expect not may_vote("bo", "route", "missing")
  expect not may_vote("bo", "other route", "first")
}

test "a planner doesn't post or vote" {
  expect not may_vote("pat", "route", "first")
  expect not is_allowed("pat", state => add_statement(edit state, "second", "pat"))
}

// Closing and publishing.

test "nobody posts or votes once it's closed" {
  (delay, as_bo) = (each(-1h, 0s, 1ms), saved_state.fake_tx("bo", Moment.epoch()))
  var before = sample_state()
  before.ballot_box.cast(as_bo, "route", "first", :agree)
  set_closing(edit before, Moment.epoch() + delay)

  is_open = delay > 0s
  expect is_allowed_in(before, "bo", state => add_statement(edit state, "second", "bo")) == is_open
  for id in ["first", "original"] {
    expect is_allowed_in(before, "bo", state => state.ballot_box.cast(as_bo, "route", id, :pass))
      == is_open
  }

  expect is_allowed_in(before, "pat", state => link(edit state, "first", "original"))
}

test "only a planner publishes a result, and only when it's closed and counted" {
  user = each("pat", "ann", "")
  expect is_allowed_in(closed_state(), user, state => add_publication(edit state))
    == (user == "pat")
  expect not is_allowed("pat", state => add_publication(edit state))

  var counting = closed_state(), tx = saved_state.fake_tx("", Moment.epoch())
  recount.request(edit counting, edit tx, "route")
  expect not is_allowed_in(counting, "pat", state => add_publication(edit state))

  // Nor can the same change screen out a statement.
  expect not is_allowed_in(closed_state(), "pat", state => {
    add_publication(edit state)
    link(edit state, "first", "original")
  })
}

test "nobody changes or removes a published result" {
  user = each("pat", "ann", "")
  expect not is_allowed_in(published_state(), user, state => state.publications.remove("route"))
  expect not is_allowed_in(published_state(), user, state => {
    expect state.publications.update("route", row => row.result.unranked = 0)
  })
}

test "a published consultation isn't reopened, and nothing in it is screened out or restored" {
  before = published_state()
  expect not is_allowed_in(before, "pat", state => set_closing(edit state, none))
  expect not is_allowed_in(before, "pat", state => link(edit state, "first", "original"))
  expect not is_allowed_in(before, "pat", state => link(edit state, "repeat", "first"))
  expect not is_allowed_in(before, "pat", state => {
    expect state.statements.update(("route", "repeat"), row => row.duplicate_of = none)
  })
}

test "nothing in a published consultation is taken down or put back" {
  was_down = each(false, true)
  var before = closed_state()
  set_taken_down(edit before, "first", was_down)
  publishing.publish_once(edit before, "route", Moment.epoch())
  expect not is_allowed_in(
    before,
    "pat",
    state => set_taken_down(edit state, "first", not was_down),
  )
}

// Quotas.

test "a consultation has at most 2,000 live statements" {
  total = each(2_000, 2_001)
  var before = sample_state(), tx = saved_state.fake_tx("bo", Moment.epoch())
  for number in 3..total { add_statement(edit before, "{number}", "rider {number}") }
  var after = copy before
  add_statement(edit after, "last", "bo")
  saved_state.run_rules(before, after, edit tx)
  expect (tx.broken_rule is none) == (total == 2_000)
}

// Old duplicates.

test "a planner can move a duplicate whose original isn't live, and a rider can't" {
  (user, target) = (each("pat", "bo"), each("original", "first"))
  expect is_allowed_in(state_with_chain(), user, state => link(edit state, "stray", target))
    == (user == "pat")
}

// The user is "" in a job or a public route.
test "nobody but a planner changes any statement's original, whatever it was and becomes" {
  ids = ["first", "original", "repeat", "stray"]
  (user, id, target) = (each("ann", "bo", ""), each(ids), ids.get(each(0..=4)))
  before = state_with_chain()
  expect is_allowed_in(before, user, state => {
    expect state.statements.update(("route", id), row => row.duplicate_of = target)
  }) == (before.statement("route", id).duplicate_of == target)
}

test "a rider's change can't do the server's mending" {
  expect not is_allowed_in(state_with_chain(), "bo", state => state.mend_old_duplicates())
}

test "a chain of duplicates from an earlier release is mended, within the rules" {
  var before = sample_state(), tx = saved_state.fake_tx("", Moment.epoch())
  for id in ["a", "z"] { add_statement(edit before, id, "ann") }
  link(edit before, "a", "z")
  link(edit before, "z", "repeat")

  var after = copy before
  after.mend_old_duplicates()
  for id in ["a", "z", "repeat"] {
    expect after.statement("route", id).duplicate_of == "original"
  }

  expect after.is_live("route", "first") and after.is_live("route", "original")
  saved_state.run_rules(before, after, edit tx)
  expect tx.broken_rule is none
}

test "a duplicate can be taken down before it's mended, and stays down" {
  var state = state_with_chain()
  expect is_allowed_in(state, "pat", after => set_taken_down(edit after, "stray", true))
  expect not is_allowed_in(state, "pat", after => link(edit after, "stray", "missing"))

  set_taken_down(edit state, "stray", true)
  expect not is_allowed_in(state, "", after => {
    after.mend_old_duplicates()
    set_taken_down(edit after, "stray", false)
  })

  expect is_allowed_in(state, "", after => after.mend_old_duplicates())
  state.mend_old_duplicates()
  mended = state.statement("route", "stray")
  expect mended.duplicate_of == "original" and mended.is_taken_down
}

// A full disk can put the mending off until after the result is published.
test "the server can still mend a published consultation's old duplicates" {
  var before = state_with_chain()
  add_publication(edit before)
  expect is_allowed_in(before, "", state => state.mend_old_duplicates())
}

// These tests break each rule in `State.rules` on purpose. The routes never do, so nothing else
// would notice if a rule were weakened.

fn sample_state() -> State {
  var state = State {}
  state.consultations.insert("route", Consultation { title: "Route 12" })
  state
}

// Returns whether the rules let `user_id` make this edit to the sample. Pat is a planner.
fn is_allowed(user_id: Str, make_edit: fn(edit State)) -> Bool {
  role = if user_id == "pat" { access.planner_role } else { access.rider_role }
  before = sample_state()
  var after = copy before, tx = saved_state.fake_tx(user_id, Moment.epoch(), role)
  make_edit(edit after)
  saved_state.run_rules(before, after, edit tx)
  tx.broken_rule is none
}

test "only a planner changes a consultation" {
  user = each("pat", "ann")
  added = Consultation { title: "Route 7" }
  expect is_allowed(user, state => state.consultations.insert("new", added)) == (user == "pat")
}

import server/saved_state
import ./state { State }

// This is here, and not in state.tests, since no other module could remove a vote.
test "the rules refuse to remove a vote, even for its rider" {
  var before = State {}, tx = saved_state.fake_tx("bo", Moment.epoch())
  before.ballot_box.cast(tx, "route", "first", :agree)
  var after = copy before
  after.ballot_box.votes.remove(("route", "bo", "first"))
  saved_state.run_rules(before, after, edit tx)
  expect tx.broken_rule is some(rule) and "{rule.text()}".contains("no vote is removed")
}

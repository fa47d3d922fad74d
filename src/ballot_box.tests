import server/saved_state
import ./samples { ballot_of }
import ./state { State }

// This is here, and not in state.tests, since no other module could remove a vote.
test "the rules refuse to remove a vote, even for its rider" {
  var before = State(), tx = saved_state.fake_tx("bo", Moment.epoch())
  before.ballot_box.cast(tx, "route", "first", :agree)
  var after = copy before
  after.ballot_box.votes.remove(("route", "bo", "first"))
  saved_state.run_rules(before, after, edit tx)
  expect tx.broken_rule is some(rule) and "{rule.text()}".contains("no vote is removed")
}

test "a ballot has one rider's latest votes on the listed statements, in the list's order" {
  var box = BallotBox()
  votes: List<(Text, Text, Text, Vote)> = [
    ("ann", "route", "a", :agree),
    ("ann", "route", "c", :pass),
    ("ann", "route", "a", :disagree),
    ("ann", "route 2", "b", :agree),
    ("anna", "route", "b", :agree),
    ("anna", "route", "unlisted", :disagree),
    ("bo", "route", "unlisted", :agree),
  ]
  for (rider, consultation, id, vote) in votes {
    box.cast(saved_state.fake_tx(rider, Moment.epoch()), consultation, id, vote)
  }

  expect box.anonymous_ballots("route", ["c", "b", "a"]) == [ballot_of("0.-"), ballot_of(".+.")]
}

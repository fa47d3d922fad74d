import ./samples { ballot_of }
import ./tally { Tally }

test "a camp of nine joins the one most like it, and a camp of ten stands" {
  var ballots = List<Ballot>(), camp_of = List<Size>()
  for at, (size, pattern) in [(90, "+++"), (9, "--+"), (10, "---")] {
    ballots.grow_by(size, ballot_of(pattern))
    camp_of.grow_by(size, at)
  }

  var groups = tally_groups(ballots, camp_of, 3, 3)
  merge_tiny_camps(edit groups, regular_votes: 2)
  expect groups.map(group => group.camp.size) == [90, 19]
  expect groups[1].camp.tallies[2] == Tally { agree: 9, disagree: 10 }
}

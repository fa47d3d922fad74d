import ./samples { ballot_of }
import ./tally { Tally }

// Each bloc starts as a group of its own. A regular has two votes.
fn merged(blocs: [(Size, Str)]) -> List<Group> {
  var ballots = List<Ballot>(), camp_of = List<Size>()
  for at, (size, pattern) in blocs {
    ballots.grow_by(size, ballot_of(pattern))
    camp_of.grow_by(size, at)
  }

  var groups = tally_groups(ballots, camp_of, blocs.size, 3)
  merge_tiny_camps(edit groups, regular_votes: 2)
  groups
}

test "a camp of nine joins the one most like it, and a camp of ten stands" {
  groups = merged([(90, "+++"), (9, "--+"), (10, "---")])
  expect groups.map(group => group.camp.size) == [90, 19]
  expect groups[1].camp.tallies[2] == Tally { agree: 9, disagree: 10 }
}

test "passers-by who are like no camp join the largest, before any outliers can join them" {
  groups = merged([(5, "00+"), (40, "--+"), (30, "..0"), (90, "+++")])
  expect groups.size == 2
  expect groups[1].camp.tallies[2].pass == 30
}

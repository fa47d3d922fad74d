import ./samples { ballots_of, Bloc, pattern_of }
import ./tally { Tally, Vote }

// Each bloc starts as a group of its own.
fn merged(blocs: [Bloc], regular_votes: Size = 2) -> List<Group> {
  var camp_of = List<Size>()
  for at, (size, _) in blocs { camp_of.grow_by(size, at) }
  var groups = tally_groups(ballots_of(blocs), camp_of, blocs.size, blocs[0].1.size)
  merge_those_that_fall_short(edit groups, regular_votes, dispute: none)
  groups
}

test "a camp of nine joins the one most like it, and a camp of ten stands" {
  groups = merged([(90, "+++"), (9, "--+"), (10, "---")])
  expect groups.map(group => group.camp.size) == [90, 19]
  expect groups[1].camp.tallies[2] == Tally { agree: 9, disagree: 10 }
}

test "passers-by who are like no camp join the largest, before any outliers can join them" {
  groups = merged([(5, "00+"), (40, "--+"), (30, "..0"), (90, "+++")])
  expect groups.size == 2
  expect groups[1].camp.tallies[2].pass == 30
}

test "two small groups make a camp only if they vote more alike than not" {
  (other, sizes) = each(("--....", 2), ("...---", 1), ("-0.---", 1))
  expect merged([(90, "++++++"), (6, "---..."), (6, other)]).size == sizes
}

type Votes = [Vote?; 4]
type RiderCount = Int where 10 <= it <= 40

// The statements on which two ballots have the same vote, less those on which they have different
// ones. If either hasn't seen a statement, it's neither.
fn alike_by(first: Votes, second: Votes) -> Int {
  seen = [0, 1, 2, 3].filter(at => first[at] is not none and second[at] is not none)
  seen.count(at => first[at] == second[at]) - seen.count(at => first[at] != second[at])
}

// The hosts are camps of 30, 20 and 10, and the guests are passers-by.
fn expect_to_join_the_most_alike(hosts: [Votes; 3], guests: Size, votes: Votes) {
  patterns = hosts.map(host => pattern_of(host) + "+++++")
  camps: List<Bloc> = [(30, patterns[0]), (20, patterns[1]), (10, patterns[2])]
  groups = merged(camps + [(guests, pattern_of(votes))], regular_votes: 5)

  var expected: List<Int> = [30, 20, 10], closest = 0
  for at in 1..3 {
    if alike_by(hosts[at], votes) > alike_by(hosts[closest], votes) { closest = at }
  }

  expected[closest] += guests
  expect groups.map(group => Int(group.camp.size)) == expected
}

test "passers-by join the camp that votes most like them, whatever each hasn't seen" (
  hosts: [Votes; 3],
  crowd: RiderCount,
  votes: Votes,
) {
  expect_to_join_the_most_alike(hosts, crowd, votes)
}

type FewRiders = Int where 1 <= it <= 9

test "a few riders join the camp that votes most like them, and in a tie the larger" (
  hosts: [Votes; 3],
  few: FewRiders,
  votes: Votes,
) {
  expect_to_join_the_most_alike(hosts, few, votes)
}

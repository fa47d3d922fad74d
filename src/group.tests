import ./outcomes { camp_sizes, camps_among, numbered, report_on, texts }
import ./samples { ballots_of, Bloc, pattern_of, StopSize }
import ./tally { Tally, Vote }

type Votes = [Vote?; 4]
type RiderCount = Int where 10 <= it <= 40
type FewRiders = Int where 1 <= it <= 9

// Each bloc starts as a group of its own.
fn merged(blocs: [Bloc], regular_votes: Size = 2) -> List<Group> {
  var camp_of = List<Size>()
  for at, (size, _) in blocs { camp_of.grow_by(size, at) }
  var groups = tally_groups(ballots_of(blocs), camp_of, blocs.size, blocs[0].1.size)
  merge_those_that_fall_short(edit groups, regular_votes, dispute: none)
  groups
}

// The statements on which two ballots have the same vote, less those on which they have different
// ones. If either hasn't seen a statement, it's neither.
fn alike_by(first: Votes, second: Votes) -> Int {
  seen = [0, 1, 2, 3].filter(at => first[at] is not none and second[at] is not none)
  seen.count(at => first[at] == second[at]) - seen.count(at => first[at] != second[at])
}

// The hosts are camps of 30, 20 and 10, and the guests are passers-by.
fn expect_to_join_the_most_alike(hosts: [Votes; 3], guests: Size, votes: Votes) {
  patterns = hosts.map(host => pattern_of(host) + "+++++")
  camps: List<Bloc> = [(30, patterns[0]), (20, patterns[1]), (10, patterns[2])]
  groups = merged(camps + [(guests, pattern_of(votes))], regular_votes: 5)

  var expected: List<Int> = [30, 20, 10], closest = 0
  for at in 1..3 {
    if alike_by(hosts[at], votes) > alike_by(hosts[closest], votes) { closest = at }
  }

  expected[closest] += guests
  expect groups.map(group => Int(group.camp.size)) == expected
}

// The merge by itself.

test "a camp of nine joins the one most like it, and a camp of ten stands" {
  groups = merged([(90, "+++"), (9, "--+"), (10, "---")])
  expect groups.map(group => group.camp.size) == [90, 19]
  expect groups[1].camp.tallies[2] == Tally { agree: 9, disagree: 10 }
}

test "passers-by who are like no camp join the largest, before any outliers can join them" {
  groups = merged([(5, "00+"), (40, "--+"), (30, "..0"), (90, "+++")])
  expect groups.size == 2
  expect groups[1].camp.tallies[2].pass == 30
}

test "two small groups make a camp only if they vote more alike than not" {
  (other, sizes) = each(("--....", 2), ("...---", 1), ("-0.---", 1))
  expect merged([(90, "++++++"), (6, "---..."), (6, other)]).size == sizes
}

test "passers-by join the camp that votes most like them, whatever each hasn't seen" (
  hosts: [Votes; 3],
  crowd: RiderCount,
  votes: Votes,
) {
  expect_to_join_the_most_alike(hosts, crowd, votes)
}

test "a few riders join the camp that votes most like them, and in a tie the larger" (
  hosts: [Votes; 3],
  few: FewRiders,
  votes: Votes,
) {
  expect_to_join_the_most_alike(hosts, few, votes)
}

// The merge after a search.

test "a few outliers are counted in a camp, and don't hide the real division" {
  camps = camps_among([(20, "++++++++"), (15, "--++++++"), (4, "--------")])
  expect camps.map(camp => camp.size) == [20, 19]
  expect camps[1].tallies[7] == Tally { agree: 15, disagree: 4 }
}

test "a few riders end up in the camp that they side with, whatever quirks they have" (
  stop: StopSize,
  few: FewRiders,
  want_speed: Bool,
  quirks: [Vote; 4],
) {
  side = if want_speed { "++" } else { "--" }
  pattern = side + pattern_of(quirks.map(vote => some(vote))) + "++++"
  camps = camps_among([(200, "++++++++++"), (stop, "--++++++++"), (few, pattern)])
  expect camps.map(camp => camp.size)
    == if want_speed { [200 + few, stop] } else { [200, stop + few] }
}

test "five riders join the large camp that they match on eight statements, and not the small one" {
  report = report_on([(200, "++++++++++"), (5, "--++++++++"), (5, "--0+++++++"), (5, "+++--+++++")])
  expect camp_sizes(report) == [205, 10]
  expect texts(report.divisions) == ["S1", "S2"]
  expect texts(report.common_ground) == numbered(6, 10) + ["S4", "S5"]
}

test "two small groups that are less like each other than the rest don't make a camp" {
  report = report_on([(200, "++++++++++"), (6, "+++000++++"), (6, "++++++000+")])
  expect camp_sizes(report) == [212]
  expect texts(report.common_ground) == ["S1", "S2", "S3", "S10"] + numbered(4, 9)
}

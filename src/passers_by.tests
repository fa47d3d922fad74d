// Riders who cast a few votes and leave: that they aren't a camp, and which camp they join.
import random
import ./clustering { find_camps }
import ./outcomes {
  camp_sizes, camps_among, is_common_ground, is_division, numbered, report_on, texts,
}
import ./samples { ballot_of, Bloc, pattern_of, route_change, StopSize, with_noise }
import ./tally { Tally, Vote }

const two_camps: List<Bloc> = [(240, "+++---++++"), (160, "---+++++++")]

// Each of these riders has at most four votes, beside a majority who have ten or more.
data Visitors { size: StopSize, first: Vote, others: [Vote?; 3] }

fn Visitors.pattern(self) -> Text { pattern_of([@first]) + pattern_of(@others) }

// They aren't a camp.

test "ten riders who look in and leave aren't a camp, and their votes still count" {
  (pattern, on_s7) = each(
    ("......00..", Tally { agree: 400, pass: 10 }),
    ("......--..", Tally { agree: 400, disagree: 10 }),
  )
  report = report_on(two_camps + [(10, pattern)])
  expect report.camps.size == 2 and camp_sizes(report).sum() == 410
  expect texts(report.common_ground) == ["S9", "S10", "S7", "S8"]
  expect texts(report.divisions).sorted() == ["S1", "S2", "S3", "S4", "S5", "S6"]
  expect report.awaiting_votes.is_empty()

  tallies = report.common_ground[2].camps.filter_map(camp => camp.tally)
  expect tallies[0].plus(tallies[1]) == on_s7
}

test "a camp needs five riders who aren't passers-by" {
  five = report_on(two_camps + [(5, "+.....--++"), (5, "......--++")])
  expect camp_sizes(five) == [240, 160, 10]
  expect texts(five.common_ground) == ["S9", "S10"]

  four = report_on(two_camps + [(4, "+.....--++"), (6, "......--++")])
  expect four.camps.size == 2
  expect texts(four.common_ground) == ["S9", "S10", "S7", "S8"]
}

test "a rider with seven votes is no passer-by, however many the others have" {
  regulars = two_camps.map(((size, pattern)) => (size, pattern + "+".repeat(10)))
  seven = report_on(regulars + [(10, "......--+++++.......")])
  expect camp_sizes(seven) == [240, 160, 10]
  expect texts(seven.common_ground) == ["S9", "S10", "S11", "S12", "S13"]

  six = report_on(regulars + [(10, "......--++++........")])
  expect six.camps.size == 2
  expect texts(six.common_ground) == List.filled_by(12, at => "S{at + 9}") + ["S7", "S8"]
}

test "ten riders who pass once and leave don't empty the front page" {
  expect is_common_ground(camps_among([(500, "+++"), (10, "0..")]), 1)
}

test "thirty riders who pass a few times and leave don't empty a noisy consultation's front page" {
  seed = u64(each(1..=8))
  var rng = random.new(seed)
  var ballots = with_noise(route_change([80, 50], "+".repeat(12)), seed)
  for _ in 0..30 { ballots.push(ballot_of("0".repeat(2 + rng.below(3)))) }
  camps = find_camps(ballots, 20)
  for statement in 8..20 { expect is_common_ground(camps, statement) }
}

test "passers-by hold up nothing that they haven't seen, unless they're nine tenths of a camp" (
  crowds: [Visitors; 2],
  stop: StopSize,
) {
  var blocs = route_change([Size(stop)], "++++++")
  for crowd in crowds { blocs.push((crowd.size, "..{crowd.pattern()}....")) }
  camps = camps_among(blocs)
  expect camps.map(camp => camp.tallies[0].disagree).sorted() == [0, Size(stop)]
  has_quorum = camps.all(camp => camp.size <= 10 * camp.tallies[0].total())
  for statement in 6..10 { expect is_common_ground(camps, statement) == has_quorum }
}

test "a few outliers don't make a camp of passers-by who are nothing like them" {
  outliers: Size = each(5, 9)
  camps = camps_among([
    (240, "+++---++++"),
    (160, "---+++++++"),
    (outliers, "000000++00"),
    (30, "......--.."),
  ])
  expect camps.size == 2 and is_common_ground(camps, 9)
}

// The camp that they join.

test "passers-by join the camp that they side with, whichever is the larger" (
  size: StopSize,
  stop: StopSize,
  want_speed: Bool,
  others: [Vote?; 3],
) {
  crowd = Visitors { size, first: if want_speed { :disagree } else { :agree }, others }
  camps =
    camps_among([(150, "+-+-++++++"), (stop, "-+-+++++++"), (size, "...{crowd.pattern()}...")])
  expect camps.map(camp => camp.size)
    == if want_speed { [150 + size, stop] } else { [150, stop + size] }
}

test "passers-by who want a stop closed don't outvote its riders in their own camp" {
  camps = camps_among([(150, "+-+-++++++"), (10, "-+-+++++++"), (45, "..+.00....")])
  expect camps.map(camp => camp.size) == [195, 10]
  expect not is_common_ground(camps, 2)
}

test "passers-by don't cost the other riders' main dispute its camp" (
  crowd: Visitors,
  against: StopSize,
) {
  camps = camps_among([
    (150, "++++++++++"),
    (against, "+++++++++-"),
    (crowd.size, "{crowd.pattern()}......"),
  ])
  expect is_division(camps, 9)
}

test "passers-by aren't put with their opponents because their own side hasn't seen something" {
  report = report_on([(200, "+++++++++++.."), (10, "-++++++++++++"), (61, "+00........++")])
  expect camp_sizes(report) == [261, 10]
  expect texts(report.divisions) == ["S1"]
  expect texts(report.common_ground) == numbered(4, 13) + ["S2", "S3"]
}

test "passers-by join the smaller camp that they side with, though it hasn't seen something" {
  report = report_on([(40, "+++++++++++++"), (30, "-+++++++++++."), (61, "-0..........+")])
  expect camp_sizes(report) == [91, 40]
  expect texts(report.divisions) == ["S1"]
  expect texts(report.common_ground) == numbered(3, 13)
}

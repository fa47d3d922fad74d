import ./outcomes {
  camp_sizes, camps_among, is_common_ground, is_division, numbered, recounted_report, report_on,
  state_with, texts,
}
import ./samples { ballots_of, Bloc, camp_of, pattern_of, StopSize }

// Six of these are under 200 voters, so ten riders are always a twentieth of them.
type PartSize = Int where 5 <= it <= 33

// Riders who agree with, pass on or haven't seen each statement after the first.
data Part { size: PartSize, agrees: [Bool?; 5] }

fn Part.ballots(self, first: Vote?) -> List<Ballot> {
  others = @agrees.map(each => each.map(agrees => if agrees { Vote.agree } else { :pass }))
  pattern = pattern_of([first]) + pattern_of(others)
  ballots_of([(@size, pattern)]).filter(ballot => not ballot.is_empty())
}

type SideSize = Int where 10 <= it <= 25
type SeenCount = Int where 7 <= it <= 14

// The main dispute is a division.

test "ten dissenters on one statement are a camp, however large the majority" {
  majority: Size = each(11, 500)
  expect camps_among([(10, "-++++++"), (majority, "+++++++")])
    == [camp_of(majority, "+++++++"), camp_of(10, "-++++++")]
}

test "the only dispute is a division, though its opponents differ about something else" {
  report = report_on([(100, "+++++++"), (9, "-++++++"), (100, "+++0000"), (9, "-++0000")])
  expect texts(report.divisions) == ["S1"]
  expect texts(report.common_ground) == ["S2", "S3"]
}

test "opponents don't lose their say because some of them disagree with more" {
  report = report_on([(72, "++"), (9, "--"), (4, "+-")])
  expect camp_sizes(report) == [72, 13]
  expect texts(report.divisions) == ["S2", "S1"]
  expect report.common_ground.is_empty()
}

test "riders who pass on the only dispute, or haven't seen it, don't hide it" {
  passed = report_on([(100, "+++"), (90, "-++"), (100, "0++")])
  expect texts(passed.divisions) == ["S1"]
  expect texts(passed.common_ground) == ["S2", "S3"]

  unseen = report_on([(226, "+++++++."), (25, "++++++++"), (25, "+++++++-")])
  expect texts(unseen.divisions) == ["S8"]
  expect texts(unseen.common_ground) == numbered(1, 7)
}

test "ten riders who pass on something else don't make a dispute common ground" {
  against: Size = each(9, 10, 90)
  camps = camps_among([(100, "+++"), (against, "-++"), (10, "+0+")])

  // Nine are too few for a camp, and under a fifth of the one that they join.
  expect is_common_ground(camps, 0) == (against == 9)
}

test "the largest dispute is a division, whatever fewer riders do about another statement" (
  sizes: [StopSize; 2],
  quirk: Vote,
  have_left: Bool,
) {
  (against, others) = (Size(max(sizes[0], sizes[1]) + 1), Size(min(sizes[0], sizes[1])))
  pattern = ["+", "-", "0"][Int(quirk)] + if have_left { ".." } else { "++" }
  camps = camps_among([(150, "+++"), (against, "+-+"), (others, pattern)])
  expect is_division(camps, 1)
}

test "the only dispute is a division if each side has the riders that a camp needs" (
  parts: [Part; 6],
  last_votes: [Vote?; 2],
) {
  firsts: [Vote?; 6] = [:agree, :agree, :disagree, :disagree, last_votes[0], last_votes[1]]
  ballots = positions(6).flat_map(at => parts[at].ballots(firsts[at]))
  regular_votes = turnout.votes_to_be_regular(ballots)
  [agreeing, opposed, passing] = [Vote.agree, :disagree, :pass].map(
    vote => ballots.filter(ballot => ballot.has(Mark { statement: 0, vote }))
  ) else panic("there are three votes")
  others = ballots.filter(ballot => not agreeing.has(ballot) and not opposed.has(ballot))
  can_stand = [agreeing, opposed, others].map(
    side => side.size >= 10 and side.count(ballot => ballot.size >= regular_votes) >= 5
  )

  // Without a camp of their own, too many passes leave no room for two majorities.
  has_room = can_stand[2] or passing.size <= agreeing.size + opposed.size - 2
  if can_stand[0] and can_stand[1] and has_room { expect is_division(find_camps(ballots, 6), 0) }
}

test "a side's new camp doesn't break up a small one, if it has enough riders without it" {
  camps = camps_among([
    (100, "++++++++++"),
    (9, "-+++++++++"),
    (100, "+++000++++"),
    (9, "-++000++++"),
    (8, "++++++0000"),
    (3, "-+++++0000"),
  ])
  expect camps.map(camp => camp.size) == [100, 100, 18, 11]
}

// Passers-by don't undo the division.

test "passers-by who side with a stop's riders don't cost them their camp" {
  camps = camps_among([(200, "++++++++++"), (12, "-+++++++++"), (each(10, 30), "-00.......")])
  expect is_division(camps, 0)
  expect is_common_ground(camps, 9)
}

test "passers-by don't join a side of the only dispute that they would outvote" {
  report =
    report_on([(200, "+++++++++++++..."), (10, "-+++++++++++++++"), (61, "+00..........+++")])
  expect camp_sizes(report) == [261, 10]
  expect texts(report.divisions) == ["S1"]
}

test "passers-by who would drown either side of the only dispute are shared between them" {
  report = report_on([(20, "+++++++"), (20, "-++++++"), (30, "0......")])
  expect camp_sizes(report) == [35, 35]
  expect texts(report.divisions) == ["S1"]
}

// The rule of a twentieth.

test "ten riders who oppose one statement, and have seen a fifth, don't empty the front page" {
  sets = List.filled_by(5, at => (".".repeat(20 * at) + "+".repeat(20)).pad_end(100, '.'))
  opposed = "-" + sets[0][1..]
  report = report_on([(10, opposed), (70, sets[0])] + sets[1..].map(set => (Size(80), set)))
  expect camp_sizes(report) == [400]
  expect report.divisions.is_empty()
  expect texts(report.common_ground) == numbered(2, 100) + ["S1"]
  expect report.common_ground[99].support_percent == 87.5
}

test "a side with under a twentieth of the voters gets no camp that would have judged under half" {
  report = report_on([(381, "++++++++++++++++"), (19, "-++++++.........")])
  expect camp_sizes(report) == [400]
  expect report.divisions.is_empty()
  expect texts(report.common_ground) == numbered(2, 16) + ["S1"]
  expect report.common_ground[15].support_percent == 95.25
}

test "a side gets a camp with just a twentieth of the voters, or with just half judged" {
  (side, seen) = each((20, 7), (10, 8))
  opposed = "-".pad_end(seen, '+').pad_end(16, '.')
  report = report_on([(Size(400 - side), "++++++++++++++++"), (Size(side), opposed)])
  expect camp_sizes(report) == [400 - side, side]
  expect texts(report.divisions) == ["S1"]
  expect texts(report.common_ground) == numbered(2, seen)
}

test "only live statements count toward the half that a small side has to have judged" {
  var state = state_with([(390, "++++++++++++++++"), (10, "-++++++.........")])
  [s14, s15, s16] =
    state.live_ids("route").last_items(3).map(id => ("route", id)) else panic("there are sixteen")
  at_first = recounted_report(edit state)
  expect camp_sizes(at_first) == [400] and at_first.divisions.is_empty()
  expect texts(at_first.common_ground) == numbered(2, 16) + ["S1"]

  expect state.statements.update(s16, row => row.is_taken_down = true)
  expect camp_sizes(recounted_report(edit state)) == [400]

  expect state.statements.update(s15, row => row.duplicate_of = s14.1)
  of_fourteen = recounted_report(edit state)
  expect camp_sizes(of_fourteen) == [390, 10]
  expect texts(of_fourteen.divisions) == ["S1"]
  expect texts(of_fourteen.common_ground) == numbered(2, 7)

  expect state.statements.update(s16, row => row.is_taken_down = false)
  expect state.statements.update(s15, row => row.duplicate_of = none)
  expect recounted_report(edit state) == at_first
}

test "a lone dispute gets a camp just if its side is a twentieth of the voters, or has judged half" (
  side: SideSize,
  seen: SeenCount,
  is_in_favor: Bool,
  has_odd_count: Bool,
) {
  statements = if has_odd_count { 21 } else { 20 }
  (own, theirs) = if is_in_favor { ("+", "-") } else { ("-", "+") }
  camps = camps_among([
    (Size(400 - side), theirs.pad_end(statements, '+')),
    (side, own.pad_end(seen, '+').pad_end(statements, '.')),
  ])
  expect camps.size == if side >= 20 or 2 * seen >= statements { 2 } else { 1 }
}

test "a dispute that gets no camp leaves its place to the next, however many there are" {
  count: Size = each(1, 31)
  var blocs: List<Bloc> = [(400, "+".repeat(80)), (10, "+".repeat(79) + "-")]
  for at in 0..count {
    blocs.push((12, ("+".repeat(at) + "-").pad_end(35, '+').pad_end(80, '.')))
  }

  expect camps_among(blocs).map(camp => camp.size) == [400 + 12 * count, 10]
}

test "a small camp with a pattern of its own stands, however little it has judged" {
  expect camps_among([(390, "++++++++++++++++"), (10, "--+++++.........")]).size == 2
}

test "riders who agree, but cast one vote in ten at random, are one camp" (seed: u64) {
  var rng = random.new(seed), ballots = List<Ballot>()
  for _ in 0..1_000 {
    ballots.push(rng.sample(positions(200), 25).sorted().map(statement => {
      Mark { statement, vote: if rng.chance(0.1) { Vote.all[rng.below(3)] } else { :agree } }
    }))
  }

  camps = find_camps(ballots, 200)
  expect camps.size == 1
  for statement in 0..200 { expect is_common_ground(camps, statement) }
}

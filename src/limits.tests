// The limits that README.md gives for the camps. If one of these stops being true, promise more
// there.
import ./census { Census }
import ./outcomes { camp_sizes, camps_among, is_common_ground, numbered, report_on, texts }
import ./samples { ballots_of, long_route, the_hundred }

test "passers-by count toward the quorum of the camp that they join" {
  crowd: Size = each(90, 91)
  camps = camps_among([(150, "+-+-++++++"), (10, "-+-+++++++"), (crowd, "..-+0.....")])
  expect camps.map(camp => camp.size) == [150, 10 + crowd]
  expect is_common_ground(camps, 9) == (crowd == 90)
}

test "five outliers who haven't seen what passers-by voted on can make a camp of them" {
  camps =
    camps_among([(240, "+++---++++"), (160, "---+++++++"), (5, "000000..00"), (30, "......--..")])
  expect camps.map(camp => camp.size) == [240, 160, 35]
}

test "a hundred riders who vote only on what concerns them are passers-by, and get no camp" {
  six = report_on([(450, "++++++++++++++"), (100, "---+++........")])
  expect camp_sizes(six) == [550] and six.divisions.is_empty()
  expect texts(six.common_ground) == numbered(4, 14) + numbered(1, 3)

  seven = report_on([(450, "++++++++++++++"), (100, "---++++.......")])
  expect camp_sizes(seven) == [450, 100]
  expect texts(seven.divisions) == numbered(1, 3)
  expect texts(seven.common_ground) == numbered(4, 7)
}

test "once half of the voters only look in, they're a camp and empty the front page" {
  half = report_on(the_hundred + [(100, "00........")])
  expect camp_sizes(half) == [100, 60, 40]
  expect half.common_ground.is_empty()

  under_half = report_on(the_hundred + [(99, "00........")])
  expect camp_sizes(under_half) == [159, 40]
  expect texts(under_half.common_ground) == numbered(7, 10)
}

test "a faint pattern can be missed among very many statements that everyone agrees with" {
  blocs = long_route(List.filled(3, Size(10)), agreed: 74)
  camps = camps_among(blocs)
  expect camps.map(camp => camp.size) == [20, 10]
  for statement in 0..6 { expect not is_common_ground(camps, statement) }
}

test "only the main dispute gets a camp without a pattern" {
  camps = camps_among([(400, "+++++++"), (30, "-++++++"), (20, "+-+++++")])
  expect camps.map(camp => camp.size) == [420, 30]
  expect is_common_ground(camps, 1)
}

test "enough passers-by who pass on a dispute leave no room for two majorities" {
  crowd: Size = each(18, 19)
  camps = camps_among([(10, "+++++++"), (10, "-++++++"), (crowd, "0......")])
  expect camps.map(camp => camp.size) == if crowd == 18 { [19, 19] } else { [39] }
  expect not is_common_ground(camps, 0)
}

test "a whole camp can be closest to another, and so get its feed" {
  ballots = ballots_of([(40, "+++++++++"), (10, "-++++++.."), (11, "-0.....++")])
  ids = List.filled_by(9, at => "S{at + 1}")
  census = Census(ids, ballots)
  expect census.camps.map(camp => camp.size) == [51, 10]
  expect census.camp_for(Map.of(ballots[40], mark => (ids[mark.statement], mark.vote))) == 0
}

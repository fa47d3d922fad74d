fn camp(size: Size, agree: Size = 0, disagree: Size = 0, pass: Size = 0) -> Opinion {
  Opinion { camp_size: size, tally: Tally { agree, disagree, pass } }
}

test "a quorum is a tenth of the camp, from 5 to 30" {
  expect [10, 50, 51, 100, 290, 291, 9_000].map(size => quorum(size)) == [5, 5, 6, 10, 29, 30, 30]
}

test "common ground needs a quorum and a majority in every camp" {
  keen = camp(900, agree: 900)
  expect is_common_ground([keen, camp(10, agree: 3, disagree: 2)])
  expect not is_common_ground([keen, camp(10, agree: 4)])
  expect not is_common_ground([keen, camp(10, agree: 3, disagree: 3)])
  expect not is_common_ground([keen, camp(10, agree: 2, pass: 3)])
  expect not is_common_ground([])
}

test "in any camp, five who disagree and cast a fifth of its votes bar common ground" {
  others = List.filled(each(0, 1, 2), camp(900, agree: 900))
  expect is_common_ground(others + [camp(22, agree: 18, disagree: 4)])
  expect not is_common_ground(others + [camp(22, agree: 17, disagree: 5)])
  expect not is_common_ground(others + [camp(200, agree: 20, disagree: 5)])

  // A pass is among the votes, and isn't a disagreement.
  expect is_common_ground(others + [camp(200, agree: 20, disagree: 5, pass: 1)])
  expect is_common_ground(others + [camp(22, agree: 12, disagree: 4, pass: 4)])
}

test "support is that of the least keen camp, among those who voted" {
  expect lowest_support([camp(900, agree: 900), camp(50, agree: 4, pass: 2)]) == 6_666
  expect lowest_support([camp(50, agree: 5), camp(10, agree: 10)]) == 10_000
  expect lowest_support([camp(10, agree: 10), camp(10, disagree: 5)]) == 0
  expect lowest_support([camp(10, agree: 10), camp(10)]) is none
  expect lowest_support([]) is none
}

test "a division sets a camp that's for against one that's against" {
  (keen, opposed) = (camp(10, agree: 9, disagree: 1), camp(10, agree: 2, disagree: 8))
  expect division([keen, opposed]) == 7_000
  expect division([camp(10, 6, 4), opposed, camp(10), camp(10, 4, 6), keen]) == 7_000
  expect division([keen, camp(10, agree: 5, disagree: 5)]) is none
  expect division([opposed, camp(10, disagree: 10)]) is none
}

test "silence and passes divide nobody" {
  for other in [camp(10), camp(10, disagree: 4), camp(10, pass: 10)] {
    expect division([camp(10, agree: 10), other]) is none
  }
}

test "a camp's margin is over the nearest other camp that has judged the statement" {
  opinions = [camp(10, 9, 1), camp(10, 7, 3), camp(10, 2, 8), camp(10, 4), camp(10, 1, 9)]
  expect List.filled_by(5, at => margin(opinions, at, :in_favor))
    == [some(2_000), some(-2_000), none, none, none]
  expect List.filled_by(5, at => margin(opinions, at, :against))
    == [none, none, some(-1_000), none, some(1_000)]
}

test "a camp that's undecided takes no side, but the others are compared with it" {
  opinions = [camp(10, agree: 10), camp(10, 2, 8), each(camp(10, 5, 5), camp(10, 5, pass: 5))]
  expect margin(opinions, 2, each(Stance.all)) is none
  expect margin(opinions, 0, :in_favor) == 5_000
  expect margin([camp(10, agree: 10), camp(10, 2, 8), camp(10, pass: 10)], 1, :against) == -2_000
}

test "a camp takes a side only on a division" {
  expect margin([camp(10, agree: 10)], 0, :in_favor) is none
  expect margin([camp(10, agree: 10), camp(10, 5, 5)], 0, :in_favor) is none
  expect margin([camp(10, disagree: 10), camp(10, agree: 4)], 0, :against) is none
}

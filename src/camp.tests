import ./samples { ballot_of, camp_of }

fn closest(camps: [Camp], pattern: Str) -> Size? {
  Scorer(camps).closest(camps, ballot_of(pattern))
}

test "a camp tallies only the votes that were cast" {
  var camp = camp_of(3, "+-0.")
  expect camp.tallies == [Tally { agree: 3 }, Tally { disagree: 3 }, Tally { pass: 3 }, Tally {}]
  camp.remove(ballot_of("+-0."))
  expect camp == camp_of(2, "+-0.")
}

test "unseen statements don't draw a rider to the camp that disagrees with them" {
  camps = [camp_of(40, "------"), camp_of(10, "++++++")]
  expect closest(camps, "+.....") == 1
  expect closest(camps, "+-----") == 0
}

test "a rider whose votes fit either camp goes in the larger" {
  expect closest([camp_of(10, "+-"), camp_of(40, "++")], "+.") == 1
}

test "surprises are the same whether or not their logarithms are worked out in advance" {
  camps = [camp_of(10, "+")]
  (tally, mark) = (Tally { agree: each(0..20) }, Mark { statement: 0, vote: each(Vote.all) })
  expect Scorer(camps, logs_up_to: 10).surprise(tally, mark) == Scorer(camps).surprise(tally, mark)
}

test "likeness is the same in whichever order its fractions are added" {
  tallies = [1, 2, 3].map(agree => Tally { agree: Size(agree), disagree: Size(10 - agree) })
  rider = camp_of(1, "+++")
  expect Camp { size: 10, tallies }.likeness_to(rider) == -1.8
  expect Camp { size: 10, tallies: tallies.reversed() }.likeness_to(rider) == -1.8
}

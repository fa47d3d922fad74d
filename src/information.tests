import ./samples { camp_of_blocs, long_route }

type Count = Int where 0 <= it <= 200

test "the information in some counts is the surprise at each outcome in turn" (counts: [Count; 3]) {
  var total = 0.0, seen = 0.0
  for count in counts {
    for earlier in 0..count {
      total -= ((F64(earlier) + 0.5) / (seen + 1.5)).ln()
      seen += 1.0
    }
  }

  expect (of_counts(counts.map(count => Size(count))) - total).abs() < 1e-9
}

test "the gamma function is the same whether or not it's worked out in advance" {
  number = each(1, 2, 4_095, 4_096, 10_000)
  expect ln_gamma_of_half(number) == (F64(number) / 2.0).ln_gamma()
}

type StopCount = Int where 2 <= it <= 40
type StopSize = Int where 10 <= it <= 100

// Otherwise the search would be stuck, however many splits it tried.
test "splitting a stop from a lump of them always costs less, however many have split already" (
  counts: [StopCount; 2],
  riders: StopSize,
) {
  (lumped, stops) = (min(counts[0], counts[1]), max(counts[0], counts[1]))
  route = long_route(List.filled(stops, Size(riders)), agreed: 0)
  alone = route.map(stop => camp_of_blocs([stop]))
  expect of_camps(alone[lumped..] + [alone[0], camp_of_blocs(route[1..lumped])])
    < of_camps(alone[lumped..] + [camp_of_blocs(route[..lumped])])
}

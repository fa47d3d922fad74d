type Count = Int where 0 <= it <= 200

test "the information in some counts is the surprise at each outcome in turn" (counts: [Count; 3]) {
  var total = 0.0, seen = 0.0
  for count in counts {
    for earlier in 0..count {
      total -= ((F64(earlier) + 0.5) / (seen + 1.5)).ln()
      seen += 1.0
    }
  }

  expect (of_counts(counts.map(count => Size(count))) - total).abs() < 1e-9
}

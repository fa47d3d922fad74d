import ./samples { ballot_of }

fn needed_among(vote_counts: [Size]) -> Size {
  votes_to_be_regular(vote_counts.map(count => ballot_of("0".repeat(count))))
}

test "a regular has half of the lower median's votes, or seven" {
  expect needed_among([1]) == 1
  expect needed_among([30, 1, 9]) == 5
  expect needed_among([12, 4, 12, 4]) == 2
  expect needed_among([12, 12, 1]) == 6
  expect needed_among([each(13, 14, 15, 2_000)]) == 7
}

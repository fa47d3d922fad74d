import ./samples { ballot_of }

fn needed_among(vote_counts: [Size]) -> Size {
  votes_to_be_regular(vote_counts.map(count => ballot_of("0".repeat(count))))
}

test "a regular has half of the lower median's votes, or seven" {
  expect needed_among([1]) == 1
  expect needed_among([30, 1, 9]) == 5
  expect needed_among([12, 4, 12, 4]) == 2
  expect needed_among([12, 12, 1]) == 6
  expect needed_among([each(13, 14, 15, 2_000)]) == 7
}

test "a camp needs ten riders, five of whom are regulars" {
  (regulars, passers_by, is_short) =
    each((9, 0, true), (10, 0, false), (5, 4, true), (5, 5, false), (4, 100, true))
  ballot_sizes = List.filled(regulars, Size(3)) + List.filled(passers_by, Size(2))
  expect falls_short(ballot_sizes, regular_votes: 3) == is_short
}

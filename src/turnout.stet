// Tells passers-by, who cast a few votes and may never come back, from the *regulars*, and says
// which riders a camp needs.
import ./camp { Ballot, min_camp_size }

// A rider with this many votes is a regular, however many the others have.
const ample_votes = 7

// How many of a camp's riders have to be regulars.
const min_regulars = 5

// Whether some riders are too few for a camp, or have too few regulars. `ballot_sizes` has the
// number of votes that each of them cast, and a regular has at least `regular_votes`.
pub fn falls_short(ballot_sizes: [Size], regular_votes: Size) -> Bool {
  ballot_sizes.size < min_camp_size
    or ballot_sizes.count(size => size >= regular_votes) < min_regulars
}

// Returns the fewest votes that make a rider a regular. `ballots` has every voter's.
pub fn votes_to_be_regular(ballots: [Ballot]) -> Size {
  require ballots.size > 0
  claim every votes: Size { (votes < result) == is_passer_by(votes, ballots) }

  // So any ten voters can be a camp, if there are no others.
  claim 2 * regulars_among(ballots, ballots) > ballots.size

  counts = ballots.map(ballot => ballot.size).sorted()
  median = counts[(counts.size - 1) / 2]
  needed = min(median.ceil_div(2), ample_votes)
  prove every votes: Size { (votes < needed) == is_passer_by(votes, ballots) } by {
    most_are_above(ballots, counts, 2 * votes)
  }

  proof most_are_above(ballots, counts, needed - 1)
  needed
}

// The lower median is above a limit just when more than half of the ballots are.
proof fn most_are_above(ballots: [Ballot], counts: [Int], limit: Int) {
  require counts.size > 0, counts.is_sorted()
  require is_permutation(counts, ballots.map(ballot => ballot.size))

  claim (counts[(counts.size - 1) / 2] > limit)
    == (2 * ballots.count(ballot => ballot.size > limit) > ballots.size)

  middle = (counts.size - 1) / 2
  cut = if counts[middle] > limit { middle } else { middle + 1 }
  prove counts == counts[..cut] + counts[cut..]
  count_join(counts[..cut], counts[cut..], count => count > limit)
  if counts[middle] > limit {
    prove counts[cut..].count(count => count > limit) == counts.size - cut
  }
}

pub proof fn order_changes_no_passer_by(ballots: [Ballot], shuffled: [Ballot]) {
  require is_permutation(ballots, shuffled)

  claim every votes: Int {
    is_passer_by(votes, ballots) == is_passer_by(votes, shuffled)
  }

  claim regulars_among(ballots, ballots) == regulars_among(shuffled, shuffled)

  count_same(
    ballots,
    member => not is_passer_by(member.size, ballots),
    member => not is_passer_by(member.size, shuffled),
  )
}

// The terms of the claims.

// Whether a rider with this many votes is a passer-by, if `ballots` has every voter's. The lower
// median is above a number just when more than half of the voters are.
pub spec fn is_passer_by(votes: Int, ballots: [Ballot]) -> Bool {
  votes < 7 and 2 * ballots.count(ballot => ballot.size > 2 * votes) > ballots.size
}

pub spec fn regulars_among(members: [Ballot], ballots: [Ballot]) -> Int {
  members.count(member => not is_passer_by(member.size, ballots))
}

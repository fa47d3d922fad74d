// Tells passers-by, who cast a few votes and may never come back, from the *regulars*.
import ./camp { Ballot }

// The terms of the claims.

// Whether a rider with this many votes is a passer-by, if `ballots` has every voter's. The lower
// median is above a number just when more than half of the voters are.
pub spec fn is_passer_by(votes: Int, ballots: [Ballot]) -> Bool {
  votes < 7 and 2 * ballots.count(ballot => ballot.size > 2 * votes) > ballots.size
}

pub spec fn regulars_among(members: [Ballot], ballots: [Ballot]) -> Int {
  members.count(member => not is_passer_by(member.size, ballots))
}

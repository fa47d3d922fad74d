// A recount goes by the votes alone, and not by who cast them or when. Nothing calls this code.
part of recount

// Two states have the same statements, and the same votes once the names are taken off. Then their
// recounts are the same, so no camp or tally says which rider cast which ballot.
pub proof fn same_votes_give_same_census(
  state: State,
  other: State,
  consultation: Str,
  riders: [Text],
  other_riders: [Text],
) {
  require identical(state.statements, other.statements)

  claim if read_votes(state, consultation) returns votes
      and read_votes(other, consultation) returns other_votes
      and votes.census() returns census
      and other_votes.census() returns other_census
      and state.ballot_box.has_ballots(consultation, votes.ids, riders, votes.ballots)
      and other.ballot_box.has_ballots(
        consultation, other_votes.ids, other_riders, other_votes.ballots,
      )
      and is_permutation(
        riders.map(rider => votes_of(state, consultation, votes.ids, rider)),
        other_riders.map(rider => votes_of(other, consultation, other_votes.ids, rider)),
      ) {
    identical(census, other_census)
  }

  if read_votes(state, consultation) returns votes
      and read_votes(other, consultation) returns other_votes
      and votes.census() returns census
      and other_votes.census() returns other_census
      and state.ballot_box.has_ballots(consultation, votes.ids, riders, votes.ballots)
      and other.ballot_box.has_ballots(
        consultation, other_votes.ids, other_riders, other_votes.ballots,
      ) {
    rows = riders.map(rider => votes_of(state, consultation, votes.ids, rider))
    other_rows = other_riders.map(rider => votes_of(other, consultation, other_votes.ids, rider))
    if is_permutation(rows, other_rows) {
      // The same votes make the same ballots, though perhaps in another order.
      ballots_follow_from_votes(state, consultation, votes.ids, riders, votes.ballots)
      ballots_follow_from_votes(
        other, consultation, other_votes.ids, other_riders, other_votes.ballots,
      )
      prove is_permutation(votes.ballots, other_votes.ballots)

      clustering.same_ballots_give_same_camps(votes.ballots, other_votes.ballots, votes.ids.size)
      prove identical(census.camps, other_census.camps)
    }
  }
}

// A rider's vote on each statement, or none where they haven't voted.
spec fn votes_of(state: State, consultation: Str, ids: [Text], rider: Str) -> List<Vote?> {
  ids.map(id => state.ballot_box.stored_vote(consultation, rider, id))
}

spec fn marks_in(votes: [Vote?]) -> List<Mark> {
  claim if votes.size <= 1 << 48 {
    every mark: Mark {
      result.has(mark) == (mark.statement < votes.size and votes[mark.statement] == mark.vote)
    }
  }

  claim every mark in result { mark.statement < votes.size }
  claim every at in 1..result.size { result[at - 1].statement < result[at].statement }

  if votes.size == 0 or votes.size > 1 << 48 { return [] }
  statement = votes.size - 1
  marks_in(votes[..statement])
    + if votes[statement] is some(vote) { [Mark { statement, vote }] } else { [] }
}

// A rider's votes leave no choice of ballot, even in the order of its marks.
proof fn ballots_follow_from_votes(
  state: State,
  consultation: Str,
  ids: [Text],
  riders: [Text],
  ballots: [Ballot],
) {
  require state.ballot_box.has_ballots(consultation, ids, riders, ballots), ids.size <= 1 << 48

  claim identical(
    ballots,
    riders.map(rider => votes_of(state, consultation, ids, rider)).map(row => marks_in(row)),
  )

  prove every at, ballot in ballots {
    identical(ballot, marks_in(votes_of(state, consultation, ids, riders[at])))
  } by {
    ballot_follows_from_votes(state, consultation, ids, riders[at], ballot)
  }
}

proof fn ballot_follows_from_votes(
  state: State,
  consultation: Str,
  ids: [Text],
  rider: Str,
  ballot: Ballot,
) {
  require state.ballot_box.is_ballot_of(consultation, ids, rider, ballot), ids.size <= 1 << 48

  claim identical(ballot, marks_in(votes_of(state, consultation, ids, rider)))

  marks = marks_in(votes_of(state, consultation, ids, rider))
  same_members_sorted(ballot, marks, (a, b) => a.statement < b.statement)
}

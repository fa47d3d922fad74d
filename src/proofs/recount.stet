// What a recount does, from the stored votes to the camps' opinions. Nothing calls this code.
part of recount

// Over all the camps, a live statement has as many votes of each kind as there are riders who cast
// that vote on it. So it never gets another statement's, or one from a rider who hasn't seen it.
// `read_votes` claims that there's such a list of riders.
pub proof fn opinions_are_the_stored_votes(
  state: State,
  consultation: Str,
  riders: [Text],
  id: Text,
  vote: Vote,
) {
  require riders.size >= 10, state.has_live(consultation, id)

  claim if read_votes(state, consultation) returns votes
      and votes.census() returns census
      and state.ballot_box.has_ballots(consultation, votes.ids, riders, votes.ballots) {
    votes_in(census, id, vote) == riders_who_cast(state, consultation, riders, id, vote)
  }

  if read_votes(state, consultation) returns votes
      and votes.census() returns census
      and state.ballot_box.has_ballots(consultation, votes.ids, riders, votes.ballots) {
    statement = votes.ids.find(id) else return
    mark = Mark { statement, vote }
    opinions_are_the_marks(census, votes.ids, votes.ballots, mark)
    marks_are_the_stored_votes(state, consultation, votes.ids, riders, votes.ballots, mark)
  }
}

proof fn opinions_are_the_marks(census: Census, ids: [Text], ballots: [Ballot], mark: Mark) {
  require census.counts(ids, ballots), ballots.size >= 10, mark.statement < ids.size

  claim votes_in(census, ids[mark.statement], mark.vote) == times_cast(ballots, mark)

  prove votes_in(census, ids[mark.statement], mark.vote)
    == census.camps.sum(camp => tallied(camp, mark))
}

proof fn marks_are_the_stored_votes(
  state: State,
  consultation: Str,
  ids: [Text],
  riders: [Text],
  ballots: [Ballot],
  mark: Mark,
) {
  require mark.statement < ids.size,
    state.ballot_box.has_ballots(consultation, ids, riders, ballots)

  claim times_cast(ballots, mark)
    == riders_who_cast(state, consultation, riders, ids[mark.statement], mark.vote)

  (id, vote) = (ids[mark.statement], mark.vote)
  prove every at, ballot in ballots {
    ballot.count(each => each == mark)
      == Int(state.ballot_box.stored_vote(consultation, riders[at], id) == vote)
  }
}

spec fn votes_in(census: Census, id: Str, vote: Vote) -> Int {
  census.opinions_of(id).sum(opinion => match vote {
    :agree => opinion.tally.agree
    :disagree => opinion.tally.disagree
    :pass => opinion.tally.pass
  })
}

spec fn riders_who_cast(
  state: State,
  consultation: Str,
  riders: [Text],
  id: Str,
  vote: Vote,
) -> Int {
  riders.count(rider => state.ballot_box.stored_vote(consultation, rider, id) == vote)
}

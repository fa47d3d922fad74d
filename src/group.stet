// Camps as they're counted from the ballots. The proofs keep track of who is in each one, so that a
// rider can't count toward one camp's size and another's votes.
import ./camp { Ballot, Camp, Mark, riders_in, tallied, times_cast, times_counted }
import ./turnout { regulars_among }
import ./verdict { Opinion }

// A camp, and its members' ballots. Only proofs have `members`, so it takes no memory.
pub type Group {
  pub readonly camp: Camp,
  pub readonly members: ProofOnly<List<Ballot>>,
  ballot_sizes: List<Size>,
}
  claim @camp.size == @members.size
  claim @ballot_sizes == @members.map(ballot => ballot.size)
  // A proof's lists can be any size, but these are real ballots.
  claim every ballot in @members { ballot.size <= 1 << 48 }
  claim every mark: Mark { tallied(@camp, mark) == times_cast(@members, mark) }

fn Group.empty(statement_count: Size) -> Group {
  Group { camp: Camp.empty(statement_count), members: proof_only([]), ballot_sizes: [] }
}

fn Group.add(edit self, ballot: Ballot) {
  claim identical(@members, old @members + [ballot])

  @camp.add(ballot)
  @ballot_sizes.push(ballot.size)
  @members = proof_only(@members + [ballot])
}

fn Group.absorb(edit self, other: Group) {
  claim identical(@members, old @members + other.members)

  @camp.absorb(other.camp)
  @ballot_sizes.extend(other.ballot_sizes)
  @members = proof_only(@members + other.members)
}

fn Group.falls_short(self, regular_votes: Size) -> Bool {
  turnout.falls_short(@ballot_sizes, regular_votes)
}

// Adds each ballot to the group at the position that `camp_of` gives it.
pub fn tally_groups(
  ballots: [Ballot],
  camp_of: [Size],
  camp_count: Size,
  statement_count: Size,
) -> List<Group> {
  claim shares_out(result, ballots)

  var groups = List.filled(camp_count, Group.empty(statement_count))
  for rider, ballot in ballots {
    invariant shares_out(groups, ballots[..rider])

    groups[camp_of[rider]].add(ballot)
  }

  groups
}

// Merges each group that falls short, whatever its size, into the one that votes most like it, so
// that its votes still count. `Fitness` says what comes before likeness. A regular has at least
// `regular_votes`, and `dispute` is the statement of the main dispute.
pub fn merge_those_that_fall_short(edit groups: List<Group>, regular_votes: Size, dispute: Size?) {
  claim groups.size <= 1 or every group in groups {
    group.camp.size >= 10 and group.members.count(ballot => ballot.size >= regular_votes) >= 5
  }

  claim every ballot: Ballot {
    times_placed(groups, ballot) == times_placed(old groups, ballot)
  }

  claim riders_placed(groups) == riders_placed(old groups)
  claim every mark: Mark { votes_placed(groups, mark) == votes_placed(old groups, mark) }

  while groups.size > 1 and next_to_merge(groups, regular_votes) is some(at) {
    guest = groups.remove(at)
    host = host_for(guest.camp, groups, regular_votes, dispute) else panic("another camp is left")
    groups[host].absorb(guest)
  }
}

// Crowds of passers-by go first, or a few outliers could join one and make a camp of it.
fn next_to_merge(groups: [Group], regular_votes: Size) -> Size? {
  groups.find_where(group => group.falls_short(regular_votes) and not group.camp.is_tiny())
    else groups.find_where(group => group.camp.is_tiny())
}

// How well a group suits one that falls short, as its host. Each field outranks all those below it.
data Fitness {
  // The main dispute would still be a division.
  keeps_division: Bool,
  // The host is a camp. A few riders may also join a like-minded group that falls short too, and so
  // make a camp, but a crowd would swamp it.
  may_host: Bool,
  // Don't go by surprise, since an odd vote surprises a small camp least.
  likeness: F64,
  size: Size,
}

Fitness is Ordered

fn host_for(guest: Camp, groups: [Group], regular_votes: Size, dispute: Size?) -> Size? {
  List.filled_by(groups.size, at => at).find_max_by(at => {
    host = groups[at]
    likeness = host.camp.likeness_to(guest)
    Fitness {
      keeps_division: dispute is some(statement)
        and is_divided_after_joining(guest, groups, at, regular_votes, statement),
      may_host: not host.falls_short(regular_votes) or (guest.is_tiny() and likeness > 0.0),
      likeness,
      size: host.camp.size,
    }
  })
}

// Whether the groups that are camps now would be divided on the statement, with `guest` in `host`.
fn is_divided_after_joining(
  guest: Camp,
  groups: [Group],
  host: Size,
  regular_votes: Size,
  statement: Size,
) -> Bool {
  var opinions = List<Opinion>()
  for at, group in groups {
    if group.falls_short(regular_votes) { continue }
    var opinion = group.camp.opinion(statement)
    if at == host {
      opinion.camp_size += guest.size
      opinion.tally = opinion.tally.plus(guest.tallies[statement])
    }

    opinions.push(opinion)
  }

  verdict.division(opinions) is not none
}

// A lone group has every rider, and so all the regulars.
pub proof fn each_has_regulars(groups: [Group], ballots: [Ballot], regular_votes: Size) {
  require shares_out(groups, ballots), regulars_among(ballots, ballots) >= 5
  require every votes: Size {
    (votes < regular_votes) == turnout.is_passer_by(votes, ballots)
  }

  require groups.size <= 1 or every group in groups {
    group.members.count(ballot => ballot.size >= regular_votes) >= 5
  }

  claim every group in groups { regulars_among(group.members, ballots) >= 5 }

  if groups.size == 1 { prove is_permutation(groups[0].members, ballots) }
}

// No camp gets its quorum or its majority from riders that it doesn't have.
pub proof fn no_more_votes_than_riders(groups: [Group], ballots: [Ballot], statement: Size) {
  require shares_out(groups, ballots)
  require every ballot in ballots { ballot.count(mark => mark.statement == statement) <= 1 }

  claim every group in groups { votes_on(group.camp, statement) <= group.camp.size }

  prove every group in groups { votes_on(group.camp, statement) <= group.camp.size } by {
    one_vote_each(group.members, statement)
  }
}

proof fn one_vote_each(ballots: [Ballot], statement: Size) {
  require every ballot in ballots { ballot.count(mark => mark.statement == statement) <= 1 }

  claim times_cast(ballots, Mark { statement, vote: :agree })
      + times_cast(ballots, Mark { statement, vote: :disagree })
      + times_cast(ballots, Mark { statement, vote: :pass })
    <= ballots.size
}

// The terms of the claims.

spec fn votes_on(camp: Camp, statement: Size) -> Int {
  tallied(camp, Mark { statement, vote: :agree })
    + tallied(camp, Mark { statement, vote: :disagree })
    + tallied(camp, Mark { statement, vote: :pass })
}

pub spec fn times_placed(groups: [Group], ballot: Ballot) -> Int {
  groups.sum(group => group.members.count_of(ballot))
}

pub spec fn riders_placed(groups: [Group]) -> Int { groups.sum(group => group.camp.size) }

pub spec fn votes_placed(groups: [Group], mark: Mark) -> Int {
  groups.sum(group => tallied(group.camp, mark))
}

// Each ballot is in exactly one group, and the groups have no others.
pub spec fn shares_out(groups: [Group], ballots: [Ballot]) -> Bool {
  (every ballot: Ballot { times_placed(groups, ballot) == ballots.count_of(ballot) })
    and riders_placed(groups) == ballots.size
    and every mark: Mark { votes_placed(groups, mark) == times_cast(ballots, mark) }
}

// The riders can be shared out among the camps so that each camp's size and tallies are exactly its
// own members', and at least five of those aren't passers-by.
pub spec fn are_camps_of(camps: [Camp], ballots: [Ballot]) -> Bool {
  any groups: List<Group> {
    shares_out(groups, ballots)
      and camps == groups.map(group => group.camp)
      and every group in groups { regulars_among(group.members, ballots) >= 5 }
  }
}

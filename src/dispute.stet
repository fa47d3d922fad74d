// Sees that the camps don't hide the riders' main dispute. A dispute over just one statement is no
// pattern, so splitting on it doesn't lower the cost. But a side gets its own say only as a camp.
part of clustering

// The main dispute is chosen from this many, which are those with the largest minorities.
const max_disputes_to_weigh = 30

// A rider counts for this much information, when disputes are compared.
const weight_per_dissenter = 0.2

// All the riders who agree with a statement, or all who disagree, whichever camps they're in.
data Side { mark: Mark, riders: List<Size> }

data Dispute { statement: Size, minority: Side, majority: Side }

// Makes a division of the weightiest dispute that can be one, and returns its statement too.
fn Search.split_on_dispute(self, take grouping: Grouping) -> (Grouping, Size?) {
  lasting = @lasting_camps(grouping)
  possible = @disputes().filter(dispute => {
    [dispute.minority, dispute.majority].all(
      side => side.has_camp_in(lasting) or @may_be_camp(side.riders, side)
    )
  })

  weighed =
    possible.first_items(max_disputes_to_weigh).map(dispute => (@weight_of(dispute), dispute))
  for (_, dispute) in weighed.sorted_by(((weight, dispute)) => (-weight, dispute.statement)) {
    if @divide(copy grouping, dispute) is some(divided) { return (divided, dispute.statement) }
  }

  (grouping, none)
}

// Returns every statement's sides, starting with the largest minority.
fn Search.disputes(self) -> List<Dispute> {
  var agreeing = List.filled(@everyone.tallies.size, List<Size>()), opposed = copy agreeing
  for rider, ballot in @ballots {
    for mark in ballot {
      match mark.vote {
        :agree => agreeing[mark.statement].push(rider)
        :disagree => opposed[mark.statement].push(rider)
        :pass => {}
      }
    }
  }

  disputes = positions(agreeing.size).map(statement => {
    in_favor = Side { mark: Mark { statement, vote: :agree }, riders: agreeing[statement] }
    against = Side { mark: Mark { statement, vote: :disagree }, riders: opposed[statement] }
    if in_favor.riders.size < against.riders.size {
      Dispute { statement, minority: in_favor, majority: against }
    } else {
      Dispute { statement, minority: against, majority: in_favor }
    }
  })

  disputes.sorted_by(dispute => -dispute.minority.riders.size)
}

// A dispute matters more if its minority is larger, or stands apart on other statements too. Don't
// go by the split's cost, which is lowest for the dispute that matters to the fewest riders.
fn Search.weight_of(self, dispute: Dispute) -> F64 {
  var minority = Camp.empty(@everyone.tallies.size), others = copy @everyone
  for rider in dispute.minority.riders {
    minority.add(@ballots[rider])
    others.remove(@ballots[rider])
  }

  minority.tallies[dispute.statement] = Tally {}
  weight_per_dissenter * F64(minority.size) + information.in_differences(minority, others)
}

// Returns a grouping in which the dispute is a division, if it finds one.
fn Search.divide(self, take grouping: Grouping, dispute: Dispute) -> Grouping? {
  // The majority's new camp may take riders from the one that spoke for the minority.
  for side in [dispute.minority, dispute.majority, dispute.minority] {
    grouping = @with_camp_for(grouping, side)
  }

  if @ends_divided(grouping, dispute.statement) { return grouping }
  if not [dispute.minority, dispute.majority].all(side => @may_be_camp(side.riders, side)) {
    return none
  }

  // There were just two camps, and a group that falls short would have drowned either one.
  by_vote = @grouped_by_vote(dispute)
  if @ends_divided(by_vote, dispute.statement) { by_vote } else { none }
}

// Whether the statement is a division once the groups that fall short have been merged.
fn Search.ends_divided(self, grouping: Grouping, statement: Size) -> Bool {
  var groups = tally_groups(@ballots, grouping.camp_of, grouping.camps.size, @everyone.tallies.size)
  merge_those_that_fall_short(edit groups, @regular_votes, dispute: statement)
  verdict.division(groups.map(group => group.camp.opinion(statement))) is not none
}

// Makes a camp of each side, and one of the other riders. If those fall short, each of them joins
// the side that has the larger majority left.
fn Search.grouped_by_vote(self, dispute: Dispute) -> Grouping {
  sides = [dispute.minority, dispute.majority]
  var grouping = @lone_camp()
  for side in sides { grouping = @split(grouping, side.riders) }
  others = grouping.members_of(0)
  if not @falls_short(others) { return grouping }

  for rider in others {
    leads = [1, 2].map(at => {
      2 * sides[at - 1].riders.size - grouping.camps[at].tallies[dispute.statement].total()
    })

    grouping.camps[0].remove(@ballots[rider])
    grouping.camp_of[rider] = if leads[0] > leads[1] { 1 } else { 2 }
    grouping.camps[grouping.camp_of[rider]].add(@ballots[rider])
  }

  grouping
}

// Gives the side a camp if it has none, and breaks up as few others as it can. That's its largest
// part in any one camp, or else its riders in the camps that can spare them, or else all of it.
fn Search.with_camp_for(self, take grouping: Grouping, side: Side) -> Grouping {
  if side.has_camp_in(@lasting_camps(grouping)) { return grouping }

  parts = positions(grouping.camps.size)
    .map(at => side.riders.filter(rider => grouping.camp_of[rider] == at))
  largest = parts.max_by(riders => (not @falls_short(riders), riders.size))
    else panic("a grouping has a camp")
  spare = positions(parts.size)
    .filter(at => @can_spare(grouping.members_of(at), side))
    .flat_map(at => parts[at])
  for leavers in [largest, spare, side.riders] {
    if @may_be_camp(leavers, side) { return @split(grouping, leavers) }
  }

  grouping
}

// Whether these riders of a side may be its camp. Votes can't always tell chance from conviction,
// and a camp holds up all that it hasn't judged. So a side with under a twentieth of the voters
// gets one only if it would have judged at least half of the statements.
fn Search.may_be_camp(self, riders: [Size], side: Side) -> Bool {
  if @falls_short(riders) { return false }
  if 20 * side.riders.size >= @ballots.size { return true }

  var camp = Camp.empty(@everyone.tallies.size)
  for rider in riders { camp.add(@ballots[rider]) }
  judged = positions(camp.tallies.size).count(statement => camp.opinion(statement).has_quorum())
  2 * judged >= camp.tallies.size
}

// Whether no camp would be lost if those of `members` who are on the side were to leave.
fn Search.can_spare(self, members: [Size], side: Side) -> Bool {
  staying = members.filter(rider => not @ballots[rider].has(side.mark))
  @falls_short(members) or not @falls_short(staying)
}

// Whether one of the camps has judged the statement, and is mostly on this side.
fn Side.has_camp_in(self, camps: [Camp]) -> Bool {
  camps.any(camp => {
    opinion = camp.opinion(@mark.statement)
    if @mark.vote is :agree { opinion.is_for() } else { opinion.is_against() }
  })
}

// Returns the camps that won't be merged into others.
fn Search.lasting_camps(self, grouping: Grouping) -> List<Camp> {
  positions(grouping.camps.size)
    .filter(at => not @falls_short(grouping.members_of(at)))
    .map(at => grouping.camps[at])
}

fn Search.falls_short(self, riders: [Size]) -> Bool {
  turnout.falls_short(riders.map(rider => @ballots[rider].size), @regular_votes)
}

// Sees that the camps don't hide the riders' main dispute. A dispute over just one statement is no
// pattern, so splitting on it doesn't lower the cost. But a side gets its own say only as a camp.
//
// These steps follow the search:
// 1. List the disputes in which each side has a camp or may have one, weightiest first.
// 2. Try to make a division of the first, by adding a camp for each side that has none.
// 3. If that fails, give up the search's camps, and group the riders by their side alone.
// 4. If that fails too, go on to the next dispute. The first that's divided is the main dispute,
//    and if none is, the search's camps stay as they are.
// 5. Merge the groups that fall short, without undoing the division. That's in group.stet, and a
//    try in step 2 or 3 counts only if its division would outlast this.
//
// So the riders that a camp needs and the rule of a twentieth outrank the main dispute. That
// outranks the search's camps, and a short group's likeness to the camp that it joins.
part of clustering

// The main dispute is chosen from this many, which are those with the largest minorities.
const max_disputes_to_weigh = 30

// A rider counts for this much information, when disputes are compared.
const weight_per_dissenter = 0.2

// All the riders who agree with a statement, or all who disagree, whichever camps they're in.
data Side { mark: Mark, riders: List<Size> }

data Dispute { statement: Size, minority: Side, majority: Side }

// Makes a division of the weightiest dispute that can be one, and returns its statement too.
fn Search.split_on_dispute(self, take grouping: Grouping) -> (Grouping, Size?) {
  for dispute in @candidates(grouping) {
    added = @with_camps_for_sides(copy grouping, dispute)
    if @ends_divided(added, dispute) { return (added, dispute.statement) }

    // If there were just two camps, a group that falls short may have drowned either one.
    if @grouped_by_side(dispute) is some(regrouped) and @ends_divided(regrouped, dispute) {
      return (regrouped, dispute.statement)
    }
  }

  (grouping, none)
}

// Whether the dispute is a division once the groups that fall short have been merged.
fn Search.ends_divided(self, grouping: Grouping, dispute: Dispute) -> Bool {
  var groups = tally_groups(@ballots, grouping.camp_of, grouping.camps.size, @everyone.tallies.size)
  merge_those_that_fall_short(edit groups, @regular_votes, dispute.statement)
  verdict.division(groups.map(group => group.camp.opinion(dispute.statement))) is not none
}

// Step 1: the disputes that may be the main one.

// Returns them weightiest first, or in a tie oldest first.
fn Search.candidates(self, grouping: Grouping) -> List<Dispute> {
  lasting = @lasting_camps(grouping)
  possible = @disputes().filter(dispute => {
    [dispute.minority, dispute.majority].all(
      side => side.has_camp_in(lasting) or @may_be_camp(side.riders, side)
    )
  })

  weighed =
    possible.first_items(max_disputes_to_weigh).map(dispute => (@weight_of(dispute), dispute))
  weighed.sorted_by(((weight, dispute)) => (-weight, dispute.statement)).map(pair => pair.1)
}

// Returns every statement's sides, starting with the largest minority.
fn Search.disputes(self) -> List<Dispute> {
  var agreeing = List.filled(@everyone.tallies.size, List<Size>()), opposed = copy agreeing
  for rider, ballot in @ballots {
    for mark in ballot {
      match mark.vote {
        :agree => agreeing[mark.statement].push(rider)
        :disagree => opposed[mark.statement].push(rider)
        :pass => {}
      }
    }
  }

  disputes = positions(agreeing.size).map(statement => {
    in_favor = Side { mark: Mark { statement, vote: :agree }, riders: agreeing[statement] }
    against = Side { mark: Mark { statement, vote: :disagree }, riders: opposed[statement] }
    if in_favor.riders.size < against.riders.size {
      Dispute { statement, minority: in_favor, majority: against }
    } else {
      Dispute { statement, minority: against, majority: in_favor }
    }
  })

  disputes.sorted_by(dispute => -dispute.minority.riders.size)
}

// A dispute matters more if its minority is larger, or stands apart on other statements too. Don't
// go by the split's cost, which is lowest for the dispute that matters to the fewest riders.
fn Search.weight_of(self, dispute: Dispute) -> F64 {
  var minority = Camp.empty(@everyone.tallies.size), others = copy @everyone
  for rider in dispute.minority.riders {
    minority.add(@ballots[rider])
    others.remove(@ballots[rider])
  }

  minority.tallies[dispute.statement] = Tally {}
  weight_per_dissenter * F64(minority.size) + information.in_differences(minority, others)
}

// Step 2: a camp for each side, beside those that the search found.

fn Search.with_camps_for_sides(self, take grouping: Grouping, dispute: Dispute) -> Grouping {
  grouping = @with_camp_for(grouping, dispute.minority)
  grouping = @with_camp_for(grouping, dispute.majority)

  // The majority's new camp may have taken riders from the one that spoke for the minority.
  @with_camp_for(grouping, dispute.minority)
}

// Gives the side a camp if it has none, and breaks up as few others as it can. That's its largest
// part in any one camp, or else its riders in the camps that can spare them, or else all of it.
fn Search.with_camp_for(self, take grouping: Grouping, side: Side) -> Grouping {
  if side.has_camp_in(@lasting_camps(grouping)) { return grouping }

  parts = positions(grouping.camps.size)
    .map(at => side.riders.filter(rider => grouping.camp_of[rider] == at))
  largest = parts.max_by(riders => (not @falls_short(riders), riders.size))
    else panic("a grouping has a camp")
  spare = positions(parts.size)
    .filter(at => @can_spare(grouping.members_of(at), side))
    .flat_map(at => parts[at])
  for leavers in [largest, spare, side.riders] {
    if @may_be_camp(leavers, side) { return @split(grouping, leavers) }
  }

  grouping
}

// Whether no camp would be lost if those of `members` who are on the side were to leave.
fn Search.can_spare(self, members: [Size], side: Side) -> Bool {
  staying = members.filter(rider => not @is_on(rider, side))
  @falls_short(members) or not @falls_short(staying)
}

// Step 3: camps that go by the dispute alone.

// Makes a camp of each side, and one of the riders on neither, unless they fall short. Returns none
// if a side may not be a camp.
fn Search.grouped_by_side(self, dispute: Dispute) -> Grouping? {
  Dispute { statement, minority, majority } = dispute
  if not [minority, majority].all(side => @may_be_camp(side.riders, side)) { return none }

  var smaller = SideCamp(minority), larger = SideCamp(majority)
  on_neither = positions(@ballots.size)
    .filter(rider => not (@is_on(rider, minority) or @is_on(rider, majority)))
  if @falls_short(on_neither) {
    // Share them out, so that their passes leave both majorities if there's any way to.
    for rider in on_neither {
      edit host = if smaller.lead > larger.lead { smaller } else { larger }
      host.riders.push(rider)
      if @ballots[rider].has(Mark { statement, vote: :pass }) { host.lead -= 1 }
    }
  }

  @split(@split(@lone_camp(), smaller.riders), larger.riders)
}

// A side, and any riders who have joined it. `lead` is the side's votes less their passes.
data SideCamp { riders: List<Size>, lead: Int }

fn SideCamp.new(side: Side) -> SideCamp { SideCamp { riders: side.riders, lead: side.riders.size } }

// What the steps ask about sides and camps.

// Whether these riders of a side may be its camp. Votes can't always tell chance from conviction,
// and a camp holds up all that it hasn't judged. Hence the rule of a twentieth: a side with under a
// twentieth of the voters gets one only if it would have judged at least half of the statements.
fn Search.may_be_camp(self, riders: [Size], side: Side) -> Bool {
  if @falls_short(riders) { return false }
  if 20 * side.riders.size >= @ballots.size { return true }

  var camp = Camp.empty(@everyone.tallies.size)
  for rider in riders { camp.add(@ballots[rider]) }
  judged = positions(camp.tallies.size).count(statement => camp.opinion(statement).has_quorum())
  2 * judged >= camp.tallies.size
}

// Whether one of the camps has judged the statement, and is mostly on this side.
fn Side.has_camp_in(self, camps: [Camp]) -> Bool {
  camps.any(camp => {
    opinion = camp.opinion(@mark.statement)
    if @mark.vote is :agree { opinion.is_for() } else { opinion.is_against() }
  })
}

fn Search.is_on(self, rider: Size, side: Side) -> Bool { @ballots[rider].has(side.mark) }

// Returns the camps that won't be merged into others.
fn Search.lasting_camps(self, grouping: Grouping) -> List<Camp> {
  positions(grouping.camps.size)
    .filter(at => not @falls_short(grouping.members_of(at)))
    .map(at => grouping.camps[at])
}

fn Search.falls_short(self, riders: [Size]) -> Bool {
  turnout.falls_short(riders.map(rider => @ballots[rider].size), @regular_votes)
}

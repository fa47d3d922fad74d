// Sees that the camps don't hide the riders' main dispute.
part of clustering

// A rider counts for this much information, when disputes are compared.
const weight_per_dissenter = 0.2

// Makes a division of the weightiest dispute that can be one. A dispute over just one statement is
// no pattern, so splitting on it doesn't lower the cost. But a minority gets its own say only as a
// camp.
fn Search.split_on_dispute(self, take grouping: Grouping) -> Grouping {
  disputed = most_contested(@everyone, tally => min(tally.agree, tally.disagree))
  for (_, statement) in disputed.map(each => (-@weight_of_dispute(each), each)).sorted() {
    if @is_divided_on(grouping, statement) { break }

    // Split only the camp that has most of them, so as not to break up a small one. But skip one
    // whose leavers would be short of regulars.
    minority = @minority_on(statement)
    by_camp = positions(grouping.camps.size)
      .map(at => minority.filter(rider => grouping.camp_of[rider] == at))
    leavers = by_camp.max_by(riders => (@has_enough_regulars(riders), riders.size))
      else panic("a grouping has a camp")
    divided = @split(copy grouping, leavers)
    if @is_divided_on(divided, statement) { return divided }
  }

  grouping
}

// Returns the riders who agree with the statement or those who disagree, whichever are fewer.
fn Search.minority_on(self, statement: Size) -> List<Size> {
  tally = @everyone.tallies[statement]
  mark = Mark { statement, vote: if tally.agree < tally.disagree { :agree } else { :disagree } }
  positions(@ballots.size).filter(rider => @ballots[rider].has(mark))
}

// A dispute matters more if its minority is larger, or stands apart on other statements too. Don't
// go by the split's cost, which is lowest for the dispute that matters to the fewest riders.
fn Search.weight_of_dispute(self, statement: Size) -> F64 {
  var minority = Camp.empty(@everyone.tallies.size), others = copy @everyone
  for rider in @minority_on(statement) {
    minority.add(@ballots[rider])
    others.remove(@ballots[rider])
  }

  minority.tallies[statement] = Tally {}
  weight_per_dissenter * F64(minority.size) + information.in_differences(minority, others)
}

// Whether two camps that have enough riders and regulars to report are opposed on the statement.
fn Search.is_divided_on(self, grouping: Grouping, statement: Size) -> Bool {
  reported = positions(grouping.camps.size).filter(at => {
    not grouping.camps[at].is_tiny() and @has_enough_regulars(grouping.members_of(at))
  })

  verdict.division(reported.map(at => grouping.camps[at].opinion(statement))) is not none
}

fn Search.has_enough_regulars(self, riders: [Size]) -> Bool {
  riders.count(rider => @ballots[rider].size >= @regular_votes) >= min_regulars
}

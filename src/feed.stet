// Chooses which statements a rider should vote on next.
import ./findings { Entry }
import ./verdict

// Whether the statement is still short of a quorum in the camp at this position.
pub fn is_unjudged(entry: Entry, camp: Size) -> Bool { not entry.opinions[camp].has_quorum() }

// Statements that the camp hasn't judged come first, starting with those nearest to a quorum, so
// that votes aren't spread too thinly to settle anything. The rest follow, least voted on first,
// since latecomers who were offered nothing could never form a camp of their own.
pub fn for_camp(entries: [Entry], camp: Size) -> List<Entry> {
  claim is_permutation(result, entries)
  claim every at in 0..result.size {
    every earlier in 0..at {
      if verdict.enough_voted(result[earlier].opinions[camp]) {
        verdict.enough_voted(result[at].opinions[camp])
      }
    }
  }

  entries.sorted_by(entry => {
    votes = entry.opinions[camp].tally.total()
    if is_unjudged(entry, camp) { -votes } else { votes }
  })
}

// A rider with no camp yet gets the sharpest divisions first, since those votes will place them.
pub fn for_newcomer(entries: [Entry]) -> List<Entry> {
  claim is_permutation(result, entries)

  findings.divisions(entries).map(division => division.entry)
    + entries.filter(entry => verdict.division(entry.opinions) is none)
}

// Puts a consultation's statements in order. Sorts are stable, so in a tie the older one is first.
import ./verdict { Opinion, Share }

// A statement, and what each camp thinks of it.
pub data Entry { id: Text, text: Text, opinions: List<Opinion> }

// `support` is in the camp that likes the statement least.
pub data Ranked { entry: Entry, support: Share }

spec fn is_in_rank_order(list: [Ranked]) -> Bool {
  (every ranked in list {
    verdict.is_lowest_share(ranked.support, ranked.entry.opinions)
  }) and every at in 1..list.size { list[at - 1].support >= list[at].support }
}

// Returns the statements on which every camp has a quorum, best supported first.
pub fn ranking(entries: [Entry]) -> List<Ranked> {
  claim every ranked in result { entries.has(ranked.entry) }
  claim is_in_rank_order(result)

  entries
    .filter_map(entry => Ranked { entry, support: try verdict.lowest_support(entry.opinions) })
    .sorted_by(ranked => -ranked.support)
}

// Returns the statements that every camp supports, best supported first.
pub fn common_ground(entries: [Entry]) -> List<Ranked> {
  claim every ranked in result {
    entries.has(ranked.entry) and verdict.all_camps_agree(ranked.entry.opinions)
  }

  claim every entry in entries {
    if verdict.all_camps_agree(entry.opinions) {
      any ranked in result { ranked.entry == entry }
    }
  }

  claim is_in_rank_order(result)

  ranking(entries.filter(entry => verdict.is_common_ground(entry.opinions)))
}

pub data Division { entry: Entry, gap: Share }

// Returns the statements that set one camp against another, sharpest first.
pub fn divisions(entries: [Entry]) -> List<Division> {
  claim every division in result { verdict.camps_are_opposed(division.entry.opinions) }

  entries
    .filter_map(entry => Division { entry, gap: try verdict.division(entry.opinions) })
    .sorted_by(division => -division.gap)
}

// Returns the statements that can't be ranked until more people vote.
pub fn awaiting_votes(entries: [Entry]) -> List<Entry> {
  entries.filter(entry => verdict.lowest_support(entry.opinions) is none)
}

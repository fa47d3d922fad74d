// Puts a consultation's statements in order. Sorts are stable, so in a tie the older one is first.
import ./verdict { Opinion, Share, Stance }

// A statement, and what each camp thinks of it.
pub data Entry { id: Text, text: Text, opinions: List<Opinion> }

// `support` is in the camp that likes the statement least.
pub data Ranked { entry: Entry, support: Share }

pub spec fn is_in_rank_order(list: [Ranked]) -> Bool {
  (every ranked in list {
    verdict.is_lowest_share(ranked.support, ranked.entry.opinions)
  }) and every at in 1..list.size { list[at - 1].support >= list[at].support }
}

// Returns the statements on which every camp has a quorum, best supported first.
pub fn ranking(entries: [Entry]) -> List<Ranked> {
  claim is_permutation(
    result.map(ranked => ranked.entry),
    entries.filter(entry => verdict.all_camps_judged(entry.opinions)),
  )

  claim is_in_rank_order(result)

  judged = entries.filter_map(entry => Ranked {
    entry,
    support: try verdict.lowest_support(entry.opinions),
  })

  prove identical(
    judged.map(ranked => ranked.entry),
    entries.filter(entry => verdict.all_camps_judged(entry.opinions)),
  )
  judged.sorted_by(ranked => -ranked.support)
}

// Returns the statements that every camp supports, best supported first.
pub fn common_ground(entries: [Entry]) -> List<Ranked> {
  claim is_permutation(
    result.map(ranked => ranked.entry),
    entries.filter(entry => verdict.all_camps_agree(entry.opinions)),
  )

  claim is_in_rank_order(result)

  ranking(entries.filter(entry => verdict.is_common_ground(entry.opinions)))
}

pub data Division { entry: Entry, gap: Share }

// Returns the statements that set one camp against another, sharpest first.
pub fn divisions(entries: [Entry]) -> List<Division> {
  claim is_permutation(
    result.map(division => division.entry),
    entries.filter(entry => verdict.camps_are_opposed(entry.opinions)),
  )

  claim every division in result { verdict.is_widest_gap(division.gap, division.entry.opinions) }
  claim every at in 1..result.size { result[at - 1].gap >= result[at].gap }

  entries
    .filter_map(entry => Division { entry, gap: try verdict.division(entry.opinions) })
    .sorted_by(division => -division.gap)
}

pub data Stand { entry: Entry, margin: Int }

pub spec fn are_all_stands(list: [Stand], entries: [Entry], camp: Int, stance: Stance) -> Bool {
  is_permutation(
    list.map(stand => stand.entry),
    entries.filter(entry => verdict.takes_stance(entry.opinions, camp, stance)),
  )
    and (every stand in list {
      verdict.is_margin(stand.margin, stand.entry.opinions, camp, stance)
    })
    and every at in 0..list.size {
      every earlier in 0..at { list[earlier].margin >= list[at].margin }
    }
}

// Returns the divisions on which the camp at this position takes `stance`, starting with the
// one that most sets it apart.
pub fn stands(entries: [Entry], camp: Size, stance: Stance) -> List<Stand> {
  claim are_all_stands(result, entries, camp, stance)

  taken = entries.filter_map(entry => Stand {
    entry,
    margin: try verdict.margin(entry.opinions, camp, stance),
  })

  prove identical(
    taken.map(stand => stand.entry),
    entries.filter(entry => verdict.takes_stance(entry.opinions, camp, stance)),
  )
  taken.sorted_by(stand => -stand.margin)
}

// Returns the statements that can't be ranked until more people vote.
pub fn awaiting_votes(entries: [Entry]) -> List<Entry> {
  claim result == entries.filter(entry => not verdict.all_camps_judged(entry.opinions))

  entries.filter(entry => verdict.lowest_support(entry.opinions) is none)
}

// No statement drops out of the report, and none is in it twice.
pub proof fn each_is_ranked_or_awaiting(entries: [Entry]) {
  claim is_permutation(
    ranking(entries).map(ranked => ranked.entry) + awaiting_votes(entries),
    entries,
  )
}

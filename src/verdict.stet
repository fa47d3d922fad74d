// What the camps' votes say about one statement.
import ./tally { Tally }

// One camp's votes on the statement.
pub data Opinion { camp_size: Size, tally: Tally }

// A share of a camp's votes, in hundredths of a percent.
pub type Share = Int where 0 <= it <= 10_000

const min_quorum = 5
const max_quorum = 30
const min_opponents = 5

// How many of a camp have to vote on a statement before the camp has judged it.
pub fn quorum(camp_size: Size) -> Int { camp_size.ceil_div(10).clamp(min_quorum, max_quorum) }

pub fn Opinion.has_quorum(self) -> Bool { @tally.total() >= quorum(@camp_size) }

pub fn Opinion.is_for(self) -> Bool { @has_quorum() and 2 * @tally.agree > @tally.total() }

pub fn Opinion.is_against(self) -> Bool { @has_quorum() and 2 * @tally.disagree > @tally.total() }

// A camp that's mostly for a statement may still hold opponents who aren't a camp of their own.
fn Opinion.bars_common_ground(self) -> Bool {
  @tally.disagree >= min_opponents and 5 * @tally.disagree >= @tally.total()
}

// The share of the camp's votes that agree. Without a quorum it's none, and not 0, so that silence
// can't be taken for disagreement.
pub fn Opinion.support(self) -> Share? {
  claim (result is not none) == enough_voted(self)
  claim if result is some(share) { share == agreeing_share(self) }

  if @has_quorum() { Share(Int(i128(@tally.agree) * 10_000 / @tally.total())) } else { none }
}

pub fn is_common_ground(opinions: [Opinion]) -> Bool {
  claim result == all_camps_agree(opinions)

  not opinions.is_empty()
    and opinions.all(opinion => opinion.is_for() and not opinion.bars_common_ground())
}

// The statement's support in the camp that likes it least, or none until every camp has a quorum.
pub fn lowest_support(opinions: [Opinion]) -> Share? {
  claim (result is not none) == all_camps_judged(opinions)
  claim if result is some(lowest) { is_lowest_share(lowest, opinions) }

  var lowest = try (try opinions.first()).support()
  for opinion in opinions { lowest = min(lowest, try opinion.support()) }
  lowest
}

// If most of one camp agree and most of another disagree, returns the widest gap in support
// between two such camps.
pub fn division(opinions: [Opinion]) -> Share? {
  claim (result is not none) == camps_are_opposed(opinions)
  claim if result is some(gap) { is_widest_gap(gap, opinions) }

  highest = try opinions.filter(each => each.is_for()).filter_map(each => each.support()).max()
  lowest = try opinions.filter(each => each.is_against()).filter_map(each => each.support()).min()
  prove any keen in opinions { most_agree(keen) and agreeing_share(keen) == highest }
  prove any opposed in opinions { most_disagree(opposed) and agreeing_share(opposed) == lowest }
  highest - lowest
}

// The way that most of a camp's votes on a statement go.
pub type Stance = in_favor | against

// If the statement is a division, and the camp at this position takes `stance`, returns how
// much further it goes that way than any other camp that has judged it. That may be 0 or less.
pub fn margin(opinions: [Opinion], camp: Size, stance: Stance) -> Int? {
  claim (result is not none) == takes_stance(opinions, camp, stance)
  claim if result is some(found) { is_margin(found, opinions, camp, stance) }

  own = opinions[camp]
  is_taken = match stance {
    :in_favor => own.is_for() and opinions.any(each => each.is_against())
    :against => own.is_against() and opinions.any(each => each.is_for())
  }

  if not is_taken { return none }
  support = try own.support()
  var narrowest: Int? = none
  for at, other in opinions {
    invariant if narrowest is some(found) {
      is_margin_among(found, own, opinions[..at], camp, stance)
    } else {
      every earlier in 0..at { earlier == camp or not enough_voted(opinions[earlier]) }
    }

    if at == camp { continue }
    theirs = other.support() else continue
    lead = if stance is :in_favor { support - theirs } else { theirs - support }
    narrowest = min(narrowest else lead, lead)
  }

  narrowest
}

// The terms of the claims, which share no helper with the code.

spec fn votes_cast(opinion: Opinion) -> Int {
  opinion.tally.agree + opinion.tally.disagree + opinion.tally.pass
}

pub spec fn enough_voted(opinion: Opinion) -> Bool {
  votes = votes_cast(opinion)
  votes >= 5 and (votes >= 30 or 10 * votes >= opinion.camp_size)
}

spec fn agreeing_share(opinion: Opinion) -> Int {
  if votes_cast(opinion) == 0 { 0 } else { opinion.tally.agree * 10_000 / votes_cast(opinion) }
}

spec fn most_agree(opinion: Opinion) -> Bool {
  enough_voted(opinion) and opinion.tally.agree > opinion.tally.disagree + opinion.tally.pass
}

spec fn most_disagree(opinion: Opinion) -> Bool {
  enough_voted(opinion) and opinion.tally.disagree > opinion.tally.agree + opinion.tally.pass
}

spec fn few_disagree(opinion: Opinion) -> Bool {
  opinion.tally.disagree < 5 or 5 * opinion.tally.disagree < votes_cast(opinion)
}

pub spec fn all_camps_judged(opinions: [Opinion]) -> Bool {
  opinions.size > 0 and every each in opinions { enough_voted(each) }
}

pub spec fn all_camps_agree(opinions: [Opinion]) -> Bool {
  opinions.size > 0 and every each in opinions { most_agree(each) and few_disagree(each) }
}

pub spec fn camps_are_opposed(opinions: [Opinion]) -> Bool {
  (any each in opinions { most_agree(each) }) and any each in opinions { most_disagree(each) }
}

pub spec fn is_widest_gap(gap: Int, opinions: [Opinion]) -> Bool {
  (every keen in opinions {
    every opposed in opinions {
      if most_agree(keen) and most_disagree(opposed) {
        agreeing_share(keen) - agreeing_share(opposed) <= gap
      }
    }
  })
    and any keen in opinions {
      any opposed in opinions {
        most_agree(keen)
          and most_disagree(opposed)
          and agreeing_share(keen) - agreeing_share(opposed) == gap
      }
    }
}

pub spec fn is_lowest_share(share: Int, opinions: [Opinion]) -> Bool {
  (every each in opinions { share <= agreeing_share(each) })
    and any each in opinions { share == agreeing_share(each) }
}

// The statement is a division that the camp has judged, and most of its votes go that way.
pub spec fn takes_stance(opinions: [Opinion], camp: Int, stance: Stance) -> Bool {
  camps_are_opposed(opinions) and opinions.get(camp) is some(own) and match stance {
    :in_favor => most_agree(own)
    :against => most_disagree(own)
  }
}

pub spec fn is_margin(margin: Int, opinions: [Opinion], camp: Int, stance: Stance) -> Bool {
  opinions.get(camp) is some(own) and is_margin_among(margin, own, opinions, camp, stance)
}

spec fn is_margin_among(
  margin: Int,
  own: Opinion,
  opinions: [Opinion],
  camp: Int,
  stance: Stance,
) -> Bool {
  (every at, other in opinions {
    if at != camp and enough_voted(other) { margin <= lead_over(own, other, stance) }
  })
    and any at, other in opinions {
      at != camp and enough_voted(other) and margin == lead_over(own, other, stance)
    }
}

spec fn lead_over(own: Opinion, other: Opinion, stance: Stance) -> Int {
  match stance {
    :in_favor => agreeing_share(own) - agreeing_share(other)
    :against => agreeing_share(other) - agreeing_share(own)
  }
}

// No camp likes the first statement less than the least keen camp likes the second.
pub spec fn is_as_well_supported(first: [Opinion], second: [Opinion]) -> Bool {
  any least in second {
    every each in first { agreeing_share(each) >= agreeing_share(least) }
  }
}

// However large and keen the other camps are, they can't speak for one that's silent or
// unconvinced.
pub proof fn no_camp_is_outvoted(opinions: [Opinion], camp: Opinion) {
  require opinions.has(camp)
  require camp.tally.agree < 3 or camp.tally.agree <= camp.tally.disagree

  claim not is_common_ground(opinions)
}

// Nor can the rest of their own camp speak for five opponents who cast a fifth of its votes.
pub proof fn no_fifth_is_outvoted(opinions: [Opinion], camp: Opinion) {
  require opinions.has(camp)
  require camp.tally.disagree >= 5, 4 * camp.tally.disagree >= camp.tally.agree + camp.tally.pass

  claim not is_common_ground(opinions)
}

// However the riders are grouped, common ground has few opponents in all: at most a fifth of its
// votes, and four more for each camp.
pub proof fn common_ground_has_few_opponents(opinions: [Opinion]) {
  claim if is_common_ground(opinions) {
    5 * opinions.sum(each => each.tally.disagree) <= opinions.sum(each => votes_cast(each) + 20)
  }
}

// A camp's support depends on its votes alone, and not on how many of it haven't seen the
// statement.
pub proof fn silence_costs_no_support(tally: Tally, camp_size: Size, other_size: Size) {
  claim if Opinion { camp_size, tally }.support() is some(share)
      and Opinion { camp_size: other_size, tally }.support() is some(other) {
    share == other
  }
}

// Planners are never told that a statement both unites the camps and divides them.
pub proof fn common_ground_divides_nobody(opinions: [Opinion]) {
  claim if is_common_ground(opinions) { division(opinions) is none }
}

// A camp is never said to stand for or against a statement on the word of a handful, or of a
// minority of those who voted.
pub proof fn no_words_are_put_in_a_camps_mouth(opinions: [Opinion], camp: Size, stance: Stance) {
  require camp < opinions.size

  claim if margin(opinions, camp, stance) is not none {
    tally = opinions[camp].tally
    said_so = if stance is :in_favor { tally.agree } else { tally.disagree }
    said_so >= 3 and 2 * said_so > tally.agree + tally.disagree + tally.pass
  }
}

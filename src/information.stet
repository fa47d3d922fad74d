// Measures how well some camps explain the votes, by the information that it takes to say which
// camp each rider is in, and then how everyone voted.
import ./camp { Camp }
import ./tally { Tally }

// A camp's votes are described by themselves only on the statements that set it apart, and the rest
// are pooled with the other camps'. Otherwise a camp would pay again for each statement that
// everyone agrees on, and enough of those would make it cheaper to have no camps.
pub fn of_camps(camps: [Camp]) -> F64 {
  smallest_first = camps.filter(camp => camp.size > 0).sorted_by(camp => camp.size)
  var total = of_counts(smallest_first.map(camp => camp.size))
  var pooled = List.filled(camps[0].tallies.size, Tally {})
  for at, apart in set_apart(smallest_first) {
    // One camp is there anyway, so only the others pay to say how many statements set them apart.
    if at < smallest_first.size - 1 { total += apart.cost_of_count }
    total += apart.cost_of_which
    for statement, tally in smallest_first[at].tallies {
      if apart.statements.has(statement) {
        total += of_tally(tally)
      } else {
        pooled[statement] = pooled[statement].plus(tally)
      }
    }
  }

  for tally in pooled { total += of_tally(tally) }
  total
}

// Returns the statements that set any camp apart.
pub fn telling_statements(camps: [Camp]) -> Set<Size> {
  var telling = Set<Size>()
  for apart in set_apart(camps.sorted_by(camp => camp.size)) { telling.add_all(apart.statements) }
  telling
}

// How clearly a camp votes differently from the others. It's 0 if chance would explain it.
pub fn in_differences(camp: Camp, others: Camp) -> F64 { set_apart([camp, others])[0].gain }

// `gain` is how much less information this takes than choosing no statements.
data Choice { statements: Set<Size>, cost_of_count: F64, cost_of_which: F64, gain: F64 }
data Saving { statement: Size, amount: F64 }

// Chooses, for each camp, the statements on which to keep its votes out of the pool.
//
// On each statement, the camp that's least like the rest leaves first, or in a tie the earlier.
// Don't measure them all against one camp, such as the largest. Each of the others would then pay
// for that camp's own pattern, and with many camps that outweighs a real split.
fn set_apart(camps: [Camp]) -> List<Choice> {
  var savings = List.filled(camps.size, List<Saving>())
  var oddest_first = List<(F64, Size)>()
  for statement in 0..camps[0].tallies.size {
    var pool = Tally {}
    for camp in camps { pool = pool.plus(camp.tallies[statement]) }
    oddest_first.clear()
    for at, camp in camps {
      tally = camp.tallies[statement]
      if 0 < tally.total() < pool.total() {
        oddest_first.push((-saved_by_leaving(pool, tally), at))
      }
    }

    oddest_first.sort()
    for turn, (_, at) in oddest_first {
      tally = camps[at].tallies[statement]
      has_to_stay = turn == oddest_first.size - 1
      amount = if has_to_stay { -F64.infinity() } else { saved_by_leaving(pool, tally) }
      savings[at].push(Saving { statement, amount })
      if amount > 0.0 { pool = pool.minus(tally) }
    }
  }

  savings.map(each => choose(each))
}

// The brackets make this exactly the same for either of two camps.
fn saved_by_leaving(pool: Tally, tally: Tally) -> F64 {
  of_tally(pool) - (of_tally(pool.minus(tally)) + of_tally(tally))
}

// Chooses the statements that save most. Saying which they are takes information too, so a
// difference that's only chance isn't worth it.
fn choose(take savings: List<Saving>) -> Choice {
  savings.sort_by(saving => -saving.amount)

  // Naming them takes the logarithm of the ways to choose how many there are, and then which.
  var cost_of_which = 0.0, saved = 0.0
  var best_count: Size = 0, best_cost = 0.0, best_gain = 0.0
  for at, saving in savings {
    cost_of_which += (F64(savings.size - at) / F64(at + 1)).ln()
    saved += saving.amount
    if saved - cost_of_which > best_gain {
      (best_count, best_cost, best_gain) = (at + 1, cost_of_which, saved - cost_of_which)
    }
  }

  Choice {
    statements: Set.of(savings[..best_count].map(saving => saving.statement)),
    cost_of_count: F64(savings.size + 1).ln(),
    cost_of_which: best_cost,
    gain: best_gain,
  }
}

fn of_tally(tally: Tally) -> F64 { of_counts([tally.agree, tally.disagree, tally.pass]) }

// The total surprise of a run of outcomes that come this many times each, to someone who starts out
// thinking them equally likely and learns from each one. It's the same in any order.
//
// Don't start from everyone's votes here, as a Scorer does. That makes a camp so cheap that chance
// likenesses among sparse ballots become camps.
fn of_counts(counts: [Size]) -> F64 {
  var total = ln_gamma_of_half(counts.size + 2 * counts.sum()) - ln_gamma_of_half(counts.size)
  for count in counts {
    total -= ln_gamma_of_half(2 * count + 1) - ln_gamma_of_half(1)
  }

  total
}

// Worked out in advance, since a search asks for the small ones millions of times.
const ln_gammas: List<F64> = List.filled_by(4_096, number => (F64(number) / 2.0).ln_gamma())

fn ln_gamma_of_half(number: Int) -> F64 {
  ln_gammas.get(number) else (F64(number) / 2.0).ln_gamma()
}

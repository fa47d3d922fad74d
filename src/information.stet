// Measures how well some camps explain the votes, by the information that it takes to say which
// camp each rider is in, and then how everyone voted.
import ./camp { Camp }
import ./tally { Tally }

const ln_gamma_of_half = F64(0.5).ln_gamma()

// A camp's votes are described by themselves only on the statements that set it apart, and the rest
// are pooled with the largest camp's. Otherwise a camp would pay again for each statement that
// everyone agrees on, and enough of those would make it cheaper to have no camps.
pub fn of_camps(camps: [Camp]) -> F64 {
  largest_first = camps.filter(camp => camp.size > 0).sorted_by(camp => -camp.size)
  var total = of_counts(largest_first.map(camp => camp.size))
  var pooled = copy largest_first[0].tallies
  for camp in largest_first[1..] {
    apart = set_apart(camp, pooled)
    total += apart.cost_to_name
    for statement, tally in camp.tallies {
      if apart.statements.has(statement) {
        total += of_tally(tally)
      } else {
        pooled[statement] = pooled[statement].plus(tally)
      }
    }
  }

  for tally in pooled { total += of_tally(tally) }
  total
}

// Returns the statements that set any camp apart from the largest.
pub fn telling_statements(camps: [Camp]) -> Set<Size> {
  largest = camps.find_max_by(camp => camp.size) else return Set()
  var telling = Set<Size>()
  for at, camp in camps {
    if at != largest {
      telling.add_all(set_apart(camp, camps[largest].tallies).statements)
    }
  }

  telling
}

// How clearly a camp votes differently from the others. It's 0 if chance would explain it.
pub fn in_differences(camp: Camp, others: Camp) -> F64 { set_apart(camp, others.tallies).gain }

// `gain` is how much less information this takes than choosing no statements.
data Choice { statements: Set<Size>, cost_to_name: F64, gain: F64 }
data Saving { statement: Size, amount: F64 }

// Chooses the statements on which it saves most to keep the camp's votes out of the pool. Saying
// which they are takes information too, so a difference that's only chance isn't worth it.
fn set_apart(camp: Camp, pooled: [Tally]) -> Choice {
  var savings = List<Saving>()
  for statement, tally in camp.tallies {
    pool = pooled[statement]
    if tally.total() == 0 or pool.total() == 0 { continue }
    amount = of_tally(pool.plus(tally)) - of_tally(pool) - of_tally(tally)
    savings.push(Saving { statement, amount })
  }

  savings.sort_by(saving => -saving.amount)

  // Naming them takes the logarithm of the ways to choose how many there are, and then which.
  var cost_of_which = 0.0, saved = 0.0
  var best_count: Size = 0, best_cost = 0.0, best_gain = 0.0
  for at, saving in savings {
    cost_of_which += (F64(savings.size - at) / F64(at + 1)).ln()
    saved += saving.amount
    if saved - cost_of_which > best_gain {
      (best_count, best_cost, best_gain) = (at + 1, cost_of_which, saved - cost_of_which)
    }
  }

  Choice {
    statements: Set.of(savings[..best_count].map(saving => saving.statement)),
    cost_to_name: F64(savings.size + 1).ln() + best_cost,
    gain: best_gain,
  }
}

fn of_tally(tally: Tally) -> F64 { of_counts([tally.agree, tally.disagree, tally.pass]) }

// The total surprise of a run of outcomes that come this many times each, to someone who starts out
// thinking them equally likely and learns from each one. It's the same in any order.
//
// Don't start from everyone's votes here, as a Scorer does. That makes a camp so cheap that chance
// likenesses among sparse ballots become camps.
fn of_counts(counts: [Size]) -> F64 {
  weight = F64(counts.size) / 2.0
  var total = (weight + F64(counts.sum())).ln_gamma() - weight.ln_gamma()
  for count in counts { total -= (F64(count) + 0.5).ln_gamma() - ln_gamma_of_half }
  total
}

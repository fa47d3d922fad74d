// A camp of riders, and how well a rider's votes fit it.
//
// A camp's tallies predict how its next member will vote. A vote's *surprise* is minus the
// logarithm of the chance that they gave it. Only the votes that a rider cast are scored, so a
// statement that they haven't seen pulls them toward no camp.
import ./tally { Tally, Vote }
import ./verdict { Opinion }

// `statement` is a position in each camp's `tallies`.
pub data Mark { statement: Size, vote: Vote }

// One rider's votes, with nothing to say whose they are.
pub type Ballot = List<Mark>

pub data Camp { size: Size, tallies: List<Tally> }

pub fn Camp.empty(statement_count: Size) -> Camp {
  Camp { size: 0, tallies: List.filled(statement_count, Tally {}) }
}

pub fn Camp.add(edit self, ballot: [Mark]) {
  @size += 1
  for mark in ballot { @tallies[mark.statement].add(mark.vote, 1) }
}

pub fn Camp.remove(edit self, ballot: [Mark]) {
  @size -= 1
  for mark in ballot { @tallies[mark.statement].add(mark.vote, -1) }
}

pub fn Camp.opinion(self, statement: Size) -> Opinion {
  Opinion { camp_size: @size, tally: @tallies[statement] }
}

// Logarithms of counts. A search asks for the same ones millions of times, so it has them worked
// out in advance.
pub type Logs { known: List<F64> }

pub fn Logs.new(largest_count: Size = 0) -> Logs {
  Logs { known: List.filled_by(largest_count + 2, count => smoothed_log(count)) }
}

// Half a vote is added to each count, so that a camp thinks no vote impossible.
fn smoothed_log(count: Int) -> F64 { (F64(count) + 0.5).ln() }

pub fn Logs.of(self, count: Int) -> F64 { @known.get(count) else smoothed_log(count) }

// The total has the half votes of all three counts.
pub fn Logs.of_total(self, total: Int) -> F64 { @of(total + 1) }

fn Logs.surprise(self, tally: Tally, vote: Vote) -> F64 {
  @of_total(tally.total()) - @of(tally.count(vote))
}

// Returns the position of the camp that this ballot most likely came from. If its votes say little,
// that's the largest.
pub fn closest(camps: [Camp], ballot: [Mark], logs: Logs) -> Size? {
  camps.find_min_by(camp => {
    var surprise = -logs.of(camp.size)
    for mark in ballot {
      surprise += logs.surprise(camp.tallies[mark.statement], mark.vote)
    }

    surprise
  })
}

pub const min_camp_size = 10

pub fn Camp.is_tiny(self) -> Bool { @size < min_camp_size }

// Merges each tiny camp into the one that votes most like it, so that its votes still count.
pub fn merge_tiny_camps(edit camps: List<Camp>) {
  while camps.size > 1 and camps.find_where(camp => camp.is_tiny()) is some(at) {
    tiny = camps.remove(at)
    host = camps.find_min_by(camp => camp.surprise_at(tiny)) else panic("another camp is left")
    camps[host].absorb(tiny)
  }
}

fn Camp.surprise_at(self, other: Camp) -> F64 {
  logs = Logs()
  var surprise = 0.0
  for statement, tally in other.tallies {
    for vote in Vote.all {
      surprise += F64(tally.count(vote)) * logs.surprise(@tallies[statement], vote)
    }
  }

  surprise
}

fn Camp.absorb(edit self, other: Camp) {
  @size += other.size
  @tallies = List.filled_by(@tallies.size, at => @tallies[at].plus(other.tallies[at]))
}

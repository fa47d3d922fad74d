// A camp of riders, and how well a rider's votes fit it.
//
// A camp's tallies predict how its next member will vote. A vote's *surprise* is minus the
// logarithm of the chance that they gave it. Only the votes that a rider cast are scored, so a
// statement that they haven't seen pulls them toward no camp.
import ./tally { Tally, Vote }
import ./verdict { Opinion }

// `statement` is a position in each camp's `tallies`.
pub data Mark { statement: Size, vote: Vote }

// One rider's votes, with nothing to say whose they are.
pub type Ballot = List<Mark>

// Returns where each statement's id is in the list.
pub fn positions_of(ids: [Text]) -> Map<Text, Size> {
  proved require ids.all_distinct(id => id)
  claim every at, id in ids { result.get(id) == at }
  claim every id, at in result { ids.get(at) == id }

  var positions = Map<Text, Size>()
  for at, id in ids { positions[id] = at }

  positions
}

pub data Camp { size: Size, tallies: List<Tally> }

pub fn Camp.empty(statement_count: Size) -> Camp {
  Camp { size: 0, tallies: List.filled(statement_count, Tally {}) }
}

pub fn Camp.add(edit self, ballot: [Mark]) {
  claim @size == old @size + 1
  claim every counted: Mark {
    tallied(self, counted) == tallied(old self, counted) + ballot.count(each => each == counted)
  }

  @size += 1
  for mark in ballot { @tallies[mark.statement].add(mark.vote, 1) }
}

pub fn Camp.remove(edit self, ballot: [Mark]) {
  @size -= 1
  for mark in ballot { @tallies[mark.statement].add(mark.vote, -1) }
}

pub fn Camp.opinion(self, statement: Size) -> Opinion {
  Opinion { camp_size: @size, tally: @tallies[statement] }
}

// Counts are scaled by this, so that a prior can be a fraction of a vote.
const parts_per_vote = 8

// Works out surprises. A camp starts out expecting to vote as everyone does, or a small one would
// be surprised even by the votes that nobody disputes, and lose its members to a large one.
pub type Scorer {
  priors: List<Tally>,  // everyone's votes on each statement, shrunk to weigh about two votes
  logs: List<F64>,      // worked out in advance, since a search asks for each millions of times
}

pub fn Scorer.new(camps: [Camp], logs_up_to: Size = 0) -> Scorer {
  require camps.size > 0

  var everyone = Camp.empty(camps[0].tallies.size)
  for camp in camps { everyone.absorb(camp) }

  Scorer {
    priors: everyone.tallies.map(tally => prior_for(tally)),
    logs: List.filled_by(logs_up_to * parts_per_vote, parts => F64(parts).ln()),
  }
}

// Each kind of vote gets at least one part, so that none is thought impossible.
fn prior_for(tally: Tally) -> Tally {
  var prior = Tally { agree: 1, disagree: 1, pass: 1 }
  if tally.total() > 0 {
    for vote in Vote.all {
      prior.add(vote, 2 * parts_per_vote * tally.count(vote) / tally.total())
    }
  }

  prior
}

fn Scorer.log(self, votes: Int, prior: Int) -> F64 {
  parts = votes * parts_per_vote + prior
  @logs.get(parts) else F64(parts).ln()
}

// How surprising `mark` is to a camp whose votes on that statement are `tally`.
fn Scorer.surprise(self, tally: Tally, mark: Mark) -> F64 {
  prior = @priors[mark.statement]
  @log(tally.total(), prior.total()) - @log(tally.count(mark.vote), prior.count(mark.vote))
}

pub fn Scorer.surprise_at_ballot(self, camp: Camp, ballot: [Mark]) -> F64 {
  var surprise = 0.0
  for mark in ballot { surprise += @surprise(camp.tallies[mark.statement], mark) }
  surprise
}

// Returns the position of the camp that this ballot most likely came from. If its votes say little,
// that's the largest.
pub fn Scorer.closest(self, camps: [Camp], ballot: [Mark]) -> Size? {
  camps.find_min_by(camp => @surprise_at_ballot(camp, ballot) - @log(camp.size, prior: 1))
}

pub const min_camp_size = 10

pub fn Camp.is_tiny(self) -> Bool { @size < min_camp_size }

// How many of `other`'s votes a member of this camp would be expected to match, less how many they
// would differ from. A statement that either hasn't seen is neither. Unlike a surprise, this
// doesn't depend on the camp's size.
pub fn Camp.likeness_to(self, other: Camp) -> F64 {
  var likeness = 0.0
  for statement, tally in @tallies {
    if tally.total() == 0 { continue }
    for vote in Vote.all {
      (same, different) = (tally.count(vote), tally.total() - tally.count(vote))
      likeness += F64(other.tallies[statement].count(vote) * (same - different))
        / F64(tally.total())
    }
  }

  // Errors in the last digits mustn't break a tie.
  (likeness * 1e6).round() / 1e6
}

pub fn Camp.absorb(edit self, other: Camp) {
  require other.tallies.size == @tallies.size
  claim @size == old @size + other.size
  claim every mark: Mark {
    tallied(self, mark) == tallied(old self, mark) + tallied(other, mark)
  }

  @size += other.size
  @tallies = List.filled_by(@tallies.size, at => @tallies[at].plus(other.tallies[at]))
}

// The terms of the claims.

pub spec fn tallied(camp: Camp, mark: Mark) -> Int {
  tally = camp.tallies.get(mark.statement) else return 0
  match mark.vote {
    :agree => tally.agree
    :disagree => tally.disagree
    :pass => tally.pass
  }
}

pub spec fn riders_in(camps: [Camp]) -> Int { camps.sum(camp => camp.size) }

pub spec fn times_counted(camps: [Camp], mark: Mark) -> Int {
  camps.sum(camp => tallied(camp, mark))
}

pub spec fn times_cast(ballots: [Ballot], mark: Mark) -> Int {
  ballots.sum(ballot => ballot.count(each => each == mark))
}

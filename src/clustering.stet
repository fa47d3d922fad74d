// Finds the camps in a set of ballots.
//
// The search starts with everyone in one camp. For each camp in turn, it tries several ways to
// split or dissolve it, lets the riders move to whichever camp fits them best, and keeps the
// grouping that costs least. When no try does better, it sees that the camps don't hide the riders'
// main dispute.
part dispute

import random
import ./camp { Ballot, Camp, Mark, min_camp_size, riders_in, Scorer, times_cast, times_counted }
import ./group {
  are_camps_of, each_has_regulars, merge_those_that_fall_short, shares_out, tally_groups,
}
import ./information
import ./tally { Tally, Vote }
import ./turnout
import ./verdict

// Raise this whenever the same votes may give other camps, so that the saved ones are recounted.
pub const version = 3

// These bound a recount's work. An improvement adds at most one camp, and may remove one.
const max_new_camps = 40
const max_improvements = 60

const max_passes = 20

// To split a camp, the search compares the dissenters on its most contested statements, and goes on
// with the best of those.
const max_contested_statements = 30
const statements_to_try = 3

// The statements that tell the camps apart are few if they're within either of these.
const few_statements = 30
const few_statements_per_camp = 4

// Returns the camps, largest first. Every statement in the ballots is below `statement_count`.
pub fn find_camps(ballots: [Ballot], statement_count: Size) -> List<Camp> {
  claim every camp in result { camp.size >= 10 }
  claim if ballots.size < 10 { result.is_empty() } else { riders_in(result) == ballots.size }

  // Each vote counts once, as what it was. So an unseen statement is never a disagreement.
  claim if ballots.size >= 10 {
    every mark: Mark { times_counted(result, mark) == times_cast(ballots, mark) }
  }

  // A rider's votes are tallied in the camp whose size counts that rider, and each camp has five
  // riders who aren't passers-by.
  claim if ballots.size >= 10 { are_camps_of(result, ballots) }

  if ballots.size < min_camp_size { return [] }

  sorted = in_standard_order(ballots)
  regular_votes = turnout.votes_to_be_regular(sorted)
  search = Search(sorted, statement_count, regular_votes)
  (grouping, dispute) = search.split_on_dispute(search.best_grouping())

  // Count afresh, so that the claims rest on nothing that the search does.
  var groups = tally_groups(sorted, grouping.camp_of, grouping.camps.size, statement_count)
  merge_those_that_fall_short(edit groups, regular_votes, dispute)
  groups.sort_by(group => -group.camp.size)
  prove shares_out(groups, ballots)
  proof turnout.order_changes_no_passer_by(sorted, ballots)
  proof each_has_regulars(groups, ballots, regular_votes)
  groups.map(group => group.camp)
}

// The search depends on the order of the ballots, so it's given one that only the votes decide.
fn in_standard_order(ballots: [Ballot]) -> List<Ballot> {
  claim is_permutation(result, ballots)
  claim every at in 1..result.size { not (sort_key(result[at]) < sort_key(result[at - 1])) }

  ballots.sorted_by(ballot => sort_key(ballot))
}

fn sort_key(ballot: Ballot) -> List<Int> { ballot.map(mark => mark.statement * 3 + Int(mark.vote)) }

pub proof fn same_ballots_give_same_camps(
  ballots: [Ballot],
  shuffled: [Ballot],
  statement_count: Size,
) {
  require is_permutation(ballots, shuffled)

  claim find_camps(ballots, statement_count) == find_camps(shuffled, statement_count)

  (first, second) = (in_standard_order(ballots), in_standard_order(shuffled))
  prove every at in 1..second.size {
    sort_key(second[at - 1]) < sort_key(second[at]) or identical(second[at - 1], second[at])
  } by {
    keys_tell_ballots_apart(second[at - 1], second[at])
  }

  permutation_sorted(first, second, (a, b) => sort_key(a) < sort_key(b))
}

proof fn keys_tell_ballots_apart(a: Ballot, b: Ballot) {
  claim a == b or sort_key(a) < sort_key(b) or sort_key(b) < sort_key(a)
}

// A rider is a position in `ballots`, and is a regular if they have at least `regular_votes`.
type Search { ballots: List<Ballot>, everyone: Camp, scorer: Scorer, regular_votes: Size }

fn Search.new(take ballots: List<Ballot>, statement_count: Size, regular_votes: Size) -> Search {
  var everyone = Camp.empty(statement_count)
  for ballot in ballots { everyone.add(ballot) }
  scorer = Scorer([everyone], logs_up_to: ballots.size)
  Search { ballots, everyone, scorer, regular_votes }
}

// `camp_of` has the position of each rider's camp.
data Grouping { camps: List<Camp>, camp_of: List<Size> }

fn Grouping.members_of(self, at: Size) -> List<Size> {
  positions(@camp_of.size).filter(rider => @camp_of[rider] == at)
}

fn Search.lone_camp(self) -> Grouping {
  Grouping { camps: [@everyone], camp_of: List.filled(@ballots.size, 0) }
}

fn Search.best_grouping(self) -> Grouping {
  var rng = random.new(0)  // The seed is fixed, so that the same votes give the same camps.
  var best = @lone_camp()
  var at: Size = 0, misses = 0, improvements = 0
  while misses < best.camps.size and improvements < max_improvements {
    if best.camps.count(camp => camp.size > 0) > max_new_camps { break }
    if @improve(best, at, edit rng) is some(better) {
      best = better
      improvements += 1
      misses = 0
    } else {
      misses += 1
      at += 1
    }

    at %= best.camps.size
  }

  best
}

// Returns the best way that it finds to split or dissolve a camp, if that lowers the cost.
fn Search.improve(self, grouping: Grouping, at: Size, edit rng: random.Rng) -> Grouping? {
  var tries = List<Grouping>()
  if grouping.camps.size > 1 { tries.push(@dissolve(grouping, at)) }
  if not grouping.camps[at].is_tiny() {
    for leavers in @breakaways(grouping, at, edit rng) {
      tries.push(@split(copy grouping, leavers))
    }
  }

  // Only the camp's own members move in each try, or the work would grow too fast with the camps.
  members = grouping.members_of(at)
  settled = tries.map(tried => @settle(tried, members))
  winner = @settle(try settled.min_by(tried => tried.cost()), positions(@ballots.size))
  if winner.cost() < grouping.cost() { winner } else { none }
}

// Returns sets of a camp's members who might start a new one. A random half finds a broad split,
// the worst misfits find a small camp, and a statement's dissenters find a camp with one cause.
fn Search.breakaways(self, grouping: Grouping, at: Size, edit rng: random.Rng) -> List<List<Size>> {
  camp = grouping.camps[at]
  members = grouping.members_of(at)
  by_misfit = members.map(rider => (@misfit(camp, rider), rider)).sorted().map(pair => pair.1)
  found: List<List<Size>> = [
    rng.sample(members, members.size / 2),
    copy by_misfit.last_items(max(members.size / 50, min_camp_size / 2)),
  ]

  dissenters = most_contested(camp).map(statement => {
    most_agree = camp.tallies[statement].agree > dissent(camp.tallies[statement])
    members.filter(rider => @ballots[rider].any(mark => {
      mark.statement == statement and (mark.vote is :agree) != most_agree
    }))
  })

  // The most contested statements may be toss-ups, whose dissenters have nothing else in common.
  by_cost = dissenters.map(leavers => (@split(copy grouping, leavers).cost(), leavers)).sorted()
  found + by_cost.first_items(statements_to_try).map(pair => pair.1)
}

// Returns the statements on which the camp has the most dissent, starting with the most.
fn most_contested(camp: Camp) -> List<Size> {
  contested = positions(camp.tallies.size)
    .filter(statement => dissent(camp.tallies[statement]) > 0)
    .sorted_by(statement => -dissent(camp.tallies[statement]))
  copy contested.first_items(max_contested_statements)
}

fn positions(count: Size) -> List<Size> { List.filled_by(count, at => at) }

// The smaller of the votes that agree and those that don't.
fn dissent(tally: Tally) -> Int { min(tally.agree, tally.total() - tally.agree) }

// How much a rider's average vote surprises the camp. The extra 1 discounts a very short ballot.
fn Search.misfit(self, camp: Camp, rider: Size) -> F64 {
  @scorer.surprise_at_ballot(camp, @ballots[rider]) / F64(@ballots[rider].size + 1)
}

// Moves `leavers` to a new camp.
fn Search.split(self, take grouping: Grouping, leavers: [Size]) -> Grouping {
  var new_camp = Camp.empty(grouping.camps[0].tallies.size)
  for rider in leavers {
    grouping.camps[grouping.camp_of[rider]].remove(@ballots[rider])
    grouping.camp_of[rider] = grouping.camps.size
    new_camp.add(@ballots[rider])
  }

  grouping.camps.push(new_camp)
  grouping
}

// Sends a camp's members to the other camps.
fn Search.dissolve(self, take grouping: Grouping, at: Size) -> Grouping {
  _ = grouping.camps.remove(at)
  for rider in 0..@ballots.size {
    if grouping.camp_of[rider] == at {
      @place(edit grouping, rider, @ballots[rider])
    } else if grouping.camp_of[rider] > at {
      grouping.camp_of[rider] -= 1
    }
  }

  grouping
}

// Lets `riders` move to the camps that fit them. Whole ballots can bring out a faint pattern, but
// a small camp's chance quirks on what everyone agrees on can also drive its members away. So if
// just a few statements tell the camps apart, this tries those alone as well.
fn Search.settle(self, grouping: Grouping, riders: [Size]) -> Grouping {
  broadly = @settle_by(grouping, riders, @ballots)
  telling = information.telling_statements(grouping.camps)
  few = max(few_statements, few_statements_per_camp * grouping.camps.size)
  if telling.is_empty() or telling.size > few { return broadly }

  extracts = @ballots.map(ballot => ballot.filter(mark => telling.has(mark.statement)))
  narrowly = @settle_by(grouping, riders, extracts)
  if narrowly.cost() < broadly.cost() { narrowly } else { broadly }
}

// Moves each rider in turn to the camp that's closest to their `evidence`, until nobody moves.
fn Search.settle_by(self, take grouping: Grouping, riders: [Size], evidence: [Ballot]) -> Grouping {
  for _ in 0..max_passes {
    var has_moved = false
    for rider in riders {
      // Take the rider out first, or their own votes would hold them where they are.
      origin = grouping.camp_of[rider]
      grouping.camps[origin].remove(@ballots[rider])
      @place(edit grouping, rider, evidence[rider])
      if grouping.camp_of[rider] != origin { has_moved = true }
    }

    if not has_moved { break }
  }

  grouping
}

// Puts a rider who is in no camp into the one that's closest to `evidence`, some of their votes.
fn Search.place(self, edit grouping: Grouping, rider: Size, evidence: [Mark]) {
  at = @scorer.closest(grouping.camps, evidence) else panic("a grouping has a camp")
  grouping.camps[at].add(@ballots[rider])
  grouping.camp_of[rider] = at
}

// A real pattern lowers this, and a needless camp raises it.
fn Grouping.cost(self) -> F64 { information.of_camps(@camps) }

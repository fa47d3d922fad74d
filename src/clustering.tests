// The search for camps that have a pattern of their own. The rest of `find_camps` is tested in
// dispute.tests, group.tests, passers_by.tests and limits.tests.
import ./camp { Mark }
import ./outcomes {
  camp_sizes, camps_among, is_common_ground, is_division, numbered, report_on, texts,
}
import ./samples {
  ballots_of, Bloc, camp_of, long_route, pattern_of, route_change, StopSize, with_noise,
}

type BlocSize = Int where 1 <= it <= 12
type DrawnBlocs = [(BlocSize, [Vote?; 4]); 6]
type AgreedCount = Int where 0 <= it <= 120
type StopCount = Int where 2 <= it <= 16
type SmallStopSize = Int where 10 <= it <= 20
type FewAgreed = Int where 0 <= it <= 6

fn ballots_in(drawn: DrawnBlocs) -> List<Ballot> {
  ballots_of(drawn.map(((size, votes)) => (Size(size), pattern_of(votes))))
}

// Three camps, who each see half of 40 statements, and vote at random on a fifth of those. The
// bits of a statement's position say which camps agree with it.
fn noisy_ballots(seed: u64) -> List<Ballot> {
  var rng = random.new(seed), ballots = List<Ballot>()
  for bit, size in [300, 150, 40] {
    for _ in 0..size {
      ballots.push(rng.sample(positions(40), 20).sorted().map(statement => {
        usual: Vote = if ((statement >> bit) & 1) == 1 { :agree } else { :disagree }
        Mark { statement, vote: if rng.chance(0.2) { Vote.all[rng.below(3)] } else { usual } }
      }))
    }
  }

  ballots
}

fn expect_a_camp_each(blocs: [Bloc]) {
  camps = camps_among(blocs)
  expect camps.size == blocs.size
  for (size, pattern) in blocs { expect camps.has(camp_of(size, pattern)) }
}

// Every statement about a stop has to be reported as divisions.
fn expect_stops_divide(sizes: [Size], toss_ups: Size, seed: u64) {
  blocs = route_change(sizes, "?".repeat(toss_ups) + "+".repeat(120))
  camps = find_camps(with_noise(blocs, seed), blocs[0].1.size)
  for statement in 0..4 * sizes.size { expect is_division(camps, statement) }
}

// What holds of any votes.

test "nine riders make no camp, and ten make one" {
  expect find_camps([], 0).is_empty()
  expect camps_among([(9, "+-")]).is_empty()
  expect camps_among([(10, "+-")]) == [camp_of(10, "+-")]
}

test "the order of the ballots doesn't change the camps" (blocs: DrawnBlocs, seed: u64) {
  var shuffled = ballots_in(blocs), rng = random.new(seed)
  rng.shuffle(edit shuffled)
  expect find_camps(shuffled, 4) == find_camps(ballots_in(blocs), 4)
}

test "a statement that nobody has seen changes no camp" (blocs: DrawnBlocs) {
  var expected = find_camps(ballots_in(blocs), 4)
  for edit camp in expected { camp.tallies.push(Tally {}) }
  expect find_camps(ballots_in(blocs), 5) == expected
}

test "every rider and every vote is counted once, and no camp is tiny" (blocs: DrawnBlocs) {
  camps = find_camps(ballots_in(blocs), 4)
  riders = blocs.sum(((size, _)) => size)
  expect camps.all(camp => camp.size >= 10)
  if riders < 10 { return }

  expect camps.sum(camp => camp.size) == riders
  expect camps.all(camp => camp.tallies.all(tally => tally.total() <= camp.size))
  for statement in 0..4 {
    for vote in Vote.all {
      cast = blocs.filter(((_, votes)) => votes[statement] == vote).sum(((size, _)) => size)
      expect camps.sum(camp => camp.tallies[statement].count(vote)) == cast
    }
  }
}

// A few camps.

test "riders who saw different statements aren't different camps" {
  expect camps_among([(30, "+++...."), (30, "+..++++")]).size == 1
}

test "planted camps and their common ground are found among noisy, partial ballots" {
  camps = find_camps(noisy_ballots(each(1, 2, 3)), 40)
  expect camps.size == 3
  for at, size in [300, 150, 40] { expect (camps[at].size - size).abs() <= 8 }
  for statement in 0..40 {
    expect is_common_ground(camps, statement) == (statement % 8 == 7)
  }
}

test "a camp isn't outvoted because there are many statements that everyone agrees on" {
  agreed = "+".repeat(each(2, 30, 100))
  camps = camps_among([(100, "+-+-{agreed}"), (60, "-++-{agreed}"), (20, "+--+{agreed}")])
  expect camps.map(camp => camp.size) == [100, 60, 20]
}

test "each stop's riders are a camp, however much everyone agrees on" (
  sizes: [StopSize; 3],
  agreed: AgreedCount,
) {
  expect_a_camp_each(route_change(sizes.map(size => Size(size)), "+".repeat(agreed)))
}

test "chance votes on other statements don't hide the riders who would lose a stop" {
  expect_stops_divide([60, 40], toss_ups: each(0, 20), seed: 1)
}

// A search of this size takes a second, so these are chosen and not generated.
test "each stop's riders are found among noise and toss-ups" {
  expect_stops_divide([each(30, 80), each(30, 50)], toss_ups: each(0, 8, 20), seed: each(2, 3))
}

// Many camps.

test "on a route that loses twenty stops, no stop's riders are outvoted" {
  camps = camps_among(route_change(List.filled(20, Size(10)), ""))
  for statement in 0..80 { expect not is_common_ground(camps, statement) }
}

test "each stop's riders are a camp, on a short route or a long one" {
  expect_a_camp_each(
    route_change(List.filled_by(each(1, 5, 12, 20), at => Size(10 + at % 3)), "++")
  )
}

test "a stop isn't missed because there are others like it" (
  stops: StopCount,
  sizes: [SmallStopSize; 2],
  agreed: FewAgreed,
) {
  set_time_limit(120s)
  expect_a_camp_each(long_route(List.filled_by(stops, at => Size(sizes[at % 2])), agreed))
}

test "twenty stops of thirty riders are twenty camps, with no common ground" {
  set_time_limit(120s)
  report = report_on(long_route(List.filled(20, Size(30)), agreed: 0))
  expect camp_sizes(report) == List.filled(20, 30)
  expect report.divisions.size == 40
  expect report.common_ground.is_empty()
}

test "twenty-five stops of forty riders have just the common ground that none of them opposes" {
  set_time_limit(120s)
  report = report_on(long_route(List.filled(25, Size(40)), agreed: 4))
  expect camp_sizes(report) == List.filled(25, 40)
  expect report.divisions.size == 50
  expect texts(report.common_ground) == numbered(51, 54)
}

test "forty stops of ten riders are forty camps" {
  set_time_limit(120s)
  expect_a_camp_each(long_route(List.filled(40, Size(10)), agreed: 0))
}

// A search of this size takes many seconds, so these are chosen and not generated.
test "chance votes don't hide the last stops on a long route" {
  set_time_limit(240s)
  blocs = long_route(List.filled(24, Size(15)), agreed: 20)
  camps = find_camps(with_noise(blocs, seed: each(1, 2, 3), one_in: 20), 68)
  for statement in 0..48 { expect is_division(camps, statement) }
}

// Riders for tests. Their votes are written as patterns with a character for each statement:
// + agrees, - disagrees, 0 passes and . hasn't seen it.
import random
import server/saved_state
import ./ballot_box { BallotBox }
import ./camp { Ballot, Camp, Mark }
import ./tally { Vote }

pub fn ballot_of(pattern: Str) -> Ballot {
  var ballot = Ballot()
  for statement, sign in pattern.bytes {
    match sign {
      '+' => ballot.push(Mark { statement, vote: :agree })
      '-' => ballot.push(Mark { statement, vote: :disagree })
      '0' => ballot.push(Mark { statement, vote: :pass })
      else => {}
    }
  }

  ballot
}

pub fn pattern_of(votes: [Vote?]) -> Text {
  votes.map(each => if each is some(vote) { ["+", "-", "0"][Int(vote)] } else { "." }).join("")
}

// A number of riders who vote alike, and their pattern.
pub type Bloc = (Size, Text)

// Returns each rider's pattern.
pub fn patterns_of(blocs: [Bloc]) -> List<Text> {
  blocs.flat_map(((size, pattern)) => List.filled(size, pattern))
}

pub fn ballots_of(blocs: [Bloc]) -> List<Ballot> {
  patterns_of(blocs).map(pattern => ballot_of(pattern))
}

pub fn camp_of_blocs(blocs: [Bloc]) -> Camp {
  var camp = Camp.empty(blocs[0].1.size)
  for ballot in ballots_of(blocs) { camp.add(ballot) }
  camp
}

// A camp whose members all vote alike.
pub fn camp_of(size: Size, pattern: Str) -> Camp { camp_of_blocs([(size, pattern)]) }

// Each rider tosses a coin for a ? in their pattern. Some of their other votes are random.
pub fn with_noise(blocs: [Bloc], seed: u64, one_in: Size = 6) -> List<Ballot> {
  var rng = random.new(seed), ballots = List<Ballot>()
  for pattern in patterns_of(blocs) {
    var signs = ""
    for sign in pattern.chars {
      if sign == '?' {
        signs.add(["+", "-"][rng.below(2)])
      } else if rng.below(one_in) == 0 {
        signs.add(["+", "-", "0"][rng.below(3)])
      } else {
        signs.push_char(sign)
      }
    }

    ballots.push(ballot_of(signs))
  }

  ballots
}

// Puts the blocs' votes on the statements in `ids` straight into the box.
pub fn store_votes(edit box: BallotBox, consultation: Str, ids: [Text], blocs: [Bloc]) {
  for rider, ballot in ballots_of(blocs) {
    tx = saved_state.fake_tx("rider{rider}", Moment.epoch())
    for mark in ballot { box.cast(tx, consultation, ids[mark.statement], mark.vote) }
  }
}

pub const the_hundred: List<Bloc> = [(60, "+++---++++"), (40, "---+++++++")]

// How many riders a drawn stop has.
pub type StopSize = Int where 10 <= it <= 60

// Returns 150 riders who want speed, and a bloc of each size that would lose a stop. Each stop has
// four statements, on which its bloc opposes everyone else. All the patterns end with `rest`.
pub fn route_change(sizes: [Size], rest: Str) -> List<Bloc> {
  var blocs: List<Bloc> = [(150, "+-+-".repeat(sizes.size) + rest)]
  for stop, size in sizes {
    blocs.push((size, "+-+-".repeat(stop) + "-+-+" + "+-+-".repeat(sizes.size - stop - 1) + rest))
  }

  blocs
}

// Returns a bloc of each size, one for each stop. Each opposes its own two statements and agrees
// with all the rest, of which the last `agreed` are about no stop.
pub fn long_route(sizes: [Size], agreed: Size) -> List<Bloc> {
  List.filled_by(sizes.size, stop => {
    (sizes[stop], ("++".repeat(stop) + "--").pad_end(2 * sizes.size + agreed, '+'))
  })
}

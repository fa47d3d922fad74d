// Ballots and camps for tests, written as patterns with a character for each statement: + agrees,
// - disagrees, 0 passes and . hasn't seen it.
import ./camp { Ballot, Camp, Mark }
import ./tally { Vote }

pub fn ballot_of(pattern: Str) -> Ballot {
  var ballot = Ballot()
  for statement, sign in pattern.bytes {
    match sign {
      '+' => ballot.push(Mark { statement, vote: :agree })
      '-' => ballot.push(Mark { statement, vote: :disagree })
      '0' => ballot.push(Mark { statement, vote: :pass })
      else => {}
    }
  }

  ballot
}

pub fn pattern_of(votes: [Vote?]) -> Text {
  votes.map(each => if each is some(vote) { ["+", "-", "0"][Int(vote)] } else { "." }).join("")
}

// A camp whose members all vote alike.
pub fn camp_of(size: Size, pattern: Str) -> Camp {
  var camp = Camp.empty(pattern.size)
  for _ in 0..size { camp.add(ballot_of(pattern)) }
  camp
}

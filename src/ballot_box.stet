// The stored votes. The table is private, so that other modules can get only a caller's own votes,
// or everyone's with the names taken off.
import server/http { SignedIn }
import server/saved_state { Tx }
import server/store
import ./camp { Ballot, Mark }
import ./tally { Vote }

// The key is the consultation, the rider and the statement, so a rider has one vote on each.
pub type BallotBox { votes: store.Table<(Text, Text, Text), Vote> = store.Table() }
pub BallotBox is store.Tables

pub fn BallotBox.new() -> BallotBox { BallotBox {} }

// Saves a vote by whoever is making the change, in place of any that they cast before.
pub fn BallotBox.cast(edit self, tx: Tx, consultation: Str, statement: Str, vote: Vote) {
  @votes.put((consultation, tx.user_id, statement), vote)
}

// Returns the caller's votes, by statement.
pub fn BallotBox.own_votes(self, caller: SignedIn<Text>, consultation: Str) -> Map<Text, Vote> {
  rows = @votes.all().under((consultation, caller.id)).to_list()
  Map.of(rows, (((_, _, statement), vote)) => (statement, vote))
}

// Returns a ballot for each rider who has voted on any of the statements in `positions`.
pub fn BallotBox.anonymous_ballots(
  self,
  consultation: Str,
  positions: Map<Text, Size>,
) -> List<Ballot> {
  var ballots = Map<Text, Ballot>()
  for row in @votes.all().under(consultation) {
    (_, rider, id) = row.key()
    statement = positions.get(id) else continue
    ballots.get_or_insert(rider, []).push(Mark { statement, vote: row.value() })
  }

  ballots.values()
}

// A vote that was cast, changed or removed. It doesn't say which way the vote went.
pub data VoteChange { consultation: Text, rider: Text, statement: Text, is_removed: Bool }

// Returns whether `rule` holds for each vote that has changed.
pub fn BallotBox.all_changes(self, before: BallotBox, rule: fn(VoteChange) -> Bool) -> Bool {
  @votes.all_changes(before.votes, ((consultation, rider, statement), _, now) => {
    rule(VoteChange { consultation, rider, statement, is_removed: now is none })
  })
}

// The stored votes. The table is private, so that other modules can get only a caller's own votes,
// or everyone's with the names taken off.
import server/http { SignedIn }
import server/saved_state { Tx }
import server/store
import ./camp { Ballot, Mark, positions_of }
import ./tally { Vote }

// The key is the consultation, the rider and the statement, so a rider has one vote on each.
pub type BallotBox { votes: store.Table<(Text, Text, Text), Vote> = store.Table() }
pub BallotBox is store.Tables

pub fn BallotBox.new() -> BallotBox { BallotBox {} }

// Saves a vote by whoever is making the change, in place of any that they cast before.
pub fn BallotBox.cast(edit self, tx: Tx, consultation: Str, statement: Str, vote: Vote) {
  claim @stored_vote(consultation, tx.user_id, statement) == vote
  claim @votes.differs_only_at(old @votes, (consultation, tx.user_id, statement))

  @votes.put((consultation, tx.user_id, statement), vote)
}

// Returns the caller's votes, by statement.
pub fn BallotBox.own_votes(self, caller: SignedIn<Text>, consultation: Str) -> Map<Text, Vote> {
  claim every id: Text { result.get(id) == @stored_vote(consultation, caller.id, id) }

  Map.of(@rows_of(consultation, caller.id), (((_, _, statement), vote)) => (statement, vote))
}

fn BallotBox.rows_of(self, consultation: Str, rider: Str) -> List<((Text, Text, Text), Vote)> {
  claim result.strictly_sorted((a, b) => a.0 < b.0)
  claim every (key, vote) in result {
    key.0 == consultation and key.1 == rider and @votes.row(key) == vote
  }

  claim every id: Text {
    if @stored_vote(consultation, rider, id) is some(vote) {
      result.has(((consultation, rider, id), vote))
    }
  }

  @votes.all().under((consultation, rider)).to_list()
}

// Nobody else's vote makes any difference to the caller's own, even to their order.
pub proof fn own_votes_ignore_others(
  box: BallotBox,
  other: BallotBox,
  caller: SignedIn<Text>,
  consultation: Str,
) {
  require every id: Text {
    box.stored_vote(consultation, caller.id, id) == other.stored_vote(consultation, caller.id, id)
  }

  claim identical(box.own_votes(caller, consultation), other.own_votes(caller, consultation))

  (rows, other_rows) =
    (box.rows_of(consultation, caller.id), other.rows_of(consultation, caller.id))
  same_members_sorted(rows, other_rows, (a, b) => a.0 < b.0)
}

// Returns a ballot for each rider who has voted on any of the statements in `ids`. A mark's
// `statement` is a position in `ids`.
pub fn BallotBox.anonymous_ballots(self, consultation: Str, ids: [Text]) -> List<Ballot> {
  proved require ids.all_distinct(id => id)
  claim any riders: List<Text> { @has_ballots(consultation, ids, riders, result) }

  by_rider = @marks_by_rider(consultation, ids)

  // The camps depend on the order of the marks, so don't leave that to the table's keys.
  ballots = by_rider.map((_, marks) => marks.sorted_by(mark => mark.statement))
  prove every rider: Text {
    by_rider.has(rider) or every id in ids { @stored_vote(consultation, rider, id) is none }
  } by {
    if not by_rider.has(rider) {
      prove every at, id in ids { @stored_vote(consultation, rider, id) is none } by {
        if @stored_vote(consultation, rider, id) is some(vote) {
          prove (by_rider.get(rider) else []).count_of(Mark { statement: at, vote }) == 1
        }
      }
    }
  }

  prove @has_ballots(consultation, ids, by_rider.keys(), ballots)
  ballots
}

fn BallotBox.marks_by_rider(self, consultation: Str, ids: [Text]) -> Map<Text, List<Mark>> {
  proved require ids.all_distinct(id => id)
  claim every _, marks in result { marks.size > 0 }
  claim every rider: Text {
    every mark: Mark {
      (result.get(rider) else []).count_of(mark) == Int(@has_mark(consultation, ids, rider, mark))
    }
  }

  positions = positions_of(ids)
  var by_rider = Map<Text, List<Mark>>()
  for row in @votes.all().under(consultation) {
    invariant every _, marks in by_rider { marks.size > 0 }
    invariant every rider: Text {
      every mark: Mark {
        (by_rider.get(rider) else []).count_of(mark) == Int(
          @has_mark(consultation, ids, rider, mark)
            and not _rest.rows_left().has((consultation, rider, ids[mark.statement]))
        )
      }
    }

    (_, rider, id) = row.key()
    statement = positions.get(id) else continue
    by_rider.get_or_insert(rider, []).push(Mark { statement, vote: row.value() })
  }

  by_rider
}

// A vote that was cast, changed or removed. It doesn't say which way the vote went.
pub data VoteChange { consultation: Text, rider: Text, statement: Text, is_removed: Bool }

// Returns whether `rule` holds for each vote that has changed.
pub fn BallotBox.all_changes(self, before: BallotBox, rule: fn(VoteChange) -> Bool) -> Bool {
  @votes.all_changes(before.votes, ((consultation, rider, statement), _, now) => {
    rule(VoteChange { consultation, rider, statement, is_removed: now is none })
  })
}

// The terms of the claims.

pub spec fn BallotBox.stored_vote(self, consultation: Str, rider: Str, id: Str) -> Vote? {
  @votes.row((consultation, rider, id))
}

spec fn BallotBox.has_mark(self, consultation: Str, ids: [Text], rider: Str, mark: Mark) -> Bool {
  mark.statement < ids.size and @stored_vote(consultation, rider, ids[mark.statement]) == mark.vote
}

// The ballot has the rider's stored votes on `ids`, in that order, and nothing else.
pub spec fn BallotBox.is_ballot_of(
  self,
  consultation: Str,
  ids: [Text],
  rider: Str,
  ballot: [Mark],
) -> Bool {
  (every mark: Mark {
    ballot.count_of(mark) == Int(@has_mark(consultation, ids, rider, mark))
  }) and every at in 1..ballot.size { ballot[at - 1].statement < ballot[at].statement }
}

// `riders` lists everyone who has voted on any of `ids`, once, and `ballots` has their ballots.
pub spec fn BallotBox.has_ballots(
  self,
  consultation: Str,
  ids: [Text],
  riders: [Text],
  ballots: [Ballot],
) -> Bool {
  riders.all_distinct(rider => rider)
    and ballots.size == riders.size
    and (every at, ballot in ballots {
      ballot.size > 0 and @is_ballot_of(consultation, ids, riders[at], ballot)
    })
    and every rider: Text {
      riders.has(rider) or every id in ids { @stored_vote(consultation, rider, id) is none }
    }
}

// A consultation's camps, as they were at one count of its votes.
import server/store
import ./camp { Ballot, Camp, Mark, positions_of, Scorer, times_cast, times_counted }
import ./clustering
import ./group { are_camps_of }
import ./tally { Tally, Vote }
import ./verdict { Opinion }

// `positions` says where each statement that was counted is in the camps' tallies.
pub type Census { positions: Map<Text, Size>, pub readonly camps: List<Camp> }
  claim every camp in @camps { camp.size >= 10 }

pub Census is store.Row

pub fn Census.new(ids: [Text], ballots: [Ballot]) -> Census {
  proved require ids.all_distinct(id => id)
  claim result.camps == clustering.find_camps(ballots, ids.size)
  claim result.counts(ids, ballots)

  Census { positions: positions_of(ids), camps: clustering.find_camps(ballots, ids.size) }
}

pub fn Census.empty() -> Census { Census { positions: Map(), camps: [] } }

// Returns each camp's opinion of a statement. One that wasn't counted has no votes.
pub fn Census.opinions(self, statement: Str) -> List<Opinion> {
  claim result == @opinions_of(statement)

  position = @positions.get(statement)
    else return @camps.map(camp => Opinion { camp_size: camp.size, tally: Tally {} })

  @camps.map(camp => camp.opinion(position))
}

// Returns the position of the camp that's closest to a rider's votes, which may be newer than the
// census. It's none if there are no camps, or none of the votes is on a statement that was counted.
pub fn Census.camp_for(self, votes: Map<Text, Vote>) -> Size? {
  ballot = votes.filter_map((id, vote) => Mark { statement: try @positions.get(id), vote })
  if ballot.is_empty() or @camps.is_empty() { return none }
  Scorer(@camps).closest(@camps, ballot)
}

// The terms of the claims.

// Each statement's opinions are the camps' votes at its own place on the ballots, and any other
// statement has none.
pub spec fn Census.counts(self, ids: [Text], ballots: [Ballot]) -> Bool {
  (every at, id in ids { @position_of(id) == at })
    and (every id: Text { ids.has(id) or @position_of(id) is none })
    and if ballots.size < 10 {
      @camps.is_empty()
    } else {
      are_camps_of(@camps, ballots)
        and every mark: Mark { times_counted(@camps, mark) == times_cast(ballots, mark) }
    }
}

pub spec fn Census.position_of(self, id: Str) -> Size? { @positions.get(id) }

pub spec fn Census.opinions_of(self, id: Str) -> [Opinion] {
  @camps.map(camp => Opinion { camp_size: camp.size, tally: tally_at(camp, @position_of(id)) })
}

spec fn tally_at(camp: Camp, position: Size?) -> Tally {
  if position is some(at) and at < camp.tallies.size { camp.tallies[at] } else { Tally {} }
}

// A consultation's camps, as they were at one count of its votes.
import server/store
import ./camp { Ballot, Camp, Mark, positions_of, Scorer }
import ./clustering
import ./tally { Tally, Vote }
import ./verdict { Opinion }

// `positions` says where each statement that was counted is in the camps' tallies.
pub type Census { positions: Map<Text, Size>, pub readonly camps: List<Camp> }
  claim every camp in @camps { camp.size >= 10 }

pub Census is store.Row

pub fn Census.new(ids: [Text], ballots: [Ballot]) -> Census {
  proved require ids.all_distinct(id => id)

  Census { positions: positions_of(ids), camps: clustering.find_camps(ballots, ids.size) }
}

pub fn Census.empty() -> Census { Census { positions: Map(), camps: [] } }

// Returns each camp's opinion of a statement. One that wasn't counted has no votes.
pub fn Census.opinions(self, statement: Str) -> List<Opinion> {
  position = @positions.get(statement)
    else return @camps.map(camp => Opinion { camp_size: camp.size, tally: Tally {} })

  @camps.map(camp => camp.opinion(position))
}

// Returns the position of the camp that's closest to a rider's votes, which may be newer than the
// census. It's none if there are no camps, or none of the votes is on a statement that was counted.
pub fn Census.camp_for(self, votes: Map<Text, Vote>) -> Size? {
  ballot = votes.filter_map((id, vote) => Mark { statement: try @positions.get(id), vote })
  if ballot.is_empty() or @camps.is_empty() { return none }
  Scorer(@camps).closest(@camps, ballot)
}

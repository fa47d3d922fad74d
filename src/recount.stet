// Keeps each consultation's census up to date. Finding the camps can take seconds, so a job does
// it. The job starts from the votes alone, and never from the last census, so that the camps don't
// depend on when the counts happened.
part proofs/anonymity, proofs/recount

import cores
import error
import tasks
import server/http
import server/jobs
import server/saved_state { Tx }
import ./camp { Ballot, Mark, tallied, times_cast }
import ./census { Census }
import ./clustering
import ./state { database, State }
import ./tally { Vote }

// `latest` goes up with each change to a consultation's votes or statements, and `counted` is what
// it was when the saved census was taken. `search` is the `clustering.version` that took it.
pub data Revision { latest: Int = 0, counted: Int = 0, search: Int = 0 }

fn revision_of(state: State, consultation: Str) -> Revision {
  state.revisions.get(consultation) else Revision { search: clustering.version }
}

pub fn is_up_to_date(state: State, consultation: Str) -> Bool {
  revision = revision_of(state, consultation)
  revision.counted == revision.latest and revision.search == clustering.version
}

// A job holds a consultation's id, which is also its owner.
data Recounts {}
Recounts is jobs.Queue { name = "recounts" }

// Marks the census as out of date, and queues a recount unless one is on its way.
pub fn request(edit state: State, edit tx: Tx, consultation: Str) {
  revision = revision_of(state, consultation)
  state.revisions.put(consultation, Revision { ..revision, latest: revision.latest + 1 })
  if Recounts {}.count_for(tx, consultation) == 0 {
    Recounts {}.add(edit tx, consultation, consultation)
  }
}

// Another release's search may have found other camps, and its results mustn't stay until the next
// vote. Those that are published stay for good.
pub fn request_for_outdated(edit state: State, edit tx: Tx) {
  for consultation in state.revisions.all().keys() {
    if state.publications.has(consultation) { continue }
    if revision_of(state, consultation).search != clustering.version {
      request(edit state, edit tx, consultation)
    }
  }
}

pub fn run_in_background(edit router: http.Router<Text>) {
  router.background(() => {
    // With a limit on its time, a consultation that outgrew it would never be counted again.
    options = jobs.Options {
      max_concurrent: 2,
      try_timeout: forever,
      limits: tasks.Limits { cpu: :total(forever) },
    }

    Recounts {}.run(database, :exact, count, save, options)
  })
}

data Count { revision: Int, census: Census }

fn count(job: jobs.Job<Text>) -> Count {
  // Wait, so that a burst of votes shares one recount. Time spent in the queue counts toward this,
  // and the upper limit is for a clock that has been set back.
  pause = max(0s, min(job.added_at + 1s - Clock.now(), 1s))
  if tasks.sleep(pause) is not :woke { fail canceled() }

  // These are two steps, because one that reads stored rows can't move to a helper thread.
  votes = {
    state = database.state()
    cores.compute(() => read_votes(state, job.value)) else fail canceled()
  }

  census = cores.compute(() => votes.census()) else fail canceled()
  Count { revision: votes.revision, census }
}

fn canceled() -> error.Error { error.stopped("the recount was canceled") }

type VotesToCount { revision: Int, ids: List<Text>, ballots: List<Ballot> }
  claim @ids.all_distinct(id => id)

fn VotesToCount.census(self) -> Census {
  claim result.counts(@ids, @ballots)

  Census(@ids, @ballots)
}

// Returns the votes on live statements.
fn read_votes(state: State, consultation: Str) -> VotesToCount {
  claim result.revision == revision_of(state, consultation).latest
  claim state.are_live_ids(consultation, result.ids)
  claim any riders: List<Text> {
    state.ballot_box.has_ballots(consultation, result.ids, riders, result.ballots)
  }

  ids = state.live_ids(consultation)
  ballots = state.ballot_box.anonymous_ballots(consultation, ids)
  VotesToCount { revision: revision_of(state, consultation).latest, ids, ballots }
}

fn save(edit state: State, edit tx: Tx, consultation: Text, taken: Count) {
  claim state.censuses.row(consultation) is some(saved) and identical(saved, taken.census)
  claim state.censuses.differs_only_at(old state.censuses, consultation)

  // A count that missed a change is never called up to date.
  claim is_up_to_date(state, consultation)
    == (taken.revision == revision_of(old state, consultation).latest)

  latest = revision_of(state, consultation).latest
  state.censuses.put(consultation, taken.census)
  state.revisions.put(consultation, Revision {
    latest,
    counted: taken.revision,
    search: clustering.version,
  })

  // A vote that came during the count found this job in the queue, and so didn't add one.
  if latest != taken.revision { Recounts {}.add(edit tx, consultation, consultation) }
}

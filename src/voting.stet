// The routes by which riders vote.
import error
import json { Json }
import server/http { Request, Response, SignedIn }
import server/verbs { Verbs }
import ./access
import ./census { Census }
import ./feed
import ./findings { Entry }
import ./paging { PageSize }
import ./state { database, State }
import ./tally { Vote }
import ./verdict

pub fn add_routes(edit router: http.Router<Text>) {
  router.write("PUT /consultations/:consultation/statements/:id/vote", cast)
  router.read("GET /consultations/:consultation/my-votes", list_own)
  router.read("GET /consultations/:consultation/next", list_next)
}

data NewVote is Json { vote: Vote }

fn cast(
  rider: SignedIn<Text>,
  request: Request,
  consultation: Str,
  id: Str,
  new: NewVote,
) -> Response {
  database.write(request, rider, (state, tx) => {
    access.require_rider(tx.role)
    statement = state.statement(consultation, id)
    state.stage(consultation, tx.now).require_open()
    if statement.author == tx.user_id {
      fail error.forbidden("you can't vote on your own statement", code: "own_statement")
    }

    if statement.is_taken_down {
      fail error.conflict("that statement was taken down", code: "taken_down")
    }

    if statement.duplicate_of is not none {
      fail error.conflict("that statement was screened out as a duplicate", code: "duplicate")
    }

    state.ballot_box.cast(tx, consultation, id, new.vote)
    http.empty(204)
  })
}

pub data OwnVotes is Json { votes: Map<Text, Vote> }

fn list_own(caller: SignedIn<Text>, request: Request, consultation: Str) -> OwnVotes {
  database.read(request, state => own_votes(state, caller, consultation))
}

pub fn own_votes(state: State, caller: SignedIn<Text>, consultation: Str) -> OwnVotes {
  _ = state.consultation(consultation)
  OwnVotes { votes: state.ballot_box.own_votes(caller, consultation) }
}

data WantedBatch is http.Query { limit: PageSize = 10 }
pub data Prompt { id: Text, text: Text, is_judged_by_camp: Bool }
pub data Batch is Json { statements: List<Prompt> }

fn list_next(
  rider: SignedIn<Text>,
  request: Request,
  consultation: Str,
  wanted: WantedBatch,
) -> Batch {
  access.require_rider(rider.role)
  now = Clock.now()
  database.read(request, state => next_batch(state, rider, consultation, wanted.limit, now))
}

pub fn next_batch(
  state: State,
  rider: SignedIn<Text>,
  consultation: Str,
  limit: PageSize,
  now: Moment,
) -> Batch {
  claim if succeeds and state.stage(consultation, now) is not :open { result.statements.is_empty() }
  claim if succeeds {
    every prompt in result.statements {
      may_be_offered(state, rider, consultation, prompt.id)
        and state.text_of(consultation, prompt.id) == prompt.text
    }
  }

  // While it's open, a statement is left out only if the batch is full, and never for one that's
  // less urgent.
  claim if succeeds and state.stage(consultation, now) is :open {
    every id: Text {
      if may_be_offered(state, rider, consultation, id)
          and not (any prompt in result.statements { prompt.id == id }) {
        result.statements.size == limit
          and (has_camp_judged(state, rider, consultation, id)
            or every prompt in result.statements { not prompt.is_judged_by_camp })
      }
    }
  }

  claim if succeeds {
    every prompt in result.statements {
      prompt.is_judged_by_camp == has_camp_judged(state, rider, consultation, prompt.id)
    }
  }

  // What the camp hasn't judged is first.
  claim if succeeds {
    every at in 1..result.statements.size {
      if result.statements[at - 1].is_judged_by_camp { result.statements[at].is_judged_by_camp }
    }
  }

  _ = state.consultation(consultation)
  if state.stage(consultation, now) is not :open { return Batch { statements: [] } }

  census = state.census(consultation)
  candidates = entries_to_offer(state, rider, consultation, census)
  camp = census.camp_for(state.ballot_box.own_votes(rider, consultation))
  ordered = if camp is some(at) {
    feed.for_camp(candidates, at)
  } else {
    feed.for_newcomer(candidates)
  }

  prove every id: Text {
    if may_be_offered(state, rider, consultation, id) {
      any entry in ordered { entry.id == id }
    }
  }

  prove every entry in ordered {
    has_camp_judged(state, rider, consultation, entry.id)
      == (camp is some(at) and verdict.enough_voted(entry.opinions[at]))
  }

  Batch {
    statements: ordered.first_items(limit).map(entry => Prompt {
      id: entry.id,
      text: entry.text,
      is_judged_by_camp: camp is some(at) and not feed.is_unjudged(entry, at),
    }),
  }
}

fn entries_to_offer(
  state: State,
  rider: SignedIn<Text>,
  consultation: Str,
  census: Census,
) -> List<Entry> {
  claim every entry in result {
    may_be_offered(state, rider, consultation, entry.id)
      and state.text_of(consultation, entry.id) == entry.text
      and entry.opinions == census.opinions_of(entry.id)
  }

  claim every id: Text {
    if may_be_offered(state, rider, consultation, id) {
      any entry in result { entry.id == id }
    }
  }

  votes = state.ballot_box.own_votes(rider, consultation)
  posted = state.statements.all_with_key(it => it.author, (consultation, rider.id)).keys()
  prove every id: Text {
    posted.has((consultation, id)) == (state.statements.row((consultation, id))?.author == rider.id)
  }

  entries = state.live_entries(consultation, census)
  entries.filter(entry => not votes.has(entry.id) and not posted.has((consultation, entry.id)))
}

// The terms of the claims.

spec fn may_be_offered(state: State, rider: SignedIn<Text>, consultation: Str, id: Str) -> Bool {
  state.has_live(consultation, id)
    and state.ballot_box.stored_vote(consultation, rider.id, id) is none
    and state.statements.row((consultation, id))?.author != rider.id
}

spec fn has_camp_judged(state: State, rider: SignedIn<Text>, consultation: Str, id: Str) -> Bool {
  census = state.census(consultation)
  census.camp_for(state.ballot_box.own_votes(rider, consultation)) is some(at)
    and census.opinions_of(id).get(at) is some(opinion)
    and verdict.enough_voted(opinion)
}

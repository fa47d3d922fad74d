// The routes by which riders vote.
import error
import json { Json }
import server/http { Request, Response, SignedIn }
import server/verbs { Verbs }
import ./access
import ./feed
import ./paging { PageSize }
import ./state { database, State }
import ./tally { Vote }

pub fn add_routes(edit router: http.Router<Text>) {
  router.write("PUT /consultations/:consultation/statements/:id/vote", cast)
  router.read("GET /consultations/:consultation/my-votes", list_own)
  router.read("GET /consultations/:consultation/next", list_next)
}

data NewVote is Json { vote: Vote }

fn cast(
  rider: SignedIn<Text>,
  request: Request,
  consultation: Str,
  id: Str,
  new: NewVote,
) -> Response {
  database.write(request, rider, (state, tx) => {
    access.require_rider(tx.role)
    statement = state.statement(consultation, id)
    if statement.author == tx.user_id {
      fail error.forbidden("you can't vote on your own statement", code: "own_statement")
    }

    if not statement.is_live() {
      fail error.conflict("that statement was screened out as a duplicate", code: "duplicate")
    }

    state.ballot_box.cast(tx, consultation, id, new.vote)
    http.empty(204)
  })
}

pub data OwnVotes is Json { votes: Map<Text, Vote> }

fn list_own(caller: SignedIn<Text>, request: Request, consultation: Str) -> OwnVotes {
  database.read(request, state => own_votes(state, caller, consultation))
}

pub fn own_votes(state: State, caller: SignedIn<Text>, consultation: Str) -> OwnVotes {
  _ = state.consultation(consultation)
  OwnVotes { votes: state.ballot_box.own_votes(caller, consultation) }
}

data WantedBatch is http.Query { limit: PageSize = 10 }
pub data Prompt { id: Text, text: Text, is_judged_by_camp: Bool }
pub data Batch is Json { statements: List<Prompt> }

fn list_next(
  rider: SignedIn<Text>,
  request: Request,
  consultation: Str,
  wanted: WantedBatch,
) -> Batch {
  access.require_rider(rider.role)
  database.read(request, state => next_batch(state, rider, consultation, wanted.limit))
}

pub fn next_batch(
  state: State,
  rider: SignedIn<Text>,
  consultation: Str,
  limit: PageSize,
) -> Batch {
  claim if succeeds {
    every prompt in result.statements {
      state.has_live(consultation, prompt.id)
        and state.text_of(consultation, prompt.id) == prompt.text
        and state.ballot_box.stored_vote(consultation, rider.id, prompt.id) is none
    }
  }

  // What the camp hasn't judged is first.
  claim if succeeds {
    every at in 1..result.statements.size {
      if result.statements[at - 1].is_judged_by_camp { result.statements[at].is_judged_by_camp }
    }
  }

  _ = state.consultation(consultation)
  census = state.census(consultation)
  votes = state.ballot_box.own_votes(rider, consultation)
  posted = state.statements.all_with_key(it => it.author, (consultation, rider.id)).keys()
  candidates = state.live_entries(consultation, census).filter(entry => {
    not votes.has(entry.id) and not posted.any(((_, id)) => id == entry.id)
  })

  camp = census.camp_for(votes)
  ordered = if camp is some(at) {
    feed.for_camp(candidates, at)
  } else {
    feed.for_newcomer(candidates)
  }

  Batch {
    statements: ordered.first_items(limit).map(entry => Prompt {
      id: entry.id,
      text: entry.text,
      is_judged_by_camp: camp is some(at) and not feed.is_unjudged(entry, at),
    }),
  }
}

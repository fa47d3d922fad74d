// The routes by which riders vote.
import error
import json { Json }
import server/http { Request, Response, SignedIn }
import server/verbs { Verbs }
import ./access
import ./state { database }
import ./tally { Vote }

pub fn add_routes(edit router: http.Router<Text>) {
  router.write("PUT /consultations/:consultation/statements/:id/vote", cast)
  router.read("GET /consultations/:consultation/my-votes", list_own)
}

data NewVote is Json { vote: Vote }

fn cast(
  rider: SignedIn<Text>,
  request: Request,
  consultation: Str,
  id: Str,
  new: NewVote,
) -> Response {
  database.write(request, rider, (state, tx) => {
    access.require_rider(tx.role)
    statement = state.statement(consultation, id)
    if statement.author == tx.user_id {
      fail error.forbidden("you can't vote on your own statement", code: "own_statement")
    }

    if not statement.is_live() {
      fail error.conflict("that statement was screened out as a duplicate", code: "duplicate")
    }

    state.ballot_box.cast(tx, consultation, id, new.vote)
    http.empty(204)
  })
}

data OwnVotes is Json { votes: Map<Text, Vote> }

fn list_own(caller: SignedIn<Text>, request: Request, consultation: Str) -> OwnVotes {
  database.read(request, state => {
    _ = state.consultation(consultation)
    OwnVotes { votes: state.ballot_box.own_votes(caller, consultation) }
  })
}

// Proves that a GET shows other riders' votes only through the last recount, which doesn't depend
// on who cast them (anonymity.stet). Nothing calls this code.
import error
import server/http { SignedIn }
import ../ballot_box { BallotBox }
import ../consultations
import ../paging { WantedPage }
import ../publishing
import ../results
import ../state { State }
import ../statements
import ../voting

// Every GET route that reads the stored data. Add a case for each new one.
pub type Get = consultations | statements | front_page | report | result | my_votes | next

type Outcome =
  | consultations(consultations.ConsultationPage)
  | statements(statements.StatementPage)
  | front_page(results.FrontPage)
  | report(results.Report)
  | result(publishing.PublicResult)
  | my_votes(voting.OwnVotes)
  | next(voting.Batch)
  | refused(error.Error)

fn outcome_of(
  state: State,
  viewer: SignedIn<Text>,
  get: Get,
  consultation: Str,
  wanted: WantedPage,
  now: Moment,
) -> Outcome {
  {
    match get {
      :consultations => Outcome.consultations(consultations.list_page(state, wanted, now))
      :statements => :statements(statements.list_page(state, consultation, wanted))
      :front_page => :front_page(results.front_page(state, consultation, now))
      :report => :report(results.report(state, consultation))
      :result => :result(publishing.public_result(state, consultation))
      :my_votes => :my_votes(voting.own_votes(state, viewer, consultation))
      :next => :next(voting.next_batch(state, viewer, consultation, wanted.limit, now))
    }
  } catch refusal {
    :refused(refusal)
  }
}

// Everyone else's stored votes can be replaced by any others, and the viewer gets the same reply or
// the same refusal.
pub fn others_votes_change_no_reply(
  edit state: State,
  other_votes: BallotBox,
  viewer: SignedIn<Text>,
  get: Get,
  consultation: Str,
  wanted: WantedPage,
  now: Moment,
) -> ProofOnly<Bool> fails nothing {
  proved require every id: Text {
    state.ballot_box.stored_vote(consultation, viewer.id, id)
      == other_votes.stored_vote(consultation, viewer.id, id)
  }

  claim result

  proof ballot_box.own_votes_ignore_others(state.ballot_box, other_votes, viewer, consultation)
  before = outcome_of(state, viewer, get, consultation, wanted, now)
  state.ballot_box = copy other_votes
  after = outcome_of(state, viewer, get, consultation, wanted, now)
  proof_only(identical(before, after))
}

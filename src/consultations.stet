// The routes for consultations. Each is about one change to a bus route.
import json { Json }
import server/http { Anyone, Created, Reply, Request, Response, Staff }
import server/verbs { Verbs }
import ./access
import ./paging { WantedPage }
import ./stage { closing_time, SentTime, Stage }
import ./state { Consultation, database, State, Title }
import ./wording { shows_something }

pub fn add_routes(edit router: http.Router<Text>) {
  router.read("GET /consultations", list)
  router.write("POST /consultations", create)
  router.write("PUT /consultations/:consultation/closing", set_closing)
  router.write("DELETE /consultations/:consultation/closing", remove_closing)
}

pub data ConsultationView is Json { id: Text, title: Text, stage: Stage, closes_at: Moment? }
pub data ConsultationPage is Json { consultations: List<ConsultationView>, next: Text? }

fn describe(id: Str, consultation: Consultation, stage: Stage) -> ConsultationView {
  ConsultationView { id, title: consultation.title, stage, closes_at: consultation.closes_at }
}

fn list(_: Anyone, request: Request, wanted: WantedPage) -> ConsultationPage {
  now = Clock.now()
  database.read(request, state => list_page(state, wanted, now))
}

pub fn list_page(state: State, wanted: WantedPage, now: Moment) -> ConsultationPage {
  newest_first = state.consultations.all().reversed()
  page = newest_first.page(wanted.from, wanted.limit, (id, row) => {
    describe(id, row, state.stage(id, now))
  })

  ConsultationPage { consultations: page.items, next: page.next }
}

type NewTitle = Title where shows_something(it), "must have 1 to 200 characters"
data NewConsultation is Json { title: NewTitle, closes_at: SentTime? }

fn create(planner: Staff<Text>, request: Request, new: NewConsultation) -> Response {
  database.write(request, planner, (state, tx) => {
    access.require_planner(tx.role)
    id = tx.new_id()
    closes_at = closing_time(new.closes_at?.moment, none, tx.now)
    consultation = Consultation { title: new.title, closes_at }
    state.consultations.insert(id, consultation)
    Created(describe(id, consultation, state.stage(id, tx.now))).respond()
  })
}

data Closing is Json { closes_at: SentTime }

fn set_closing(
  planner: Staff<Text>,
  request: Request,
  consultation: Str,
  closing: Closing,
) -> Response {
  change_closing(planner, request, consultation, closing.closes_at.moment)
}

fn remove_closing(planner: Staff<Text>, request: Request, consultation: Str) -> Response {
  change_closing(planner, request, consultation, none)
}

fn change_closing(planner: Staff<Text>, request: Request, id: Str, wanted: Moment?) -> Response {
  database.write(request, planner, (state, tx) => {
    access.require_planner(tx.role)
    consultation = state.consultation(id)
    state.stage(id, tx.now).require_unpublished()
    closes_at = closing_time(wanted, consultation.closes_at, tx.now)
    state.consultations.put(id, Consultation { ..consultation, closes_at })
    http.empty(204)
  })
}

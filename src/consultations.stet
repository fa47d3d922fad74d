// The routes for consultations. Each is about one change to a bus route.
import json { Json }
import server/http { Anyone, Created, Reply, Request, Response, Staff }
import server/verbs { Verbs }
import ./access
import ./paging { WantedPage }
import ./state { Consultation, database, State, Title }
import ./wording { shows_something }

pub fn add_routes(edit router: http.Router<Text>) {
  router.read("GET /consultations", list)
  router.write("POST /consultations", create)
}

pub data ConsultationView is Json { id: Text, title: Text }
pub data ConsultationPage is Json { consultations: List<ConsultationView>, next: Text? }

fn describe(id: Str, consultation: Consultation) -> ConsultationView {
  ConsultationView { id, title: consultation.title }
}

fn list(_: Anyone, request: Request, wanted: WantedPage) -> ConsultationPage {
  database.read(request, state => list_page(state, wanted))
}

pub fn list_page(state: State, wanted: WantedPage) -> ConsultationPage {
  newest_first = state.consultations.all().reversed()
  page = newest_first.page(wanted.from, wanted.limit, (id, row) => describe(id, row))
  ConsultationPage { consultations: page.items, next: page.next }
}

type NewTitle = Title where shows_something(it), "must have 1 to 200 characters"
data NewConsultation is Json { title: NewTitle }

fn create(planner: Staff<Text>, request: Request, new: NewConsultation) -> Response {
  database.write(request, planner, (state, tx) => {
    access.require_planner(tx.role)
    id = tx.new_id()
    consultation = Consultation { title: new.title }
    state.consultations.insert(id, consultation)
    Created(describe(id, consultation)).respond()
  })
}

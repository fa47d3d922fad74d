// The routes by which riders post statements, and planners screen them out or take them down.
import error
import json { Json }
import server/http { Anyone, Created, Reply, Request, Response, SignedIn, Staff }
import server/verbs { Verbs }
import ./access
import ./paging { WantedPage }
import ./state { database, State, Statement, StatementText }
import ./wording { shows_something }

pub fn add_routes(edit router: http.Router<Text>) {
  router.read("GET /consultations/:consultation/statements", list)
  router.write("POST /consultations/:consultation/statements", post)
  router.write("PUT /consultations/:consultation/statements/:id/duplicate", screen_out)
  router.write("DELETE /consultations/:consultation/statements/:id/duplicate", restore)
  router.write("PUT /consultations/:consultation/statements/:id/takedown", take_down)
  router.write("DELETE /consultations/:consultation/statements/:id/takedown", put_back)
}

// This leaves out the author, whose statements would show which camp they're in.
pub data StatementView is Json { id: Text, text: Text?, duplicate_of: Text?, taken_down: Bool? }
pub data StatementPage is Json { statements: List<StatementView>, next: Text? }

fn describe(id: Str, statement: Statement) -> StatementView {
  StatementView {
    id,
    text: if statement.is_taken_down { none } else { statement.text },
    duplicate_of: statement.duplicate_of,
    taken_down: if statement.is_taken_down { true } else { none },
  }
}

// Those that aren't live are listed too, so that riders can see where the planners have acted.
fn list(_: Anyone, request: Request, consultation: Str, wanted: WantedPage) -> StatementPage {
  database.read(request, state => list_page(state, consultation, wanted))
}

pub fn list_page(state: State, consultation: Str, wanted: WantedPage) -> StatementPage {
  claim fails == (state.consultations.row(consultation) is none)
  claim if succeeds {
    every view in result.statements {
      if state.has_taken_down(consultation, view.id) {
        view.text is none and view.taken_down == true
      } else {
        view.text == state.text_of(consultation, view.id) and view.taken_down is none
      }
    }
  }

  _ = state.consultation(consultation)
  rows = state.statements.all().under(consultation)
  page = rows.page(wanted.from, wanted.limit, ((_, id), statement) => describe(id, statement))
  StatementPage { statements: page.items, next: page.next }
}

type NewText = StatementText where shows_something(it), "must have 1 to 280 characters"
data NewStatement is Json { text: NewText }

fn post(rider: SignedIn<Text>, request: Request, consultation: Str, new: NewStatement) -> Response {
  response = database.write(request, rider, (state, tx) => {
    access.require_rider(tx.role)
    _ = state.consultation(consultation)
    state.stage(consultation, tx.now).require_open()
    id = tx.new_id()
    statement = Statement { author: tx.user_id, text: new.text }
    state.statements.insert((consultation, id), statement)
    Created(describe(id, statement)).respond()
  })

  if not response.is_repeat or response.status != 201 { return response }

  // A repeated idempotency key gets the stored reply, whose words may since have been taken down.
  id = json.decode<StatementView>(response.bytes() else panic("a 201 has a body")).id
  statement = database.read(request, state => state.statement(consultation, id))
  if statement.is_taken_down { Created(describe(id, statement)).respond() } else { response }
}

data Duplicate is Json { of: Text }

fn screen_out(
  planner: Staff<Text>,
  request: Request,
  consultation: Str,
  id: Str,
  duplicate: Duplicate,
) -> Response {
  database.write(request, planner, (state, tx) => {
    access.require_planner(tx.role)
    statement = state.statement(consultation, id)
    state.stage(consultation, tx.now).require_unpublished()
    original = error.check_field(
      "of",
      state.statements.get((consultation, duplicate.of)),
      "isn't a statement in this consultation",
    )

    // This rules out a circle of duplicates, so one wording of each idea always stays.
    if duplicate.of == id or not original.is_live() {
      fail error.conflict(
        "the original has to be another statement that isn't a duplicate or taken down",
        code: "bad_original",
      )
    }

    state.move_duplicates(consultation, id, duplicate.of)
    state.statements.put((consultation, id), Statement { ..statement, duplicate_of: duplicate.of })
    http.empty(204)
  })
}

fn restore(planner: Staff<Text>, request: Request, consultation: Str, id: Str) -> Response {
  database.write(request, planner, (state, tx) => {
    access.require_planner(tx.role)
    statement = state.statement(consultation, id)
    state.stage(consultation, tx.now).require_unpublished()
    state.statements.put((consultation, id), Statement { ..statement, duplicate_of: none })
    http.empty(204)
  })
}

fn take_down(planner: Staff<Text>, request: Request, consultation: Str, id: Str) -> Response {
  database.write(request, planner, (state, tx) => {
    access.require_planner(tx.role)
    statement = state.statement(consultation, id)
    state.stage(consultation, tx.now).require_unpublished()

    // A duplicate has to name a live original, and only a planner can say what becomes of these.
    if state.statements.count_by(it => it.original, (consultation, id)) > 0 {
      fail error.conflict(
        "first restore this statement's duplicates, or give them another original",
        code: "has_duplicates",
      )
    }

    state.statements.put((consultation, id), Statement { ..statement, is_taken_down: true })
    http.empty(204)
  })
}

fn put_back(planner: Staff<Text>, request: Request, consultation: Str, id: Str) -> Response {
  database.write(request, planner, (state, tx) => {
    access.require_planner(tx.role)
    statement = state.statement(consultation, id)
    state.stage(consultation, tx.now).require_unpublished()
    state.statements.put((consultation, id), Statement { ..statement, is_taken_down: false })
    http.empty(204)
  })
}

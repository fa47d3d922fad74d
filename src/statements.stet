// The routes by which riders post statements, and planners screen out duplicates.
import error
import json { Json }
import server/http { Anyone, Created, Reply, Request, Response, SignedIn, Staff }
import server/verbs { Verbs }
import ./access
import ./paging { WantedPage }
import ./state { database, State, Statement, StatementText }
import ./wording { shows_something }

pub fn add_routes(edit router: http.Router<Text>) {
  router.read("GET /consultations/:consultation/statements", list)
  router.write("POST /consultations/:consultation/statements", post)
  router.write("PUT /consultations/:consultation/statements/:id/duplicate", screen_out)
  router.write("DELETE /consultations/:consultation/statements/:id/duplicate", restore)
}

// This leaves out the author, whose statements would show which camp they're in.
pub data StatementView is Json { id: Text, text: Text, duplicate_of: Text? }
pub data StatementPage is Json { statements: List<StatementView>, next: Text? }

fn describe(id: Str, statement: Statement) -> StatementView {
  StatementView { id, text: statement.text, duplicate_of: statement.duplicate_of }
}

// Duplicates are listed too, so that riders can see what the planners have screened out.
fn list(_: Anyone, request: Request, consultation: Str, wanted: WantedPage) -> StatementPage {
  database.read(request, state => list_page(state, consultation, wanted))
}

pub fn list_page(state: State, consultation: Str, wanted: WantedPage) -> StatementPage {
  _ = state.consultation(consultation)
  rows = state.statements.all().under(consultation)
  page = rows.page(wanted.from, wanted.limit, ((_, id), statement) => describe(id, statement))
  StatementPage { statements: page.items, next: page.next }
}

type NewText = StatementText where shows_something(it), "must have 1 to 280 characters"
data NewStatement is Json { text: NewText }

fn post(rider: SignedIn<Text>, request: Request, consultation: Str, new: NewStatement) -> Response {
  database.write(request, rider, (state, tx) => {
    access.require_rider(tx.role)
    _ = state.consultation(consultation)
    state.stage(consultation, tx.now).require_open()
    id = tx.new_id()
    statement = Statement { author: tx.user_id, text: new.text }
    state.statements.insert((consultation, id), statement)
    Created(describe(id, statement)).respond()
  })
}

data Duplicate is Json { of: Text }

fn screen_out(
  planner: Staff<Text>,
  request: Request,
  consultation: Str,
  id: Str,
  duplicate: Duplicate,
) -> Response {
  database.write(request, planner, (state, tx) => {
    access.require_planner(tx.role)
    statement = state.statement(consultation, id)
    state.stage(consultation, tx.now).require_unpublished()
    original = error.check_field(
      "of",
      state.statements.get((consultation, duplicate.of)),
      "isn't a statement in this consultation",
    )

    // This rules out a circle of duplicates, so one wording of each idea always stays.
    if duplicate.of == id or not original.is_live() {
      fail error.conflict(
        "the original has to be another statement that isn't a duplicate",
        code: "bad_original",
      )
    }

    state.move_duplicates(consultation, id, duplicate.of)
    state.statements.put((consultation, id), Statement { ..statement, duplicate_of: duplicate.of })
    http.empty(204)
  })
}

fn restore(planner: Staff<Text>, request: Request, consultation: Str, id: Str) -> Response {
  database.write(request, planner, (state, tx) => {
    access.require_planner(tx.role)
    statement = state.statement(consultation, id)
    state.stage(consultation, tx.now).require_unpublished()
    state.statements.put((consultation, id), Statement { ..statement, duplicate_of: none })
    http.empty(204)
  })
}

// Starts the server on data that an earlier release could have saved, and today's rules would
// refuse.
import server/rules
import server/saved_state
import server/scenarios { anonymous }
import server/store
import ./main
import ./scenes { log_in, mark_duplicate, texts_at }
import ./state { Consultation, Statement, StatementIndexes }

with scenarios

// Some of State's tables, without its rules.
type OldState {
  pub consultations: store.Table<Text, Consultation> = store.Table(),
  pub statements: store.Table<(Text, Text), Statement, store.InMemory, StatementIndexes> =
    store.Table(),
}

OldState is store.Tables

OldState is saved_state.Stored {
  keeps_members = true
  keeps_jobs = true
  fn rules(_before: OldState, _after: OldState, edit _tx: saved_state.Tx) {}
}

const old_database = saved_state.Database<OldState>.new()

fn save_old_data() {
  with saved_state.Store = old_database.open() {
    old_database.change(rules.no_caller(), (state, _) => {
      state.consultations.insert("route", Consultation { title: "\u{200b}" })
      for (id, text) in [("blank", "\u{200b}"), ("c", "Shelters")] {
        state.statements.insert(("route", id), Statement { author: "ann", text })
      }
    })
  }
}

fn main_on_old_data() -> u8 {
  save_old_data() catch _ { panic("the old data wasn't saved") }
  main.main()
}

fn with_old_data(scene: fn()) {
  scenarios.run(
    main_on_old_data,
    settings: ["PLANNER_NAME=lead", "PLANNER_PASSWORD=lead password"],
    scene,
  )
}

const path = "/consultations/route"

test "an old blank statement is listed, and a planner can screen it out and restore it" {
  with_old_data(() => {
    expect anonymous().get(path).text_at("title") == "\u{200b}"
    expect texts_at(anonymous().get("{path}/statements"), "statements").has("\u{200b}")
    planner = log_in("lead")
    expect mark_duplicate(planner, path, "blank", "c").status() == 204
    expect planner.delete("{path}/statements/blank/duplicate").status() == 204
  })
}

// Starts the server on data that an earlier release could have saved, and today's rules would
// refuse.
import server/rules
import server/saved_state
import server/scenarios { anonymous }
import server/store
import ./ballot_box { BallotBox }
import ./main
import ./recount { Revision }
import ./scenes { log_in, mark_duplicate, texts_at, wait_for_recount }
import ./state { Consultation, Statement, StatementIndexes }

with scenarios

// Some of State's tables, without its rules.
type OldState {
  pub consultations: store.Table<Text, Consultation> = store.Table(),
  pub statements: store.Table<(Text, Text), Statement, store.InMemory, StatementIndexes> =
    store.Table(),
  pub ballot_box: BallotBox = BallotBox(),
  pub revisions: store.Table<Text, Revision> = store.Table(),
}

OldState is store.Tables

OldState is saved_state.Stored {
  keeps_members = true
  keeps_jobs = true
  fn rules(_before: OldState, _after: OldState, edit _tx: saved_state.Tx) {}
}

const old_database = saved_state.Database<OldState>.new()

fn save_old_data() {
  riders = List.filled_by(10, number => saved_state.fake_tx("rider{number}", Moment.epoch()))
  with saved_state.Store = old_database.open() {
    old_database.change(rules.no_caller(), (state, _) => {
      state.consultations.insert("route", Consultation { title: "\u{200b}" })
      for (id, text) in [("blank", "\u{200b}"), ("c", "Shelters")] {
        state.statements.insert(("route", id), Statement { author: "ann", text })
      }

      for (id, duplicate_of) in [("a", "b"), ("b", "c")] {
        state.statements.insert(("route", id), Statement {
          author: "ann",
          text: "Roofs",
          duplicate_of,
        })
      }

      // This one has nothing to mend, and the last release had counted all its votes.
      state.consultations.insert("quiet", Consultation { title: "Route 7" })
      state.statements.insert(("quiet", "c"), Statement { author: "ann", text: "Shelters" })
      for rider in riders { state.ballot_box.cast(rider, "quiet", "c", :agree) }
      state.revisions.put("quiet", Revision { latest: 7, counted: 7, search: 1 })
    })
  }
}

fn main_on_old_data() -> u8 {
  save_old_data() catch e { panic("the old data wasn't saved: {e}") }
  main.main()
}

fn with_old_data(scene: fn()) {
  scenarios.run(
    main_on_old_data,
    settings: ["PLANNER_NAME=lead", "PLANNER_PASSWORD=lead password"],
    scene,
  )
}

const path = "/consultations/route"

test "an old blank statement is listed, and a planner can screen it out and restore it" {
  with_old_data(() => {
    expect anonymous().get(path).text_at("title") == "\u{200b}"
    expect texts_at(anonymous().get("{path}/statements"), "statements").has("\u{200b}")
    planner = log_in("lead")
    expect mark_duplicate(planner, path, "blank", "c").status() == 204
    expect planner.delete("{path}/statements/blank/duplicate").status() == 204
  })
}

test "as it starts, the server points an old duplicate at the end of its chain" {
  with_old_data(() => {
    expect anonymous().get("{path}/statements").json_at("statements.0")
      == `{"id":"a","text":"Roofs","duplicate_of":"c"}`
  })
}

test "the last release's results are recounted, with no new vote" {
  with_old_data(() => {
    wait_for_recount("/consultations/quiet")
    expect texts_at(anonymous().get("/consultations/quiet"), "common_ground") == ["Shelters"]
  })
}

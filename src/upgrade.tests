// Starts the server on data that an earlier release could have saved, some of which today's rules
// would refuse. A search is known by its `clustering.version`.
import server/rules
import server/saved_state
import server/scenarios { anonymous, start, stored_rows }
import server/store
import ./ballot_box { BallotBox }
import ./census { Census }
import ./clustering
import ./main
import ./publishing { PublicResult }
import ./recount { Revision }
import ./results { CampView, EntryView, FrontPage }
import ./samples { Bloc, store_votes, the_hundred }
import ./scenes {
  camps_in, close, lead_planner, log_in, mark_duplicate, published_replies, sample_consultation,
  send_ballot, send_vote, sign_up, texts_at, voted_on, wait_for_recount,
}
import ./state { database, Statement, StatementIndexes }

with scenarios

data OldConsultation { title: Text }

data OldReport {
  is_up_to_date: Bool,
  camps: List<CampView>,
  common_ground: List<EntryView>,
  divisions: List<EntryView>,
  ranking: List<EntryView>,
  awaiting_votes: List<EntryView>,
}

data OldPublication { front_page: FrontPage, report: OldReport, result: PublicResult }

// Some of State's tables, without its rules.
type OldState {
  pub consultations: store.Table<Text, OldConsultation> = store.Table(),
  pub statements: store.Table<(Text, Text), Statement, store.InMemory, StatementIndexes> =
    store.Table(),
  pub ballot_box: BallotBox = BallotBox(),
  pub revisions: store.Table<Text, Revision> = store.Table(),
  pub publications: store.Table<Text, OldPublication> = store.Table(),
}

OldState is store.Tables

OldState is saved_state.Stored {
  keeps_members = true
  keeps_jobs = true
  fn rules(_before: OldState, _after: OldState, edit _tx: saved_state.Tx) {}
}

const old_database = saved_state.Database<OldState>.new()

fn old_publication(title: Text) -> OldPublication {
  (closes_at, published_at) = (Moment.epoch(), Moment.epoch())
  OldPublication {
    front_page: FrontPage {
      title,
      stage: :published,
      closes_at,
      is_up_to_date: true,
      common_ground: [],
    },
    report: OldReport {
      is_up_to_date: true,
      camps: [],
      common_ground: [],
      divisions: [],
      ranking: [],
      awaiting_votes: [],
    },
    result: PublicResult {
      title,
      closes_at,
      published_at,
      voters: none,
      statements: 0,
      unranked: 0,
      camps: [],
      common_ground: [],
      divisions: [],
    },
  }
}

// These are from before blanks and chains of duplicates were refused, and before takedowns.
fn save_assorted_data() {
  with saved_state.Store = old_database.open() {
    old_database.change(rules.no_caller(), (state, _) => {
      state.consultations.insert("route", OldConsultation { title: "\u{200b}" })
      for (id, text) in [("blank", "\u{200b}"), ("c", "Shelters")] {
        state.statements.insert(("route", id), Statement { author: "ann", text })
      }

      for (id, duplicate_of) in [("a", "b"), ("b", "c")] {
        state.statements.insert(("route", id), Statement {
          author: "ann",
          text: "Roofs",
          duplicate_of,
        })
      }

      // This one has nothing to mend, and search 1 had counted all its votes.
      state.consultations.insert("quiet", OldConsultation { title: "Route 7" })
      state.statements.insert(("quiet", "c"), Statement { author: "ann", text: "Shelters" })
      store_votes(edit state.ballot_box, "quiet", ["c"], [(10, "+")])
      state.revisions.put("quiet", Revision { latest: 7, counted: 7, search: 1 })

      state.consultations.insert("done", OldConsultation { title: "Route 3" })
      state.publications.insert("done", old_publication("Route 3"))
    })
  }
}

// Search 2 put the passers-by with the ten. One consultation was published like that.
fn save_misplaced_riders() {
  blocs: List<Bloc> = [(200, "+++++++++++.."), (10, "-++++++++++++"), (61, "+00........++")]
  var publication = old_publication("Route 12")
  publication.report.camps = [(200, 20), (71, 8)].map(((riders, quorum)) => CampView {
    riders,
    quorum,
    stands_for: [],
    stands_against: [],
  })

  publication.result.camps = publication.report.camps

  ids = List.filled_by(13, at => at.zero_pad(2))
  with saved_state.Store = old_database.open() {
    old_database.change(rules.no_caller(), (state, _) => {
      for route in ["done", "route"] {
        state.consultations.insert(route, OldConsultation { title: "Route 12" })
        for at, id in ids {
          state.statements.insert((route, id), Statement { author: "ann", text: "S{at + 1}" })
        }

        store_votes(edit state.ballot_box, route, ids, blocs)
        state.revisions.put(route, Revision { latest: 7, counted: 7, search: 2 })
      }

      state.publications.insert("done", publication)
    })
  }
}

// To a later release, every saved census is another search's. Emptying them stands for its drawing
// other verdicts from them, and shows which ones get a recount.
fn outdate_censuses() {
  with saved_state.Store = database.open() {
    database.change(rules.no_caller(), (state, _) => {
      for consultation in state.revisions.all().keys() {
        _ = state.revisions.update(consultation, row => row.search = clustering.version - 1)
        state.censuses.put(consultation, Census.empty())
      }
    })
  }
}

type OldData = assorted | misplaced_riders | outdated_censuses

// Saves the old data that OLD_DATA names, if any, and then starts today's server.
fn main_on_old_data() -> u8 {
  if OldData.from_name(Env.get("OLD_DATA") else "") is some(wanted) {
    save(wanted) catch e { panic("the old data wasn't saved: {e}") }
  }

  main.main()
}

fn save(wanted: OldData) {
  match wanted {
    :assorted => save_assorted_data()
    :misplaced_riders => save_misplaced_riders()
    :outdated_censuses => outdate_censuses()
  }
}

fn setting_for(wanted: OldData) -> Text { "OLD_DATA={wanted.name}" }

// With none, the server starts on an empty disk.
fn with_old_data(wanted: OldData?, scene: fn()) {
  settings = lead_planner + if wanted is some(named) { [setting_for(named)] } else { [] }
  scenarios.run(main_on_old_data, settings: settings, scene)
}

const path = "/consultations/route"

// Rows that today's server wouldn't save.

test "an old blank statement is listed, and a planner can screen it out and restore it" {
  with_old_data(:assorted, () => {
    expect anonymous().get(path).text_at("title") == "\u{200b}"
    expect texts_at(anonymous().get("{path}/statements"), "statements").has("\u{200b}")
    planner = log_in("lead")
    expect mark_duplicate(planner, path, "blank", "c").status() == 204
    expect planner.delete("{path}/statements/blank/duplicate").status() == 204
  })
}

test "an old consultation with a blank title can be closed" {
  with_old_data(:assorted, () => close(log_in("lead"), path))
}

test "as it starts, the server points an old duplicate at the end of its chain" {
  with_old_data(:assorted, () => {
    expect anonymous().get("{path}/statements").json_at("statements.0")
      == `{"id":"a","text":"Roofs","duplicate_of":"c"}`
  })
}

test "an old consultation is open, and its result counts the votes from both releases" {
  with_old_data(:assorted, () => {
    (quiet, planner) = ("/consultations/quiet", log_in("lead"))
    expect anonymous().get("/consultations").json_at("consultations.1")
      == `{"id":"quiet","title":"Route 7","stage":"open"}`
    expect send_vote(sign_up("bo"), quiet, "c", "disagree").status() == 204

    close(planner, quiet)
    wait_for_recount(quiet)
    expect planner.post("{quiet}/publish", "").status() == 204
    result = anonymous().get("{quiet}/result")
    expect result.int_at("voters") == 11
    expect result.json_at("common_ground.0.camps.0.tally") == `{"agree":10,"disagree":1,"pass":0}`
  })
}

test "a report that was published before there were takedowns stays as it was" {
  with_old_data(:assorted, () => {
    planner = log_in("lead")
    expect planner.get("/consultations/done/report").body
      == `{"is_up_to_date":true,"camps":[],`
        + `"common_ground":[],"divisions":[],"ranking":[],"awaiting_votes":[]}`
    expect planner.get("{path}/report").json_at("taken_down") == "[]"
  })
}

// Camps that another search found.

test "the results of search 1 are recounted, with no new vote" {
  with_old_data(:assorted, () => {
    wait_for_recount("/consultations/quiet")
    expect texts_at(anonymous().get("/consultations/quiet"), "common_ground") == ["Shelters"]
  })
}

test "riders whom search 2 misplaced are recounted, unless their result is published" {
  with_old_data(:misplaced_riders, () => {
    (planner, published) = (log_in("lead"), published_replies("/consultations/done"))
    wait_for_recount(path)
    expect camps_in(planner.get("{path}/report"))
      == ["261/27 for [S1] against []", "10/5 for [] against [S1]"]
    expect camps_in(planner.get("/consultations/done/report"))
      == ["200/20 for [] against []", "71/8 for [] against []"]
    expect published_replies("/consultations/done") == published
  })
}

test "a release whose search has changed recounts all but what's published" {
  with_old_data(none, () => {
    (sample, planner) = (voted_on(the_hundred), log_in("lead"))
    beside = sample_consultation(log_in("author"))
    for rider in sample.riders[..10] { send_ballot(rider, beside, "+") }
    close(planner, sample.path)
    wait_for_recount(beside.path)
    expect planner.post("{sample.path}/publish", "").status() == 204
    published = published_replies(sample.path)

    start([setting_for(:outdated_censuses)])
    expect anonymous().get(beside.path).json_at("is_up_to_date") == "false"
    expect published_replies(sample.path) == published

    wait_for_recount(beside.path)
    expect texts_at(anonymous().get(beside.path), "common_ground") == ["Run express"]
    expect stored_rows("censuses").count(row => row.value.contains("tallies")) == 1
    expect planner.post("{sample.path}/publish", "").status() == 204
    expect published_replies(sample.path) == published
  })
}

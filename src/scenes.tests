// Helpers for the tests that run the real server on a simulated network, disk and clock.
import json
import tasks
import server/scenarios { Reply, TestClient, anonymous, as_user, becomes_true }
import ./main
import ./samples { ballot_of, Bloc, patterns_of }

pub const lead_planner: List<Text> = ["PLANNER_NAME=lead", "PLANNER_PASSWORD=lead password"]

pub fn with_server(scene: fn()) { scenarios.run(main.main, settings: lead_planner, scene) }

fn enter(path: Str, name: Str) -> TestClient {
  as_user(name).with_login(anonymous().post(path, "name={name}&password={name}+password", :form))
}

pub fn sign_up(name: Str) -> TestClient { enter("/join", name) }

pub fn log_in(name: Str) -> TestClient { enter("/login", name) }

// Returns the new consultation's path.
pub fn open_consultation(planner: TestClient) -> Text {
  id = planner.post("/consultations", `{"title":"Route 12"}`).text_at("id")
  "/consultations/{id}"
}

pub fn set_closing(client: TestClient, path: Str, closes_at: Str) -> Reply {
  client.put("{path}/closing", json.object().put("closes_at", closes_at).finish())
}

pub fn close(planner: TestClient, path: Str) {
  expect set_closing(planner, path, "2020-01-01T00:00:00Z").status() == 204
}

// Returns the new statement's id.
pub fn post_statement(rider: TestClient, path: Str, text: Str) -> Text {
  rider.post("{path}/statements", json.object().put("text", text).finish()).text_at("id")
}

pub fn mark_duplicate(client: TestClient, path: Str, id: Str, original: Str) -> Reply {
  client.put("{path}/statements/{id}/duplicate", json.object().put("of", original).finish())
}

pub fn take_down(client: TestClient, path: Str, id: Str) -> Reply {
  client.put("{path}/statements/{id}/takedown", "")
}

pub fn put_back(client: TestClient, path: Str, id: Str) -> Reply {
  client.delete("{path}/statements/{id}/takedown")
}

pub fn send_vote(rider: TestClient, path: Str, id: Str, vote: Str) -> Reply {
  rider.put("{path}/statements/{id}/vote", json.object().put("vote", vote).finish())
}

pub fn wait_for_recount(path: Str) {
  expect becomes_true(1m, () => anonymous().get(path).json_at("is_up_to_date") == "true")
}

// Returns what publishing fixes: the result, the front page and the report.
pub fn published_replies(path: Str) -> List<Text> {
  replies = [
    anonymous().get("{path}/result"),
    anonymous().get(path),
    log_in("lead").get("{path}/report"),
  ]
  expect replies.all(reply => reply.status() == 200)
  replies.map(reply => reply.body)
}

// Returns a reply's status and error code, as in "409 closed".
pub fn refusal(reply: Reply) -> Text { "{reply.status()} {reply.text_at("error")}" }

// Returns the text of each statement in one of a reply's lists.
pub fn texts_at(reply: Reply, list: Str) -> List<Text> {
  List.filled_by(reply.int_at("{list}.size"), at => reply.text_at("{list}.{at}.text"))
}

// Returns each camp in a report as "riders/quorum for […] against […]".
pub fn camps_in(reply: Reply) -> List<Text> {
  List.filled_by(reply.int_at("camps.size"), at => {
    (riders, quorum) = (reply.int_at("camps.{at}.riders"), reply.int_at("camps.{at}.quorum"))
    stands_for = texts_at(reply, "camps.{at}.stands_for").join(", ")
    stands_against = texts_at(reply, "camps.{at}.stands_against").join(", ")
    "{riders}/{quorum} for [{stands_for}] against [{stands_against}]"
  })
}

pub data Sample { path: Text, ids: List<Text>, riders: List<TestClient> }

pub const sample_texts: List<Text> = [
  "Run express", "Keep my stop", "Shelters", "Lights", "Benches",
]

// Opens a consultation in which `author` has posted five statements.
pub fn sample_consultation(author: TestClient) -> Sample {
  path = open_consultation(log_in("lead"))
  Sample { path, ids: sample_texts.map(text => post_statement(author, path, text)), riders: [] }
}

// samples.tests says how a pattern is written.
pub fn send_ballot(rider: TestClient, sample: Sample, pattern: Str) {
  for mark in ballot_of(pattern) {
    expect send_vote(rider, sample.path, sample.ids[mark.statement], mark.vote.name).status() == 204
  }
}

// Opens a consultation whose statements are S1, S2 and so on, and has the blocs vote on them.
pub fn voted_on(blocs: [Bloc]) -> Sample {
  (path, author) = (open_consultation(log_in("lead")), sign_up("author"))
  ids = List.filled_by(blocs[0].1.size, at => post_statement(author, path, "S{at + 1}"))
  cast_ballots(Sample { path, ids, riders: [] }, patterns_of(blocs))
}

// Twelve riders want speed, and ten want their stop. None of the ten has seen "Benches".
pub fn divided_patterns() -> List<Text> {
  patterns_of([(12, "+-+++"), (6, "-+++."), (2, "-++.."), (1, "-+-.."), (1, "-+0..")])
}

// Returns a sample in which those votes have been cast and counted.
pub fn divided_consultation() -> Sample { divide(sample_consultation(sign_up("author"))) }

pub fn divide(take sample: Sample) -> Sample { cast_ballots(sample, divided_patterns()) }

fn cast_ballots(take sample: Sample, patterns: [Text]) -> Sample {
  for number, pattern in patterns {
    rider = sign_up("rider{number}")
    send_ballot(rider, sample, pattern)
    sample.riders.push(rider)
  }

  wait_for_recount(sample.path)
  sample
}

// Three new riders pass on a statement as a planner acts, with any faults. Each vote that's
// accepted has to be kept, and none that's refused. Returns the planner's reply, and the number of
// votes that were kept.
pub fn race_late_votes(path: Str, id: Str, planner_acts: fn() -> Reply) -> (Reply, Size) {
  late = [sign_up("ann"), sign_up("bo"), sign_up("cy")]
  replies = simulate(() => tasks.map_index(4, at => {
    if at < 3 { send_vote(late[at], path, id, "pass") } else { planner_acts() }
  }))

  is_kept = late.map(rider => rider.get("{path}/my-votes").contains(id))
  for at, was_kept in is_kept {
    if replies[at].end is :status(204) { expect was_kept }
    if replies[at].end is :status(409) { expect not was_kept }
  }

  (replies[3], is_kept.count(was_kept => was_kept))
}

// Tests of the whole server, which find each route by themselves.
import server/access_test { Customer }
import server/request_search
import server/scenarios { anonymous, becomes_true, Reply, set_disk_fault, start, TestClient }
import server/two_worlds { Worlds }
import ./scenes {
  camps_in, close, divide, divided_consultation, log_in, open_consultation, post_statement,
  sample_texts, mark_duplicate, Sample, sample_consultation, send_ballot, send_vote, sign_up,
  take_down, wait_for_recount, with_server,
}

with scenarios

fn set_up_rider(name: Str) -> Customer {
  (rider, author, planner) = (sign_up(name), sign_up("{name}-author"), log_in("lead"))
  sample = sample_consultation(author)
  send_ballot(rider, sample, "+-0")
  expect mark_duplicate(planner, sample.path, sample.ids[2], sample.ids[3]).status() == 204
  Customer { people: [rider, author], staff: [planner] }
}

test "no sequence of requests breaks a rule, panics or gets a 500" (seed: request_search.Seed) {
  request_search.run(with_server, seed, set_up_rider)
}

test "the server starts on a full disk, though it looks for old duplicates to mend" {
  with_server(() => {
    sample = sample_consultation(sign_up("ann"))
    expect mark_duplicate(log_in("lead"), sample.path, sample.ids[0], sample.ids[1]).status() == 204
    set_disk_fault(:full, optional: true)
    start([])
    expect anonymous().get("{sample.path}/statements").int_at("statements.size") == 5
  })
}

// A consultation that has a secret in it, and those who mustn't learn that.
type Secret { path: Text, outsiders: List<TestClient> }

// `two_worlds` tries the other writes by itself, but can't make up this one.
fn Secret.try_to_publish(self) {
  for outsider in @outsiders { _ = outsider.post("{@path}/publish", "") }
}

fn lone_vote(edit worlds: Worlds) -> Secret {
  (author, ann, planner) = (sign_up("author"), sign_up("ann"), log_in("lead"))
  sample = sample_consultation(author)
  outsiders: List<TestClient> = [author, planner, anonymous()]
  _ = worlds.secretly(
    owner: ann,
    outsiders,
    () => send_vote(ann, sample.path, sample.ids[0], "disagree"),
  )
  wait_for_recount(sample.path)
  Secret { path: sample.path, outsiders }
}

test "no route shows anyone else, even a planner, that a lone rider has voted" {
  two_worlds.run(with_server, worlds => lone_vote(edit worlds).try_to_publish())
}

// These two ballots are in different camps, and the first has its camp's only vote on "Benches".
fn vote_apart(sample: Sample, for_stops: TestClient, for_speed: TestClient) -> Reply {
  send_ballot(for_stops, sample, "-+0+")
  send_ballot(for_speed, sample, "+-+")
  send_vote(for_stops, sample.path, sample.ids[4], "disagree")
}

fn swapped_ballots(edit worlds: Worlds) -> Secret {
  (sample, planner) = (divided_consultation(), log_in("lead"))
  (ann, bo) = (sign_up("ann"), sign_up("bo"))
  outsiders: List<TestClient> = [planner, log_in("author"), sample.riders[21], anonymous()]
  _ = worlds.secretly_either(
    owner: ann,
    outsiders,
    () => vote_apart(sample, for_stops: ann, for_speed: bo),
    () => vote_apart(sample, for_stops: bo, for_speed: ann),
  )
  wait_for_recount(sample.path)
  expect camps_in(planner.get("{sample.path}/report")) == [
    "13/5 for [Run express] against [Keep my stop]",
    "11/5 for [Keep my stop] against [Run express]",
  ]

  Secret { path: sample.path, outsiders }
}

test "where there are camps, no route shows anyone else which rider cast which ballot" {
  set_time_limit(5m)
  two_worlds.run(with_server, worlds => swapped_ballots(edit worlds).try_to_publish())
}

// Posts the sample's statements and one more, and returns the list of them all.
fn post_all(author: TestClient, path: Str) -> Reply {
  for text in sample_texts + ["Roofs"] { _ = post_statement(author, path, text) }
  author.get("{path}/statements")
}

// The statements end up as common ground, as divisions, awaiting votes and as a duplicate.
fn swapped_authors(edit worlds: Worlds) -> Secret {
  (ann, bo, cy, planner) = (sign_up("ann"), sign_up("bo"), sign_up("cy"), log_in("lead"))
  path = open_consultation(planner)
  outsiders: List<TestClient> = [planner, cy, anonymous()]
  listed = worlds.secretly_either(
    owner: ann,
    outsiders,
    () => post_all(ann, path),
    () => post_all(bo, path),
  )

  ids = List.filled_by(6, at => listed.text_at("statements.{at}.id"))
  expect mark_duplicate(planner, path, ids[5], ids[2]).status() == 204
  sample = divide(Sample { path, ids, riders: [] })
  send_ballot(cy, sample, "-")
  wait_for_recount(path)
  expect planner.get("{path}/report").int_at("camps.size") == 2
  _ = ann.get("{path}/next")  // Only her feed shows her the secret, and closing empties it.
  Secret { path, outsiders }
}

test "no route shows anyone else who wrote a statement" {
  set_time_limit(5m)
  two_worlds.run(with_server, worlds => swapped_authors(edit worlds).try_to_publish())
}

// The words are common ground when they're taken down, and the census still has their votes.
fn words_taken_down(edit worlds: Worlds) -> Secret {
  (author, planner) = (sign_up("author"), log_in("lead"))
  path = open_consultation(planner)
  riders = List.filled_by(10, number => sign_up("rider{number}"))
  outsiders: List<TestClient> = [riders[0], sign_up("ann"), anonymous()]
  posted = worlds.secretly_either(
    owner: planner,
    outsiders,
    () => author.post("{path}/statements", `{"text":"The driver lives at 4 Elm Street"}`),
    () => author.post("{path}/statements", `{"text":"Abuse"}`),
  )

  ids = [posted.text_at("id"), post_statement(author, path, "Shelters")]
  for rider in riders { send_ballot(rider, Sample { path, ids, riders: [] }, "++") }

  // `wait_for_recount` would have a stranger read the words while they're still public.
  expect becomes_true(1m, () => planner.get(path).int_at("common_ground.size") == 2)
  expect take_down(planner, path, ids[0]).status() == 204
  Secret { path, outsiders }
}

test "no route shows a rider or a stranger the words of a statement that's taken down" {
  set_time_limit(5m)
  two_worlds.run(with_server, worlds => words_taken_down(edit worlds).try_to_publish())
}

// The tests above try these, each of which takes two more worlds for each outsider.
const writes: [Str] = [
  "POST /join",
  "POST /login",
  "POST /logout",
  "PUT /planners/:name",
  "DELETE /planners/:name",
  "POST /consultations",
  "POST /consultations/:consultation/statements",
  "PUT /consultations/:consultation/closing",
  "DELETE /consultations/:consultation/closing",
  "PUT /consultations/:consultation/statements/:id/duplicate",
  "DELETE /consultations/:consultation/statements/:id/duplicate",
  "PUT /consultations/:consultation/statements/:id/takedown",
  "DELETE /consultations/:consultation/statements/:id/takedown",
  "PUT /consultations/:consultation/statements/:id/vote",
]

test "a published result gives away none of those secrets" {
  set_time_limit(5m)
  which = each(0..4)
  two_worlds.run(with_server, except: writes, worlds => {
    secret = match which {
      0 => lone_vote(edit worlds)
      1 => swapped_ballots(edit worlds)
      2 => swapped_authors(edit worlds)
      else => words_taken_down(edit worlds)
    }

    close(log_in("lead"), secret.path)
    wait_for_recount(secret.path)
    secret.try_to_publish()
    expect log_in("lead").post("{secret.path}/publish", "").status() == 204
    expect anonymous().get("{secret.path}/result").status() == 200
  })
}

// Runs a consultation of the largest size through the built server, on real sockets and files.
import exec
import json { Json }
import settings
import tasks
import web

data Joined is Json { token: Text }
data Saved is Json { id: Text }
data Statement { id: Text, text: Text }
data Batch is Json { statements: List<Statement> }
data Camp { riders: Int, stands_for: List<Statement>, stands_against: List<Statement> }

data Report is Json {
  is_up_to_date: Bool,
  camps: List<Camp>,
  common_ground: List<Statement>,
  divisions: List<Statement>,
  ranking: List<Statement>,
  awaiting_votes: List<Statement>,
  taken_down: List<Statement>,
}

data PublicResult is Json {
  voters: Int,
  statements: Int,
  camps: List<Camp>,
  common_ground: List<Statement>,
  divisions: List<Statement>,
}

const rider_count = 100
const speed_camp_size = 70
const statements_each = 20
const votes_each = 60

// Starts the server, and waits until it says that it's ready.
fn start() -> exec.Child {
  program = settings.program("PROGRAM") else panic("PROGRAM isn't set")
  options = exec.Start {
    output: :pipe,
    error: :inherit,
    env: [
      exec.Variable { name: "PLANNER_NAME", value: "lead" },
      exec.Variable { name: "PLANNER_PASSWORD", value: "a long password" },
    ],
    overrides: exec.any_environment(),
  }

  :started(server) = exec.start(program, options) else panic("the server didn't start")
  if Exec.stream(server, :output)?.next() is none { panic("the server didn't start") }
  server
}

// Signs up or logs in, and returns a client for that member.
fn enter(path: Url, name: Str) -> web.Client {
  url = settings.url("URL") else panic("URL isn't set")
  var client = web.Client { site: web.site(url) }
  login = json.object().put("name", name).put("password", "a long password").finish()
  client.auth = web.bearer_from_secret(client.post_json<Joined>(path, login).token, url)
  client
}

fn post_statements(rider: web.Client, consultation: Str) {
  for number in 0..statements_each {
    topic = ["speed", "stops", "both"][number % 3]
    body = json.object().put("text", topic + "🚌".repeat(280 - topic.size)).finish()
    _ = rider.post_json<Saved>("/consultations/{consultation}/statements", body)
  }
}

// The rider votes on whatever they're offered, and agrees unless it's about `dislike`.
fn follow_feed(rider: web.Client, consultation: Str, dislike: Str) {
  batch = rider.get_json<Batch>("/consultations/{consultation}/next?limit={votes_each}")
  for statement in batch.statements {
    vote = if statement.text.starts_with(dislike) { "disagree" } else { "agree" }
    call = web.Request { method: "PUT", body: :json(json.object().put("vote", vote).finish()) }
    _ = rider.request("/consultations/{consultation}/statements/{statement.id}/vote", call)
  }
}

fn final_report(planner: web.Client, consultation: Str) -> Report {
  for _ in 0..120 {
    report = planner.get_json<Report>("/consultations/{consultation}/report")
    if report.is_up_to_date { return report }
    _ = tasks.sleep(500ms)
  }

  panic("the votes weren't counted")
}

// Takes the statements down with PUT, or puts them back with DELETE.
fn send_takedowns(
  planner: web.Client,
  consultation: Str,
  statements: [Statement],
  method: Literal,
) {
  tasks.each_index(statements.size, max_tasks: 20, at => {
    call = web.Request { method }
    _ = planner.request(
      "/consultations/{consultation}/statements/{statements[at].id}/takedown",
      call,
    )
  })
}

fn close_and_publish(planner: web.Client, consultation: Str) {
  closing = web.Request { method: "PUT", body: :json(`{"closes_at":"2020-01-01T00:00:00Z"}`) }
  _ = planner.request("/consultations/{consultation}/closing", closing)
  _ = planner.request("/consultations/{consultation}/publish", web.Request { method: "POST" })
}

fn main() {
  var server = start()
  planner = enter("/login", "lead")
  id = planner.post_json<Saved>("/consultations", `{"title":"Route 12"}`).id
  riders = tasks.map_index(rider_count, max_tasks: 4, number => enter("/join", "rider{number}"))
  tasks.each_index(rider_count, max_tasks: 20, number => post_statements(riders[number], id))
  tasks.each_index(rider_count, max_tasks: 20, number => {
    follow_feed(riders[number], id, if number < speed_camp_size { "stops" } else { "speed" })
  })

  report = final_report(planner, id)
  if report.camps.map(camp => camp.riders) != [speed_camp_size, rider_count - speed_camp_size] {
    panic("the camps are wrong")
  }

  if report.common_ground.is_empty()
      or not report.common_ground.all(each => each.text.starts_with("both")) {
    panic("the common ground is wrong")
  }

  if report.divisions.is_empty() or report.divisions.any(each => each.text.starts_with("both")) {
    panic("the divisions are wrong")
  }

  if report.camps[0].stands_for.count(each => each.text.starts_with("speed")) != 3
      or report.camps[0].stands_against.count(each => each.text.starts_with("stops")) != 3 {
    panic("the speed camp's stands are wrong")
  }

  _ = exec.stop(server, :kill, 0s)
  server = start()
  if final_report(planner, id) != report { panic("the report changed in a restart") }

  statements = (report.ranking + report.awaiting_votes).sorted_by(each => each.id[..])
  send_takedowns(planner, id, statements, "PUT")
  _ = exec.stop(server, :kill, 0s)
  server = start()
  emptied = final_report(planner, id)
  if emptied.taken_down != statements or not emptied.camps.is_empty() {
    panic("the statements weren't all taken down")
  }

  send_takedowns(planner, id, statements, "DELETE")
  if final_report(planner, id) != report { panic("the statements didn't come back as they were") }

  close_and_publish(planner, id)
  _ = exec.stop(server, :kill, 0s)
  server = start()
  expected = PublicResult {
    voters: rider_count,
    statements: rider_count * statements_each,
    camps: report.camps,
    common_ground: report.common_ground,
    divisions: report.divisions,
  }

  if planner.get_json<PublicResult>("/consultations/{id}/result") != expected {
    panic("the result isn't what was reported")
  }

  if exec.stop(server, :term, 10s) is not :exited(0) { panic("the server didn't stop cleanly") }
}

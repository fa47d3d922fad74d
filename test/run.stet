// Checks the built server, on real sockets and files.
import exec
import json { Json }
import settings
import web

data Joined is Json { token: Text }
data Saved is Json { id: Text }
data Consultations is Json { consultations: List<Saved> }

// Starts the server, and waits until it says that it's ready.
fn start() -> exec.Child {
  program = settings.program("PROGRAM") else panic("PROGRAM isn't set")
  options = exec.Start {
    output: :pipe,
    error: :inherit,
    env: [
      exec.Variable { name: "PLANNER_NAME", value: "lead" },
      exec.Variable { name: "PLANNER_PASSWORD", value: "a long password" },
    ],
    overrides: exec.any_environment(),
  }

  :started(server) = exec.start(program, options) else panic("the server didn't start")
  if Exec.stream(server, :output)?.next() is none { panic("the server didn't start") }
  server
}

// Signs up or logs in, and returns a client for that member.
fn enter(path: Url, name: Str) -> web.Client {
  url = settings.url("URL") else panic("URL isn't set")
  var client = web.Client { site: web.site(url) }
  login = json.object().put("name", name).put("password", "a long password").finish()
  client.auth = web.bearer_from_secret(client.post_json<Joined>(path, login).token, url)
  client
}

fn main() {
  var server = start()
  planner = enter("/login", "lead")
  consultation = planner.post_json<Saved>("/consultations", `{"title":"Route 12"}`)

  _ = exec.stop(server, :kill, 0s)
  server = start()
  if planner.get_json<Consultations>("/consultations").consultations != [consultation] {
    panic("the consultation is lost")
  }

  if exec.stop(server, :term, 10s) is not :exited(0) { panic("the server didn't stop cleanly") }
}

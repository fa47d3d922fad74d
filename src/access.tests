import json
import server/scenarios { anonymous }
import ./scenes { log_in, sample_consultation, sign_up, wait_for_recount, with_server }

test "each route admits just the callers that README.md names" with scenarios {
  with_server(() => {
    (sample, lead) = (sample_consultation(sign_up("author")), log_in("lead"))
    callers = [anonymous(), sign_up("ann"), sign_up("pat"), lead]
    expect lead.put("/planners/pat", "").status() == 204

    (path, statement) = (sample.path, "{sample.path}/statements/{sample.ids[0]}")
    original = json.object().put("of", sample.ids[1]).finish()

    // The statuses are for a stranger, a rider, a planner and the lead.
    routes: List<(Text, Text, Text, [Int; 4])> = [
      ("PUT", "/planners/author", "", [401, 403, 403, 204]),
      ("DELETE", "/planners/author", "", [401, 403, 403, 204]),
      ("GET", "/consultations", "", [200, 200, 200, 200]),
      ("POST", "/consultations", `{"title":"Route 7"}`, [401, 403, 201, 201]),
      ("GET", path, "", [200, 200, 200, 200]),
      ("GET", "{path}/statements", "", [200, 200, 200, 200]),
      ("POST", "{path}/statements", `{"text":"Roofs"}`, [401, 201, 403, 403]),
      ("PUT", "{statement}/duplicate", original, [401, 403, 204, 204]),
      ("DELETE", "{statement}/duplicate", "", [401, 403, 204, 204]),
      ("PUT", "{statement}/takedown", "", [401, 403, 204, 204]),
      ("DELETE", "{statement}/takedown", "", [401, 403, 204, 204]),
      ("GET", "{path}/next", "", [401, 200, 403, 403]),
      ("PUT", "{statement}/vote", `{"vote":"pass"}`, [401, 204, 403, 403]),
      ("GET", "{path}/my-votes", "", [401, 200, 200, 200]),
      ("GET", "{path}/report", "", [401, 403, 200, 200]),
      ("DELETE", "{path}/closing", "", [401, 403, 204, 204]),
      ("PUT", "{path}/closing", `{"closes_at":"2020-01-01T00:00:00Z"}`, [401, 403, 204, 204]),
    ]

    for (method, route, body, statuses) in routes {
      for at, caller in callers {
        expect caller.call(method, route, body).status() == statuses[at]
      }
    }

    wait_for_recount(path)
    for at, caller in callers {
      expect caller.post("{path}/publish", "").status() == [401, 403, 204, 204][at]
      expect caller.get("{path}/result").status() == [404, 404, 200, 200][at]
    }

    for caller in callers { expect caller.get("{path}/result").status() == 200 }
  })
}

import server/scenarios
import ./scenes { sign_up, with_server }

with scenarios

test "a planner's rights last from their appointment to their dismissal" {
  with_server(() => {
    (lead, pat) = (scenes.log_in("lead"), sign_up("pat"))
    expect lead.put("/planners/pat", "").status() == 204
    expect pat.post("/consultations", `{"title":"Route 7"}`).status() == 201
    expect lead.delete("/planners/pat").status() == 204
    expect pat.post("/consultations", `{"title":"Route 8"}`).status() == 403
  })
}

test "only the lead planner appoints planners, and nobody can dismiss the lead" {
  with_server(() => {
    (lead, pat, ann) = (scenes.log_in("lead"), sign_up("pat"), sign_up("ann"))
    expect lead.put("/planners/pat", "").status() == 204
    expect lead.put("/planners/nobody", "").status() == 404
    for client in [ann, pat] { expect client.put("/planners/ann", "").status() == 403 }
    for client in [ann, pat, lead] { expect client.delete("/planners/lead").status() == 403 }
  })
}

test "a session ends at logout" {
  with_server(() => {
    (path, ann) = (scenes.open_consultation(scenes.log_in("lead")), sign_up("ann"))
    expect ann.get("{path}/my-votes").status() == 200
    expect ann.post("/logout", "").status() == 204
    expect ann.get("{path}/my-votes").status() == 401
  })
}

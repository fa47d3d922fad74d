import server/scenarios { anonymous }
import ./scenes { log_in, open_consultation, sign_up, with_server }

with scenarios

test "a planner opens consultations, and anyone can page through them, newest first" {
  with_server(() => {
    planner = log_in("lead")
    _ = open_consultation(planner)
    expect planner.post("/consultations", `{"title":"Route 7"}`).status() == 201

    first = anonymous().get("/consultations?limit=1")
    expect first.text_at("consultations.0.title") == "Route 7"
    second = anonymous().get("/consultations?from={first.text_at("next")}")
    expect second.int_at("consultations.size") == 1
    expect second.text_at("consultations.0.title") == "Route 12"
  })
}

test "a consultation needs a planner and a title" {
  with_server(() => {
    expect anonymous().post("/consultations", `{"title":"Route 7"}`).status() == 401
    expect sign_up("ann").post("/consultations", `{"title":"Route 7"}`).status() == 403
    expect log_in("lead").post("/consultations", `{"title":" "}`).status() == 400
  })
}

test "a title has at most 200 characters, however many bytes they take" {
  with_server(() => {
    for (count, status) in [(200, 201), (201, 400)] {
      body = json.object().put("title", "é".repeat(count)).finish()
      expect log_in("lead").post("/consultations", body).status() == status
    }
  })
}

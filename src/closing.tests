// Closing a consultation and reopening it, through the whole server.
import server/scenarios { anonymous, wait }
import ./scenes { close, log_in, open_consultation, set_closing, with_server }

with scenarios

test "a closing time is given with any offset, comes back in UTC, and can be removed" {
  with_server(() => {
    planner = log_in("lead")
    opened =
      planner.post("/consultations", `{"title":"Route 12","closes_at":"2099-06-01T17:00:00+02:00"}`)
    path = "/consultations/{opened.text_at("id")}"
    for reply in [opened, anonymous().get(path)] {
      expect reply.text_at("stage") == "open"
      expect reply.text_at("closes_at") == "2099-06-01T15:00:00.000Z"
    }

    expect anonymous().get("/consultations").json_at("consultations.0") == opened.body

    for _ in 0..2 { expect planner.delete("{path}/closing").status() == 204 }
    page = anonymous().get(path)
    expect page.text_at("stage") == "open" and not page.contains("closes_at")
  })
}

test "a malformed closing time gets a 400 that names the field" {
  with_server(() => {
    planner = log_in("lead")
    path = open_consultation(planner)
    for value in [`"2099-06-01"`, `"2099-06-01T17:00:00"`, `"soon"`, `""`, "4083926400"] {
      for reply in [
        planner.put("{path}/closing", "\{\"closes_at\":{value}}"),
        planner.post("/consultations", "\{\"title\":\"Route 7\",\"closes_at\":{value}}"),
      ] {
        expect reply.status() == 400 and reply.text_at("message").contains("closes_at")
      }
    }

    for body in [`{}`, `{"closes_at":null}`] {
      reply = planner.put("{path}/closing", body)
      expect reply.status() == 400 and reply.text_at("message").contains("closes_at")
    }

    expect set_closing(planner, "/consultations/missing", "2099-06-01T15:00:00Z").status() == 404
    expect planner.delete("/consultations/missing/closing").status() == 404
  })
}

test "closing can't be backdated, and closing again leaves the time as it is" {
  with_server(() => {
    planner = log_in("lead")
    path = open_consultation(planner)
    wait(1h)
    close(planner, path)
    page = anonymous().get(path)
    expect page.text_at("stage") == "closed" and page.is_time_near("closes_at", 0s)
    expect anonymous().get("/consultations").text_at("consultations.0.stage") == "closed"

    wait(1h)
    close(planner, path)
    expect anonymous().get(path).body == page.body
  })
}

test "one that's opened with a time in the past is closed from the start" {
  with_server(() => {
    opened = log_in("lead")
      .post("/consultations", `{"title":"Route 12","closes_at":"2020-01-01T00:00:00Z"}`)
    expect opened.text_at("stage") == "closed" and opened.is_time_near("closes_at", 0s)
  })
}

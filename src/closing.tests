// Closing a consultation and reopening it, through the whole server.
import tasks
import time
import server/scenarios { anonymous, kill, start, wait }
import ./samples { the_hundred }
import ./scenes {
  close, divided_consultation, log_in, mark_duplicate, open_consultation, post_statement, refusal,
  sample_consultation, send_vote, set_closing, sign_up, texts_at, voted_on, wait_for_recount,
  with_server,
}

with scenarios

test "a closing time is given with any offset, comes back in UTC, and can be removed" {
  with_server(() => {
    planner = log_in("lead")
    opened =
      planner.post("/consultations", `{"title":"Route 12","closes_at":"2099-06-01T17:00:00+02:00"}`)
    path = "/consultations/{opened.text_at("id")}"
    for reply in [opened, anonymous().get(path)] {
      expect reply.text_at("stage") == "open"
      expect reply.text_at("closes_at") == "2099-06-01T15:00:00.000Z"
    }

    expect anonymous().get("/consultations").json_at("consultations.0") == opened.body

    for _ in 0..2 { expect planner.delete("{path}/closing").status() == 204 }
    page = anonymous().get(path)
    expect page.text_at("stage") == "open" and not page.contains("closes_at")
  })
}

test "a malformed closing time gets a 400 that names the field" {
  with_server(() => {
    planner = log_in("lead")
    path = open_consultation(planner)
    for value in [`"2099-06-01"`, `"2099-06-01T17:00:00"`, `"soon"`, `""`, "4083926400"] {
      for reply in [
        planner.put("{path}/closing", "\{\"closes_at\":{value}}"),
        planner.post("/consultations", "\{\"title\":\"Route 7\",\"closes_at\":{value}}"),
      ] {
        expect reply.status() == 400 and reply.text_at("message").contains("closes_at")
      }
    }

    for body in [`{}`, `{"closes_at":null}`] {
      reply = planner.put("{path}/closing", body)
      expect reply.status() == 400 and reply.text_at("message").contains("closes_at")
    }

    expect set_closing(planner, "/consultations/missing", "2099-06-01T15:00:00Z").status() == 404
    expect planner.delete("/consultations/missing/closing").status() == 404
  })
}

test "closing can't be backdated, and closing again leaves the time as it is" {
  with_server(() => {
    planner = log_in("lead")
    path = open_consultation(planner)
    wait(1h)
    close(planner, path)
    page = anonymous().get(path)
    expect page.text_at("stage") == "closed" and page.is_time_near("closes_at", 0s)
    expect anonymous().get("/consultations").text_at("consultations.0.stage") == "closed"

    wait(1h)
    close(planner, path)
    expect anonymous().get(path).body == page.body
  })
}

test "one that's opened with a time in the past is closed from the start" {
  with_server(() => {
    opened = log_in("lead")
      .post("/consultations", `{"title":"Route 12","closes_at":"2020-01-01T00:00:00Z"}`)
    expect opened.text_at("stage") == "closed" and opened.is_time_near("closes_at", 0s)
  })
}

test "a closed consultation takes no posts or votes, and reopens with all its votes" {
  with_server(() => {
    (sample, planner, ann) = (voted_on(the_hundred), log_in("lead"), sign_up("ann"))
    (path, first, author) = (sample.path, sample.ids[0], log_in("author"))
    report = planner.get("{path}/report").body
    close(planner, path)

    expect refusal(ann.post("{path}/statements", `{"text":"Roofs"}`)) == "409 closed"
    for rider in [ann, sample.riders[0], author] {
      for vote in ["agree", "disagree"] {
        expect refusal(send_vote(rider, path, first, vote)) == "409 closed"
      }
    }

    expect refusal(send_vote(planner, path, first, "agree")) == "403 not_a_rider"
    expect send_vote(ann, path, "missing", "agree").status() == 404
    expect send_vote(ann, path, first, "maybe").status() == 400
    expect ann.get("{path}/next").body == `{"statements":[]}`
    for rider in sample.riders {
      votes = rider.get("{path}/my-votes")
      expect sample.ids.all(id => votes.contains(id))
    }

    other = sample_consultation(author)
    expect send_vote(ann, other.path, other.ids[0], "agree").status() == 204

    expect set_closing(planner, path, "2099-06-01T15:00:00Z").status() == 204
    expect anonymous().get(path).text_at("stage") == "open"
    expect planner.get("{path}/report").body == report
    expect ann.get("{path}/next").int_at("statements.size") == 10
    expect send_vote(ann, path, first, "agree").status() == 204
  })
}

test "being closed comes before a duplicate or a full quota, until the time is removed" {
  with_server(() => {
    (planner, ann, bo) = (log_in("lead"), sign_up("ann"), sign_up("bo"))
    path = open_consultation(planner)
    ids = List.filled_by(20, at => post_statement(ann, path, "Idea {at}"))
    expect mark_duplicate(planner, path, ids[0], ids[1]).status() == 204
    close(planner, path)
    expect refusal(ann.post("{path}/statements", `{"text":"Roofs"}`)) == "409 closed"
    expect refusal(send_vote(bo, path, ids[0], "agree")) == "409 closed"

    expect planner.delete("{path}/closing").status() == 204
    expect refusal(send_vote(bo, path, ids[0], "agree")) == "409 duplicate"
    expect send_vote(bo, path, ids[1], "agree").status() == 204
  })
}

test "planners can screen out and restore once it's closed, and the results follow" {
  with_server(() => {
    (sample, planner) = (divided_consultation(), log_in("lead"))
    close(planner, sample.path)
    expect mark_duplicate(planner, sample.path, sample.ids[3], sample.ids[2]).status() == 204
    wait_for_recount(sample.path)
    expect texts_at(anonymous().get(sample.path), "common_ground") == ["Shelters"]

    expect planner.delete("{sample.path}/statements/{sample.ids[3]}/duplicate").status() == 204
    wait_for_recount(sample.path)
    expect texts_at(anonymous().get(sample.path), "common_ground") == ["Lights", "Shelters"]
  })
}

test "a vote just before the closing time is accepted, and one at that instant isn't" {
  early = each(1ms, 0s)
  with_server(() => {
    (sample, ann) = (sample_consultation(sign_up("author")), sign_up("ann"))
    closes_at = (Clock.now() + 1m).round_down(1s)
    expect set_closing(log_in("lead"), sample.path, time.format(closes_at)).status() == 204

    _ = tasks.sleep(closes_at - early - Clock.now())  // `wait` can end a little early.
    expect Clock.now().round_down(1ms) == closes_at - early
    reply = send_vote(ann, sample.path, sample.ids[0], "agree")
    if early > 0s { expect reply.status() == 204 } else { expect refusal(reply) == "409 closed" }
  })
}

test "it closes on time though the server is down" {
  with_server(() => {
    (sample, ann) = (sample_consultation(sign_up("author")), sign_up("ann"))
    closes_at = time.format(Clock.now() + 1m)
    expect set_closing(log_in("lead"), sample.path, closes_at).status() == 204
    kill()
    wait(2m)
    start([])
    expect refusal(send_vote(ann, sample.path, sample.ids[0], "agree")) == "409 closed"
    expect anonymous().get(sample.path).text_at("closes_at") == closes_at
  })
}

import server/scenarios { anonymous, move_clock, power_loss, Reply, start, wait }
import ./samples { the_hundred }
import ./scenes {
  camps_in, close, log_in, mark_duplicate, open_consultation, published_replies, race_late_votes,
  refusal, Sample, send_vote, set_closing, sign_up, texts_at, voted_on, wait_for_recount,
  with_server,
}

with scenarios

// Closes and publishes the sample, and returns its result as a stranger reads it.
fn published_result(sample: Sample) -> Reply {
  planner = log_in("lead")
  close(planner, sample.path)
  expect planner.post("{sample.path}/publish", "").status() == 204
  anonymous().get("{sample.path}/result")
}

// Returns a result's voters, statements and unranked.
fn totals_in(result: Reply) -> [Int; 3] {
  [result.int_at("voters"), result.int_at("statements"), result.int_at("unranked")]
}

test "an open consultation can't be published, and nobody gets a result until it is" {
  with_server(() => {
    planner = log_in("lead")
    path = open_consultation(planner)
    expect refusal(planner.post("{path}/publish", "")) == "409 not_closed"
    expect set_closing(planner, path, "2099-06-01T17:00:00+02:00").status() == 204
    expect refusal(planner.post("{path}/publish", "")) == "409 not_closed"
    expect refusal(planner.get("{path}/result")) == "404 not_published"

    close(planner, path)
    for caller in [planner, anonymous()] {
      expect refusal(caller.get("{path}/result")) == "404 not_published"
    }

    expect planner.post("/consultations/missing/publish", "").status() == 404
    expect refusal(planner.get("/consultations/missing/result")) == "404 not_found"
  })
}

test "anyone can read a published result" {
  with_server(() => {
    sample = voted_on(the_hundred)
    close(log_in("lead"), sample.path)
    wait(1h)
    result = published_result(sample)
    expect result.text_at("title") == "Route 12"
    expect result.is_time_near("closes_at", -1h) and result.is_time_near("published_at", 0s)
    expect totals_in(result) == [100, 10, 0]
    expect texts_at(result, "common_ground") == ["S7", "S8", "S9", "S10"]
    expect texts_at(result, "divisions") == ["S1", "S2", "S3", "S4", "S5", "S6"]
    expect camps_in(result) == [
      "60/6 for [S1, S2, S3] against [S4, S5, S6]",
      "40/5 for [S4, S5, S6] against [S1, S2, S3]",
    ]

    expect anonymous().get(sample.path).text_at("stage") == "published"
    expect anonymous().get("/consultations").text_at("consultations.0.stage") == "published"
  })
}

test "publishing waits for the recount" {
  with_server(() => {
    (sample, planner) = (voted_on(the_hundred), log_in("lead"))
    (path, ids) = (sample.path, sample.ids)
    close(planner, path)
    for at in [0, 6] {
      expect mark_duplicate(planner, path, ids[at], ids[at + 1]).status() == 204
    }

    expect refusal(planner.post("{path}/publish", "")) == "409 counting"
    expect anonymous().get(path).text_at("stage") == "closed"

    wait_for_recount(path)
    result = published_result(sample)
    expect result.int_at("statements") == 8
    expect texts_at(result, "common_ground") == ["S8", "S9", "S10"]
    expect texts_at(result, "camps.0.stands_for") == ["S2", "S3"]
  })
}

test "the result has the camps, the common ground and the divisions that the report had" {
  with_server(() => {
    sample =
      voted_on([(45, "++--+++-++"), (5, "++--0++-++"), (30, "+-+----++."), (20, "---+--.0+.")])
    report = log_in("lead").get("{sample.path}/report")
    expect camps_in(report) == [
      "50/5 for [S2, S6, S7] against [S3, S4, S8]",
      "30/5 for [S3, S8, S1] against [S7, S2, S4]",
      "20/5 for [S4] against [S1, S2, S3]",
    ]

    result = published_result(sample)
    for list in ["camps", "common_ground", "divisions"] {
      expect result.json_at(list) == report.json_at(list)
    }

    expect totals_in(result) == [100, 10, 2]
    expect texts_at(result, "common_ground") == ["S9"]
  })
}

test "a lone camp stands for nothing" {
  with_server(() => {
    result = published_result(voted_on([(12, "++")]))
    expect totals_in(result) == [12, 2, 0]
    expect camps_in(result) == ["12/5 for [] against []"]
    expect texts_at(result, "common_ground") == ["S1", "S2"]
  })
}

test "a result with no camps doesn't say how many voted" {
  with_server(() => {
    result = published_result(voted_on([(9, "++")]))
    expect not result.contains("voters")
    expect result.int_at("statements") == 2 and result.int_at("unranked") == 2
    for list in ["camps", "common_ground", "divisions"] { expect result.json_at(list) == "[]" }
  })
}

test "one that's closed from the start can be published at once" {
  with_server(() => {
    planner = log_in("lead")
    body = `{"title":"Route 12","closes_at":"2020-01-01T00:00:00Z"}`
    path = "/consultations/{planner.post("/consultations", body).text_at("id")}"
    expect planner.post("{path}/publish", "").status() == 204
    expect anonymous().get("{path}/result").int_at("statements") == 0
  })
}

test "publishing is final, even after a restart or with the clock set back" {
  with_server(() => {
    (sample, planner, ann) = (voted_on(the_hundred), log_in("lead"), sign_up("ann"))
    (path, first) = (sample.path, sample.ids[0])
    _ = published_result(sample)
    published = published_replies(path)

    for shift in [1h, -2h] {
      move_clock(shift)
      for reply in [
        mark_duplicate(planner, path, first, sample.ids[1]),
        planner.delete("{path}/statements/{first}/duplicate"),
        set_closing(planner, path, "2099-06-01T15:00:00Z"),
        set_closing(planner, path, "2020-01-01T00:00:00Z"),
        planner.delete("{path}/closing"),
      ] {
        expect refusal(reply) == "409 published"
      }

      expect refusal(send_vote(ann, path, first, "agree")) == "409 closed"
      expect refusal(ann.post("{path}/statements", `{"text":"Roofs"}`)) == "409 closed"
      expect ann.get("{path}/next").body == `{"statements":[]}`
      expect planner.post("{path}/publish", "").status() == 204
      expect published_replies(path) == published

      power_loss()
      start([])
      expect published_replies(path) == published
    }
  })
}

test "only sign-in, role, malformed input and an unknown id come before being published" {
  with_server(() => {
    (sample, planner) = (voted_on([(1, "++")]), log_in("lead"))
    (path, first, rider) = (sample.path, sample.ids[0], sample.riders[0])
    _ = published_result(sample)

    expect mark_duplicate(anonymous(), path, first, sample.ids[1]).status() == 401
    expect mark_duplicate(rider, path, first, sample.ids[1]).status() == 403
    expect rider.delete("{path}/closing").status() == 403
    expect planner.put("{path}/statements/{first}/duplicate", `{}`).status() == 400
    expect set_closing(planner, path, "soon").status() == 400
    expect mark_duplicate(planner, path, "missing", first).status() == 404
    expect planner.delete("{path}/statements/missing/duplicate").status() == 404

    expect refusal(mark_duplicate(planner, path, first, "missing")) == "409 published"
    expect refusal(mark_duplicate(planner, path, first, first)) == "409 published"
  })
}

test "whatever fails as votes race closing and publishing, the result has each kept vote" {
  with_server(() => {
    (sample, planner) = (voted_on([(10, "+")]), log_in("lead"))
    (path, id) = (sample.path, sample.ids[0])
    (published, kept) = race_late_votes(path, id, () => {
      _ = set_closing(planner, path, "2020-01-01T00:00:00Z")
      planner.post("{path}/publish", "")
    })

    if anonymous().get(path).text_at("stage") != "published" {
      expect published.end is not :status(204)
      close(planner, path)
      wait_for_recount(path)
      expect planner.post("{path}/publish", "").status() == 204
    }

    result = anonymous().get("{path}/result")
    expect result.int_at("voters") == 10 + kept
    expect result.int_at("common_ground.0.camps.0.tally.pass") == kept
  })
}

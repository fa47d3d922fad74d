import json
import tasks
import server/scenarios { anonymous, power_loss, Reply, start }
import ./samples { the_hundred }
import ./scenes {
  camps_in, close, log_in, mark_duplicate, open_consultation, post_statement, published_replies,
  put_back, race_late_votes, refusal, Sample, send_vote, sign_up, take_down, texts_at, voted_on,
  wait_for_recount, with_server,
}

with scenarios

// Returns the public list's entries, with #1 in place of S1's id, and so on.
fn listed(sample: Sample) -> List<Text> {
  entries_in(anonymous().get("{sample.path}/statements"), sample)
}

fn entries_in(reply: Reply, sample: Sample) -> List<Text> {
  List.filled_by(reply.int_at("statements.size"), position => {
    var entry = reply.json_at("statements.{position}")
    for at, id in sample.ids { entry = entry.replace(id, "#{at + 1}") }
    entry
  })
}

fn shared_replies(path: Str) -> List<Text> {
  [
    anonymous().get("{path}/statements"),
    anonymous().get(path),
    log_in("lead").get("{path}/report"),
  ].map(reply => reply.body)
}

test "a statement that's taken down leaves at once, and the recount leaves out its votes" {
  with_server(() => {
    (sample, planner, ann) = (voted_on(the_hundred), log_in("lead"), sign_up("ann"))
    path = sample.path
    for at in [6, 6, 0, 0] {
      expect take_down(planner, path, sample.ids[at]).status() == 204
    }

    expect anonymous().get(path).json_at("is_up_to_date") == "false"

    for when in ["at once", "recounted", "restarted"] {
      if when == "recounted" { wait_for_recount(path) }
      if when == "restarted" {
        power_loss()
        start([])
      }

      expect texts_at(anonymous().get(path), "common_ground") == ["S8", "S9", "S10"]
      expect texts_at(ann.get("{path}/next"), "statements")
        == ["S2", "S3", "S4", "S5", "S6", "S8", "S9", "S10"]
      expect listed(sample) == [
        `{"id":"#1","taken_down":true}`,
        `{"id":"#2","text":"S2"}`,
        `{"id":"#3","text":"S3"}`,
        `{"id":"#4","text":"S4"}`,
        `{"id":"#5","text":"S5"}`,
        `{"id":"#6","text":"S6"}`,
        `{"id":"#7","taken_down":true}`,
        `{"id":"#8","text":"S8"}`,
        `{"id":"#9","text":"S9"}`,
        `{"id":"#10","text":"S10"}`,
      ]

      report = planner.get("{path}/report")
      expect camps_in(report)
        == ["60/6 for [S2, S3] against [S4, S5, S6]", "40/5 for [S4, S5, S6] against [S2, S3]"]
      expect texts_at(report, "divisions") == ["S2", "S3", "S4", "S5", "S6"]
      expect report.int_at("ranking.size") == 8 and report.json_at("awaiting_votes") == "[]"
      expect texts_at(report, "taken_down") == ["S1", "S7"]
      expect report.json_at("taken_down.1")
        == json.object().put("id", sample.ids[6]).put("text", "S7").finish()
    }
  })
}

test "a statement that's put back has the same words and all its votes" {
  with_server(() => {
    (sample, planner) = (voted_on(the_hundred), log_in("lead"))
    (path, before) = (sample.path, shared_replies(sample.path))
    for at in [0, 6] {
      expect take_down(planner, path, sample.ids[at]).status() == 204
    }

    wait_for_recount(path)
    for at in [0, 0, 6, 6] {
      expect put_back(planner, path, sample.ids[at]).status() == 204
    }

    wait_for_recount(path)
    expect shared_replies(path) == before
    expect planner.get("{path}/report").json_at("taken_down") == "[]"
  })
}

test "repeating a takedown or a putting back doesn't even ask for a recount" {
  with_server(() => {
    (sample, planner) = (voted_on([(10, "++")]), log_in("lead"))
    expect take_down(planner, sample.path, sample.ids[0]).status() == 204
    wait_for_recount(sample.path)
    before = shared_replies(sample.path)
    expect take_down(planner, sample.path, sample.ids[0]).status() == 204
    expect put_back(planner, sample.path, sample.ids[1]).status() == 204
    expect shared_replies(sample.path) == before
  })
}

test "nobody votes on a statement that's taken down, but riders still see their votes on it" {
  with_server(() => {
    (sample, planner, author) = (voted_on(the_hundred), log_in("lead"), log_in("author"))
    (path, first) = (sample.path, sample.ids[0])
    own_votes = sample.riders.map(rider => rider.get("{path}/my-votes").body)
    for (caller, id, status) in [
      (sample.riders[0], first, 403),
      (author, first, 403),
      (anonymous(), first, 401),
      (planner, "missing", 404),
    ] {
      expect take_down(caller, path, id).status() == status
      expect put_back(caller, path, id).status() == status
    }

    expect take_down(planner, path, first).status() == 204
    expect refusal(send_vote(sign_up("ann"), path, first, "agree")) == "409 taken_down"
    expect refusal(send_vote(sample.riders[0], path, first, "disagree")) == "409 taken_down"
    expect refusal(send_vote(author, path, first, "agree")) == "403 own_statement"
    expect sample.riders.map(rider => rider.get("{path}/my-votes").body) == own_votes
    expect own_votes.all(body => sample.ids.all(id => body.contains(id)))

    close(planner, path)
    expect refusal(send_vote(sample.riders[0], path, first, "disagree")) == "409 closed"
  })
}

test "a rider whose only vote is on a statement that's taken down isn't in a camp" {
  with_server(() => {
    (sample, planner) = (voted_on([(9, "++"), (1, "+.")]), log_in("lead"))
    path = sample.path
    before = planner.get("{path}/report")
    expect camps_in(before) == ["10/5 for [] against []"]
    expect texts_at(before, "common_ground") == ["S1", "S2"]

    expect take_down(planner, path, sample.ids[0]).status() == 204
    wait_for_recount(path)
    report = planner.get("{path}/report")
    expect report.json_at("camps") == "[]" and texts_at(report, "awaiting_votes") == ["S2"]
    expect anonymous().get(path).json_at("common_ground") == "[]"

    expect put_back(planner, path, sample.ids[0]).status() == 204
    wait_for_recount(path)
    expect planner.get("{path}/report").body == before.body
  })
}

test "being a duplicate and being taken down are undone separately" {
  with_server(() => {
    (sample, planner, ann) = (voted_on([(0, "..")]), log_in("lead"), sign_up("ann"))
    (path, original, repeat) = (sample.path, sample.ids[0], sample.ids[1])
    expect mark_duplicate(planner, path, repeat, original).status() == 204
    expect take_down(planner, path, repeat).status() == 204
    expect listed(sample)[1] == `{"id":"#2","duplicate_of":"#1","taken_down":true}`
    expect refusal(send_vote(ann, path, repeat, "agree")) == "409 taken_down"
    expect texts_at(planner.get("{path}/report"), "taken_down") == ["S2"]
    expect planner.get("{open_consultation(planner)}/report").json_at("taken_down") == "[]"

    expect put_back(planner, path, repeat).status() == 204
    expect listed(sample)[1] == `{"id":"#2","text":"S2","duplicate_of":"#1"}`
    expect refusal(send_vote(ann, path, repeat, "agree")) == "409 duplicate"

    expect take_down(planner, path, repeat).status() == 204
    expect planner.delete("{path}/statements/{repeat}/duplicate").status() == 204
    expect listed(sample)[1] == `{"id":"#2","taken_down":true}`
    expect texts_at(ann.get("{path}/next"), "statements") == ["S1"]

    expect mark_duplicate(planner, path, repeat, original).status() == 204
    expect listed(sample)[1] == `{"id":"#2","duplicate_of":"#1","taken_down":true}`
  })
}

test "the list's pages keep a place for a duplicate, and for a statement that's taken down" {
  with_server(() => {
    (sample, planner) = (voted_on([(0, ".....")]), log_in("lead"))
    expect mark_duplicate(planner, sample.path, sample.ids[1], sample.ids[0]).status() == 204
    expect take_down(planner, sample.path, sample.ids[2]).status() == 204

    list = "{sample.path}/statements"
    first = anonymous().get("{list}?limit=2")
    second = anonymous().get("{list}?limit=2&from={first.text_at("next")}")
    last = anonymous().get("{list}?limit=2&from={second.text_at("next")}")
    expect entries_in(first, sample)
      == [`{"id":"#1","text":"S1"}`, `{"id":"#2","text":"S2","duplicate_of":"#1"}`]
    expect entries_in(second, sample)
      == [`{"id":"#3","taken_down":true}`, `{"id":"#4","text":"S4"}`]
    expect entries_in(last, sample) == [`{"id":"#5","text":"S5"}`]
    expect not last.body.contains("next")
    for limit in [0, 201] {
      expect anonymous().get("{list}?limit={limit}").status() == 400
    }
  })
}

test "a statement with duplicates isn't taken down until they've been restored" {
  with_server(() => {
    (sample, planner) = (voted_on([(0, "..")]), log_in("lead"))
    (path, original, repeat) = (sample.path, sample.ids[0], sample.ids[1])
    expect mark_duplicate(planner, path, repeat, original).status() == 204
    expect refusal(take_down(planner, path, original)) == "409 has_duplicates"
    expect take_down(planner, path, repeat).status() == 204
    expect refusal(take_down(planner, path, original)) == "409 has_duplicates"
    expect listed(sample)[0] == `{"id":"#1","text":"S1"}`

    expect planner.delete("{path}/statements/{repeat}/duplicate").status() == 204
    expect take_down(planner, path, original).status() == 204
    expect refusal(mark_duplicate(planner, path, repeat, original)) == "409 bad_original"
  })
}

test "a statement isn't both taken down and made an original, if planners try both at once" {
  with_server(() => {
    (sample, planner) = (voted_on([(0, "..")]), log_in("lead"))
    (path, ids) = (sample.path, sample.ids)
    statuses = simulate(only: [], () => tasks.map_index(2, at => {
      if at == 0 { return take_down(planner, path, ids[0]).status() }
      mark_duplicate(planner, path, ids[1], ids[0]).status()
    }))

    expect statuses.sorted() == [204, 409]
    expect listed(sample)
      == if statuses[0] == 204 {
        [`{"id":"#1","taken_down":true}`, `{"id":"#2","text":"S2"}`]
      } else {
        [`{"id":"#1","text":"S1"}`, `{"id":"#2","text":"S2","duplicate_of":"#1"}`]
      }
  })
}

test "whatever fails as votes race a takedown, the statement comes back with each kept vote" {
  with_server(() => {
    (sample, planner) = (voted_on([(10, "+")]), log_in("lead"))
    (path, id) = (sample.path, sample.ids[0])
    (taken_down, kept) = race_late_votes(path, id, () => take_down(planner, path, id))
    if taken_down.end is :status(204) { expect listed(sample) == [`{"id":"#1","taken_down":true}`] }

    expect put_back(planner, path, id).status() == 204
    wait_for_recount(path)
    tally = json.object().put("agree", 10).put("disagree", 0).put("pass", kept)
    expect planner.get("{path}/report").json_at("common_ground.0.camps.0.tally") == tally.finish()
  })
}

test "a statement that's taken down counts toward its author's 20, but not the 2,000" {
  set_time_limit(120s)
  with_server(() => {
    planner = log_in("lead")
    (path, authors) = (open_consultation(planner), List.filled_by(100, at => sign_up("rider{at}")))
    ids = List.filled_by(2_000, at => post_statement(authors[at / 20], path, "S{at + 1}"))
    expect take_down(planner, path, ids[0]).status() == 204
    expect authors[0].post("{path}/statements", `{"text":"Roofs"}`).status() == 409
    expect sign_up("ann").post("{path}/statements", `{"text":"Roofs"}`).status() == 201

    refused = put_back(planner, path, ids[0])
    expect refused.status() == 409
    expect listed(Sample { path, ids: [ids[0]], riders: [] })[0] == `{"id":"#1","taken_down":true}`

    // Restoring is refused in the same words, and neither is if the statement won't be live.
    expect mark_duplicate(planner, path, ids[1], ids[2]).status() == 204
    expect log_in("ann").post("{path}/statements", `{"text":"Lights"}`).status() == 201
    expect planner.delete("{path}/statements/{ids[1]}/duplicate").body == refused.body
    expect take_down(planner, path, ids[1]).status() == 204
    expect put_back(planner, path, ids[1]).status() == 204
    expect planner.delete("{path}/statements/{ids[0]}/duplicate").status() == 204
  })
}

test "an author who repeats their post isn't sent its words while it's taken down" {
  with_server(() => {
    (planner, ann) = (log_in("lead"), sign_up("ann").with_header("idempotency-key", "first"))
    path = open_consultation(planner)
    first = ann.post("{path}/statements", `{"text":"Abuse"}`)
    id = first.text_at("id")

    expect take_down(planner, path, id).status() == 204
    hidden = ann.post("{path}/statements", `{"text":"Abuse"}`)
    expect hidden.status() == 201
    expect hidden.body == json.object().put("id", id).put("taken_down", true).finish()
    expect refusal(ann.post("{path}/statements", `{"text":"Roofs"}`)) == "409 key_reused"

    expect put_back(planner, path, id).status() == 204
    shown = ann.post("{path}/statements", `{"text":"Abuse"}`)
    expect shown.status() == 201 and shown.body == first.body
    expect ann.get("{path}/statements").int_at("statements.size") == 1
  })
}

// README.md gives this as a limit.
test "an author can post the same words again after a takedown" {
  with_server(() => {
    (planner, ann) = (log_in("lead"), sign_up("ann"))
    path = open_consultation(planner)
    first = post_statement(ann, path, "Abuse")
    expect take_down(planner, path, first).status() == 204

    again = ann.post("{path}/statements", `{"text":"Abuse"}`)
    expect again.status() == 201 and again.text_at("id") != first
    expect listed(Sample { path, ids: [first, again.text_at("id")], riders: [] })
      == [`{"id":"#1","taken_down":true}`, `{"id":"#2","text":"Abuse"}`]
  })
}

test "a takedown works after closing, and the result follows, but not after publishing" {
  with_server(() => {
    (sample, planner) = (voted_on(the_hundred), log_in("lead"))
    (path, ids) = (sample.path, sample.ids)
    close(planner, path)
    for at in [3, 9] { expect take_down(planner, path, ids[at]).status() == 204 }
    expect refusal(planner.post("{path}/publish", "")) == "409 counting"
    wait_for_recount(path)
    expect planner.post("{path}/publish", "").status() == 204

    published = published_replies(path)
    for id in [ids[0], ids[3]] {
      expect refusal(take_down(planner, path, id)) == "409 published"
      expect refusal(put_back(planner, path, id)) == "409 published"
    }

    expect take_down(planner, path, "missing").status() == 404
    expect published_replies(path) == published
    expect texts_at(planner.get("{path}/report"), "taken_down") == ["S4", "S10"]

    result = anonymous().get("{path}/result")
    expect ["voters", "statements", "unranked"].map(total => result.int_at(total)) == [100, 8, 0]
    expect texts_at(result, "common_ground") == ["S7", "S8", "S9"]
    expect camps_in(result)[0] == "60/6 for [S1, S2, S3] against [S5, S6]"
    for route in ["{path}/result", path, "{path}/statements"] {
      reply = anonymous().get(route)
      expect not reply.contains(`"S4"`) and not reply.contains(`"S10"`)
    }
  })
}

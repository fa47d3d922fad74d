import json
import tasks
import server/scenarios { anonymous }
import ./scenes {
  camps_in, divided_consultation, divided_patterns, log_in, mark_duplicate, open_consultation,
  sample_consultation, send_ballot, sign_up, texts_at, wait_for_recount, with_server,
}

with scenarios

test "a new consultation's front page is empty" {
  with_server(() => {
    expect anonymous().get(open_consultation(log_in("lead"))).body
      == `{"title":"Route 12","stage":"open","is_up_to_date":true,"common_ground":[]}`
    expect anonymous().get("/consultations/missing").status() == 404
  })
}

test "the front page has what both camps support, and not what only the majority does" {
  with_server(() => {
    page = anonymous().get(divided_consultation().path)
    expect texts_at(page, "common_ground") == ["Lights", "Shelters"]
    expect page.json_at("common_ground.0.support_percent") == "100"
    expect page.json_at("common_ground.1.support_percent") == "80"
  })
}

test "a duplicate leaves the front page at once, and has its votes back if it's restored" {
  with_server(() => {
    (sample, planner) = (divided_consultation(), log_in("lead"))
    expect mark_duplicate(planner, sample.path, sample.ids[3], sample.ids[2]).status() == 204
    expect texts_at(anonymous().get(sample.path), "common_ground") == ["Shelters"]
    wait_for_recount(sample.path)
    expect texts_at(anonymous().get(sample.path), "common_ground") == ["Shelters"]

    expect planner.delete("{sample.path}/statements/{sample.ids[3]}/duplicate").status() == 204
    wait_for_recount(sample.path)
    expect texts_at(anonymous().get(sample.path), "common_ground") == ["Lights", "Shelters"]
  })
}

test "planners get the camps, the ranking, the common ground and the divisions" {
  with_server(() => {
    report = log_in("lead").get("{divided_consultation().path}/report")
    expect camps_in(report) == [
      "12/5 for [Run express] against [Keep my stop]",
      "10/5 for [Keep my stop] against [Run express]",
    ]
    expect report.json_at("camps.0.stands_for.0")
      == json.object()
        .put("id", report.text_at("divisions.0.id"))
        .put("text", "Run express")
        .finish()
    expect texts_at(report, "ranking") == ["Lights", "Shelters", "Run express", "Keep my stop"]
    expect texts_at(report, "common_ground") == ["Lights", "Shelters"]
    expect report.json_at("common_ground.1.camps.1")
      == `{"votes":10,"tally":{"agree":8,"disagree":1,"pass":1}}`
    expect texts_at(report, "divisions") == ["Run express", "Keep my stop"]
    expect report.json_at("divisions.0.gap_percent") == "100"
    expect texts_at(report, "awaiting_votes") == ["Benches"]
    expect not report.json_at("awaiting_votes.0").contains("percent")
  })
}

test "only planners get the report" {
  with_server(() => {
    path = open_consultation(log_in("lead"))
    expect anonymous().get("{path}/report").status() == 401
    expect sign_up("ann").get("{path}/report").status() == 403
  })
}

test "votes short of a quorum aren't broken down" {
  with_server(() => {
    sample = divided_consultation()
    for rider in sample.riders.last_items(4) { send_ballot(rider, sample, "....-") }
    wait_for_recount(sample.path)
    report = log_in("lead").get("{sample.path}/report")
    expect report.json_at("awaiting_votes.0.camps.1") == `{"votes":4}`
  })
}

// This is the limit of rule 5 in NOTES.md. If this stops being true, promise more there.
test "a planner who knows when one rider voted can work out the vote from two reports" {
  with_server(() => {
    (sample, planner) = (divided_consultation(), log_in("lead"))
    lights = "common_ground.0.camps.0.tally"
    expect planner.get("{sample.path}/report").json_at(lights)
      == `{"agree":12,"disagree":0,"pass":0}`
    send_ballot(sign_up("ann"), sample, "+-.+")
    wait_for_recount(sample.path)
    expect planner.get("{sample.path}/report").json_at(lights)
      == `{"agree":13,"disagree":0,"pass":0}`
  })
}

test "a camp that shrinks to nine is no longer reported, but its votes still count" {
  with_server(() => {
    sample = divided_consultation()
    send_ballot(sample.riders[12], sample, "+-")
    wait_for_recount(sample.path)
    report = log_in("lead").get("{sample.path}/report")
    expect report.json_at("camps")
      == `[{"riders":22,"quorum":5,"stands_for":[],"stands_against":[]}]`
    expect report.text_at("ranking.3.text") == "Run express"
    expect report.json_at("ranking.3.camps.0.tally") == `{"agree":13,"disagree":9,"pass":0}`
    expect not texts_at(report, "common_ground").has("Run express")
  })
}

test "votes on a duplicate don't shape the camps" {
  with_server(() => {
    (sample, planner) = (divided_consultation(), log_in("lead"))
    for id in sample.ids[..2] {
      expect mark_duplicate(planner, sample.path, id, sample.ids[2]).status() == 204
    }

    wait_for_recount(sample.path)
    expect planner.get("{sample.path}/report").int_at("camps.size") == 1
  })
}

test "the same votes give the same report, when other riders cast them all at once" {
  with_server(() => {
    (first, planner) = (divided_consultation(), log_in("lead"))
    second = sample_consultation(sign_up("ann"))
    patterns = divided_patterns().reversed()
    tasks.each_index(patterns.size, at => send_ballot(first.riders[at], second, patterns[at]))
    wait_for_recount(second.path)

    var report = copy planner.get("{second.path}/report").body
    for at, id in second.ids { report = report.replace(id, first.ids[at]) }
    expect report == planner.get("{first.path}/report").body
  })
}

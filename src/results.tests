import server/scenarios { anonymous }
import ./scenes {
  divided_consultation, log_in, mark_duplicate, open_consultation, texts_at, wait_for_recount,
  with_server,
}

with scenarios

test "a new consultation's front page is empty" {
  with_server(() => {
    expect anonymous().get(open_consultation(log_in("lead"))).body
      == `{"title":"Route 12","is_up_to_date":true,"common_ground":[]}`
    expect anonymous().get("/consultations/missing").status() == 404
  })
}

test "the front page has what both camps support, and not what only the majority does" {
  with_server(() => {
    page = anonymous().get(divided_consultation().path)
    expect texts_at(page, "common_ground") == ["Lights", "Shelters"]
    expect page.json_at("common_ground.0.support_percent") == "100"
    expect page.json_at("common_ground.1.support_percent") == "80"
  })
}

test "a duplicate leaves the front page at once, and has its votes back if it's restored" {
  with_server(() => {
    (sample, planner) = (divided_consultation(), log_in("lead"))
    expect mark_duplicate(planner, sample.path, sample.ids[3], sample.ids[2]).status() == 204
    expect texts_at(anonymous().get(sample.path), "common_ground") == ["Shelters"]
    wait_for_recount(sample.path)
    expect texts_at(anonymous().get(sample.path), "common_ground") == ["Shelters"]

    expect planner.delete("{sample.path}/statements/{sample.ids[3]}/duplicate").status() == 204
    wait_for_recount(sample.path)
    expect texts_at(anonymous().get(sample.path), "common_ground") == ["Lights", "Shelters"]
  })
}

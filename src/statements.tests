import tasks
import server/scenarios { anonymous, TestClient }
import ./scenes { log_in, mark_duplicate, open_consultation, post_statement, sign_up, with_server }

with scenarios

test "anyone can read a rider's statement, but not who wrote it" {
  with_server(() => {
    planner = log_in("lead")
    (path, other_path) = (open_consultation(planner), open_consultation(planner))
    id = post_statement(sign_up("ann"), path, "Keep Elm Street")
    expect anonymous().get("{path}/statements").json_at("statements.0")
      == json.object().put("id", id).put("text", "Keep Elm Street").finish()
    expect anonymous().get("{other_path}/statements").int_at("statements.size") == 0
    expect anonymous().get("/consultations/missing/statements").status() == 404
  })
}

test "a statement needs a rider, a consultation and 1 to 280 characters" {
  with_server(() => {
    (planner, ann) = (log_in("lead"), sign_up("ann"))
    path = open_consultation(planner)
    expect anonymous().post("{path}/statements", `{"text":"a"}`).status() == 401
    expect planner.post("{path}/statements", `{"text":"a"}`).status() == 403
    expect ann.post("/consultations/missing/statements", `{"text":"a"}`).status() == 404
    for (text, status) in [("é".repeat(280), 201), ("é".repeat(281), 400), (" \n", 400)] {
      expect ann.post("{path}/statements", json.object().put("text", text).finish()).status()
        == status
    }
  })
}

test "a rider's 21st statement in a consultation is refused" {
  with_server(() => {
    (planner, ann) = (log_in("lead"), sign_up("ann"))
    path = open_consultation(planner)
    for number in 0..20 { _ = post_statement(ann, path, "Idea {number}") }
    expect ann.post("{path}/statements", `{"text":"a"}`).status() == 409
    expect sign_up("bo").post("{path}/statements", `{"text":"a"}`).status() == 201
    expect ann.post("{open_consultation(planner)}/statements", `{"text":"a"}`).status() == 201
  })
}

test "only a planner screens out a duplicate, or restores it" {
  with_server(() => {
    (planner, ann) = (log_in("lead"), sign_up("ann"))
    path = open_consultation(planner)
    (first, second) = (post_statement(ann, path, "Shelters"), post_statement(ann, path, "Roofs"))
    expect mark_duplicate(ann, path, second, first).status() == 403
    expect mark_duplicate(planner, path, second, first).status() == 204
    expect ann.delete("{path}/statements/{second}/duplicate").status() == 403
    expect ann.get("{path}/statements").text_at("statements.1.duplicate_of") == first
    expect planner.delete("{path}/statements/{second}/duplicate").status() == 204
    expect not ann.get("{path}/statements").contains("duplicate_of")
  })
}

test "a duplicate's original is another statement in the same consultation" {
  with_server(() => {
    (planner, ann) = (log_in("lead"), sign_up("ann"))
    path = open_consultation(planner)
    id = post_statement(ann, path, "Shelters")
    elsewhere = post_statement(ann, open_consultation(planner), "Shelters")
    expect mark_duplicate(planner, path, id, id).status() == 409
    expect mark_duplicate(planner, path, id, elsewhere).status() == 400
    expect mark_duplicate(planner, path, id, "x".repeat(60_000)).status() == 400
    expect mark_duplicate(planner, path, elsewhere, id).status() == 404
  })
}

test "when an original is screened out, its duplicates move to the statement that stays" {
  with_server(() => {
    (planner, ann) = (log_in("lead"), sign_up("ann"))
    path = open_consultation(planner)
    [a, b, c] = ["Roofs", "Covers", "Shelters"].map(text => post_statement(ann, path, text))
      else panic("three were posted")
    expect mark_duplicate(planner, path, a, b).status() == 204
    expect mark_duplicate(planner, path, b, c).status() == 204
    listed = ann.get("{path}/statements")
    for at in 0..2 { expect listed.text_at("statements.{at}.duplicate_of") == c }

    expect planner.delete("{path}/statements/{b}/duplicate").status() == 204
    expect ann.get("{path}/statements").text_at("statements.0.duplicate_of") == c
  })
}

test "two statements can't be screened out as each other's duplicates at the same time" {
  with_server(() => {
    (planner, ann) = (log_in("lead"), sign_up("ann"))
    path = open_consultation(planner)
    ids = [post_statement(ann, path, "Shelters"), post_statement(ann, path, "Roofs")]
    statuses = simulate(only: [], () => tasks.map_index(2, at => {
      mark_duplicate(planner, path, ids[at], ids[1 - at]).status()
    }))

    expect statuses.sorted() == [204, 409]
  })
}

test "a duplicate's original is live, even if both are screened out at the same time" {
  with_server(() => {
    (planner, ann) = (log_in("lead"), sign_up("ann"))
    path = open_consultation(planner)
    ids = ["Roofs", "Covers", "Shelters"].map(text => post_statement(ann, path, text))
    statuses = simulate(only: [], () => tasks.map_index(2, at => {
      mark_duplicate(planner, path, ids[at], ids[at + 1]).status()
    }))

    listed = ann.get("{path}/statements")
    expect statuses[1] == 204 and listed.text_at("statements.1.duplicate_of") == ids[2]
    if statuses[0] == 204 {
      expect listed.text_at("statements.0.duplicate_of") == ids[2]
    } else {
      expect statuses[0] == 409 and not listed.json_at("statements.0").contains("duplicate_of")
    }
  })
}

test "a statement or a title that shows nothing is refused, just as an empty one is" {
  with_server(() => {
    planner = log_in("lead")
    routes: List<(TestClient, Text, Text)> = [
      (sign_up("ann"), "{open_consultation(planner)}/statements", "text"),
      (planner, "/consultations", "title"),
    ]
    for (client, route, field) in routes {
      empty = client.post(route, json.object().put(field, "").finish())
      expect empty.text_at("message").contains(field)
      for blank in ["\u{200b}", "\u{feff} \u{2060}", "\u{7}", "\u{3164}", "\u{301}"] {
        reply = client.post(route, json.object().put(field, blank).finish())
        expect reply.status() == 400 and reply.body == empty.body
      }

      for shown in ["?", "🚌", "バス", "a\u{200b}b", " ½ "] {
        reply = client.post(route, json.object().put(field, shown).finish())
        expect reply.status() == 201 and reply.text_at(field) == shown
      }
    }
  })
}

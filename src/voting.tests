import tasks
import server/scenarios { anonymous }
import ./scenes {
  log_in, mark_duplicate, open_consultation, post_statement, send_vote, sign_up, with_server,
}

with scenarios

test "a rider has one vote on a statement, which they can change and only they can see" {
  with_server(() => {
    (planner, ann, bo) = (log_in("lead"), sign_up("ann"), sign_up("bo"))
    path = open_consultation(planner)
    id = post_statement(ann, path, "Shelters")
    for vote in ["agree", "disagree", "pass"] {
      expect send_vote(bo, path, id, vote).status() == 204
      expect bo.get("{path}/my-votes").json_at("votes") == json.object().put(id, vote).finish()
    }

    for other in [ann, planner] { expect other.get("{path}/my-votes").json_at("votes") == `{}` }
  })
}

test "a vote has to be a rider's, on someone else's live statement" {
  with_server(() => {
    (planner, ann, bo) = (log_in("lead"), sign_up("ann"), sign_up("bo"))
    path = open_consultation(planner)
    (id, repeat) = (post_statement(ann, path, "Shelters"), post_statement(ann, path, "Roofs"))
    expect mark_duplicate(planner, path, repeat, id).status() == 204

    expect send_vote(anonymous(), path, id, "agree").status() == 401
    expect send_vote(planner, path, id, "agree").text_at("error") == "not_a_rider"
    expect send_vote(ann, path, id, "agree").text_at("error") == "own_statement"
    expect send_vote(bo, path, repeat, "agree").text_at("error") == "duplicate"
    expect send_vote(bo, open_consultation(planner), id, "agree").status() == 404
    expect send_vote(bo, path, id, "maybe").status() == 400
  })
}

test "whatever fails while several riders vote, each accepted vote is kept" {
  with_server(() => {
    path = open_consultation(log_in("lead"))
    id = post_statement(sign_up("ann"), path, "Shelters")
    riders = [sign_up("bo"), sign_up("cy"), sign_up("di")]
    replies = simulate(() => tasks.map_index(3, at => send_vote(riders[at], path, id, "agree")))
    for at, reply in replies {
      if reply.end is :status(204) {
        expect riders[at].get("{path}/my-votes").text_at("votes.{id}") == "agree"
      }
    }
  })
}

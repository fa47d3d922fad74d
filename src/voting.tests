import tasks
import server/scenarios { anonymous }
import ./scenes {
  camps_in, divided_consultation, log_in, mark_duplicate, open_consultation, post_statement,
  sample_consultation, send_ballot, send_vote, sign_up, texts_at, voted_on, with_server,
}

with scenarios

test "a rider has one vote on a statement, which they can change and only they can see" {
  with_server(() => {
    (planner, ann, bo) = (log_in("lead"), sign_up("ann"), sign_up("bo"))
    path = open_consultation(planner)
    id = post_statement(ann, path, "Shelters")
    for vote in ["agree", "disagree", "pass"] {
      expect send_vote(bo, path, id, vote).status() == 204
      expect bo.get("{path}/my-votes").json_at("votes") == json.object().put(id, vote).finish()
    }

    for other in [ann, planner] { expect other.get("{path}/my-votes").json_at("votes") == `{}` }
  })
}

test "a vote has to be a rider's, on someone else's live statement" {
  with_server(() => {
    (planner, ann, bo) = (log_in("lead"), sign_up("ann"), sign_up("bo"))
    path = open_consultation(planner)
    (id, repeat) = (post_statement(ann, path, "Shelters"), post_statement(ann, path, "Roofs"))
    expect mark_duplicate(planner, path, repeat, id).status() == 204

    expect send_vote(anonymous(), path, id, "agree").status() == 401
    expect send_vote(planner, path, id, "agree").text_at("error") == "not_a_rider"
    expect send_vote(ann, path, id, "agree").text_at("error") == "own_statement"
    expect send_vote(bo, path, repeat, "agree").text_at("error") == "duplicate"
    expect send_vote(bo, open_consultation(planner), id, "agree").status() == 404
    expect send_vote(bo, path, id, "maybe").status() == 400
  })
}

test "whatever fails while several riders vote, each accepted vote is kept" {
  with_server(() => {
    path = open_consultation(log_in("lead"))
    id = post_statement(sign_up("ann"), path, "Shelters")
    riders = [sign_up("bo"), sign_up("cy"), sign_up("di")]
    replies = simulate(() => tasks.map_index(3, at => send_vote(riders[at], path, id, "agree")))
    for at, reply in replies {
      if reply.end is :status(204) {
        expect riders[at].get("{path}/my-votes").text_at("votes.{id}") == "agree"
      }
    }
  })
}

test "a rider is offered what their own camp hasn't judged before anything else" {
  with_server(() => {
    (sample, ann) = (divided_consultation(), sign_up("ann"))
    send_ballot(ann, sample, "-+")
    batch = ann.get("{sample.path}/next")
    expect texts_at(batch, "statements") == ["Benches", "Lights", "Shelters"]
    expect batch.json_at("statements.0.is_judged_by_camp") == "false"
    expect batch.json_at("statements.1.is_judged_by_camp") == "true"

    // The other camp has judged them all.
    send_ballot(ann, sample, "+-")
    _ = post_statement(sample.riders[0], sample.path, "Later buses")
    expect texts_at(ann.get("{sample.path}/next?limit=2"), "statements")
      == ["Later buses", "Shelters"]
  })
}

test "a rider isn't offered a duplicate, their own statement, or one that they've voted on" {
  with_server(() => {
    (author, ann) = (sign_up("author"), sign_up("ann"))
    sample = sample_consultation(author)
    send_ballot(ann, sample, "+0")
    expect mark_duplicate(log_in("lead"), sample.path, sample.ids[3], sample.ids[2]).status() == 204
    expect texts_at(ann.get("{sample.path}/next"), "statements") == ["Shelters", "Benches"]
    expect texts_at(author.get("{sample.path}/next"), "statements").is_empty()
  })
}

test "a rider who hasn't voted is offered the sharpest divisions first, in a batch of 1 to 200" {
  with_server(() => {
    (path, ann) = (voted_on([(60, "++++++"), (36, "+-+--+"), (4, "+++--+")]).path, sign_up("ann"))
    expect camps_in(log_in("lead").get("{path}/report"))
      == ["60/6 for [S4, S5, S2] against []", "40/5 for [] against [S4, S5, S2]"]

    batch = ann.get("{path}/next")
    expect texts_at(batch, "statements") == ["S4", "S5", "S2", "S1", "S3", "S6"]
    for at in 0..6 {
      expect batch.json_at("statements.{at}.is_judged_by_camp") == "false"
    }

    for (limit, status) in [(0, 400), (1, 200), (200, 200), (201, 400)] {
      expect ann.get("{path}/next?limit={limit}").status() == status
    }
  })
}

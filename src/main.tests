// Tests of the whole server, which find each route by themselves.
import server/access_test { Customer }
import server/request_search
import server/scenarios { anonymous }
import server/two_worlds
import ./scenes {
  log_in, mark_duplicate, sample_consultation, send_ballot, send_vote, sign_up, wait_for_recount,
  with_server,
}

with scenarios

fn set_up_rider(name: Str) -> Customer {
  (rider, author, planner) = (sign_up(name), sign_up("{name}-author"), log_in("lead"))
  sample = sample_consultation(author)
  send_ballot(rider, sample, "+-0")
  expect mark_duplicate(planner, sample.path, sample.ids[2], sample.ids[3]).status() == 204
  Customer { people: [rider, author], staff: [planner] }
}

test "no sequence of requests breaks a rule, panics or gets a 500" (seed: request_search.Seed) {
  request_search.run(with_server, seed, set_up_rider)
}

test "no route shows anyone else, even a planner, that a lone rider has voted" {
  two_worlds.run(with_server, worlds => {
    (author, ann, planner) = (sign_up("author"), sign_up("ann"), log_in("lead"))
    sample = sample_consultation(author)
    _ = worlds.secretly(
      owner: ann,
      outsiders: [author, planner, anonymous()],
      () => send_vote(ann, sample.path, sample.ids[0], "disagree"),
    )
    wait_for_recount(sample.path)
  })
}

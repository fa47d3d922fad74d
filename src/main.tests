// Tests of the whole server, which find each route by themselves.
import server/access_test { Customer }
import server/request_search
import server/scenarios
import ./scenes { log_in, open_consultation, sign_up, with_server }

with scenarios

fn set_up_rider(name: Str) -> Customer {
  (rider, planner) = (sign_up(name), log_in("lead"))
  _ = open_consultation(planner)
  Customer { people: [rider], staff: [planner] }
}

test "no sequence of requests breaks a rule, panics or gets a 500" (seed: request_search.Seed) {
  request_search.run(with_server, seed, set_up_rider)
}

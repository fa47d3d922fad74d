import server/scenarios { anonymous, power_loss, set_disk_fault, start, wait }
import ./scenes {
  divided_consultation, log_in, open_consultation, post_statement, send_ballot, sign_up, texts_at,
  wait_for_recount, with_server,
}

test "a recount that's cut short by a power loss is made after the restart" with scenarios {
  with_server(() => {
    sample = divided_consultation()
    for rider in sample.riders.last_items(5) { send_ballot(rider, sample, "....+") }
    power_loss()
    start([])

    stale = anonymous().get(sample.path)
    expect stale.json_at("is_up_to_date") == "false"
    expect texts_at(stale, "common_ground") == ["Lights", "Shelters"]
    wait_for_recount(sample.path)
    expect texts_at(anonymous().get(sample.path), "common_ground")
      == ["Lights", "Benches", "Shelters"]
  })
}

test "votes share a waiting recount, but one that comes during the count gets another" {
  var state = State(), tx = saved_state.fake_tx("ann", Moment.epoch())
  for _ in 0..2 { request(edit state, edit tx, "route") }
  expect Recounts {}.count_for(tx, "route") == 1

  revision = each(1, 2)
  var saving = saved_state.fake_tx("", Moment.epoch())
  save(edit state, edit saving, "route", Count { revision, census: Census.empty() })
  expect is_up_to_date(state, "route") == (revision == 2)
  expect Recounts {}.count_for(saving, "route") == if revision == 2 { 0 } else { 1 }
}

test "a recount is made once a full disk has room, however long that takes" with scenarios {
  with_server(() => {
    path = open_consultation(log_in("lead"))
    _ = post_statement(sign_up("ann"), path, "Shelters")
    set_disk_fault(:full)
    wait(each(1m, 100h))
    expect anonymous().get(path).json_at("is_up_to_date") == "false"
    set_disk_fault(:ok)
    wait(15m)
    wait_for_recount(path)
  })
}

test "a recount doesn't wait for other consultations' bursts of votes to end" with scenarios {
  with_server(() => {
    (planner, ann) = (log_in("lead"), sign_up("ann"))
    paths = List.filled_by(60, _ => open_consultation(planner))
    for path in paths { _ = post_statement(ann, path, "Shelters") }
    wait(1.5s)
    for path in paths {
      expect anonymous().get(path).json_at("is_up_to_date") == "true"
    }
  })
}

type Pick = Int where 0 <= it <= 7
type PauseMs = Int where 0 <= it <= 600
type Posts = [(Pick, PauseMs); 16]

test "a quick recount follows each consultation's last change within a second or so" (posts: Posts)
    with scenarios {
  with_server(() => {
    (planner, ann) = (log_in("lead"), sign_up("ann"))
    paths = List.filled_by(8, _ => open_consultation(planner))
    var changed_at = Map<Pick, Moment>()
    for (pick, pause) in posts {
      _ = post_statement(ann, paths[pick], "Shelters")
      changed_at[pick] = Clock.now()
      wait(Duration.from_ms(pause))
      for other, moment in changed_at {
        if Clock.now() - moment < 1.2s { continue }
        expect anonymous().get(paths[other]).json_at("is_up_to_date") == "true"
      }
    }

    wait(1.2s)
    for path in paths {
      expect anonymous().get(path).json_at("is_up_to_date") == "true"
    }
  })
}

test "an earlier release's camps are out of date, and get one recount" {
  var state = State(), tx = saved_state.fake_tx("", Moment.epoch())
  state.revisions.put("route", Revision { latest: 7, counted: 7, search: each(0, 1, 2) })
  expect not is_up_to_date(state, "route")
  request_for_outdated(edit state, edit tx)
  expect Recounts {}.count_for(tx, "route") == 1

  var later = saved_state.fake_tx("", Moment.epoch())
  save(edit state, edit later, "route", Count { revision: 8, census: Census.empty() })
  request_for_outdated(edit state, edit later)
  expect is_up_to_date(state, "route") and Recounts {}.count_for(later, "route") == 0
}

const noon = Moment.from_seconds(1_800_000_000)

test "a closing time has come from its own instant, even part of the way through a millisecond" {
  expect not has_come(none, noon)
  expect not has_come(noon + 1ms, noon)
  expect has_come(noon + each(-1h, 0s, 999us), noon)
}

test "a time that isn't in the future means now, unless it's already closed" {
  past = each(noon - 2h, noon)
  expect closing_time(past, none, noon) == noon
  expect closing_time(past, noon + 1h, noon) == noon
  expect closing_time(past, noon - 1h, noon) == noon - 1h
}

test "a future time, or none, replaces any other" {
  (wanted, current) = (each(none, some(noon + 1ms)), each(none, some(noon - 1h), some(noon + 1h)))
  expect closing_time(wanted, current, noon) == wanted
}

test "a sent time follows RFC 3339" {
  for ending in ["T15:00:00Z", "t15:00:00z", "T17:00:00+02:00", "T09:30:00.000-05:30"] {
    expect SentTime.read("2099-06-01{ending}")?.text() == "2099-06-01T15:00:00.000Z"
  }

  for ending in ["", "T17:00:00", "T17:00Z", " 17:00:00Z", "T17:00:00+02", "T17:00:00.5+0200"] {
    expect SentTime.read("2099-06-01{ending}") is none
  }

  for text in ["", "Z", "2099-02-30T17:00:00Z", "2099-06-01T17:00:00+24:00"] {
    expect SentTime.read(text) is none
  }
}

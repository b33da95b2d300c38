fn minute(n: Int) -> Moment { Moment.epoch() + 1m * n }

fn check_in(edit watch: Watch, since: Int?, now: Int) -> Span? {
  watch.record(watch.vouched_time(since.map(n => minute(n)), minute(now), 3m), minute(now))
}

test "time counts from one check-in to the next, up to the limit" {
  var watch = Watch {}
  expect check_in(edit watch, 0, 5) is none and watch.watched == 0s
  expect check_in(edit watch, 5, 8) is none and watch.watched == 3m
  expect check_in(edit watch, 8, 12) is none and watch.watched == 3m
}

test "an agent whose reply was lost still vouches for the time since" {
  var watch = Watch { last_check_in: minute(5) }
  _ = check_in(edit watch, 4, 6)
  expect watch.watched == 1m
}

test "nothing counts after a restart of the agent, a restored backup or a clock set back" {
  var watch = Watch { last_check_in: minute(5) }
  (since, now) = each((none, 6), (some(6), 7), (some(4), 4))
  _ = check_in(edit watch, since, now)
  expect watch.watched == 0s
}

test "breaks in a row are reported as one, once" {
  var watch = Watch { last_check_in: minute(0) }
  expect check_in(edit watch, 0, 10) is none
  expect check_in(edit watch, none, 11) is none
  expect check_in(edit watch, 11, 12) == some(Span { from: minute(0), until: minute(11) })
  expect check_in(edit watch, 12, 13) is none
  expect watch.watched == 2m
}

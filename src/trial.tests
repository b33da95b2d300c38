fn hour(n: Int) -> Moment { Moment.epoch() + 1h * n }

// Runs a two-day trial from hour 12 to 60, whose likely date is from hour 24 to 48. Returns how and
// when it ends, if the hours in `unwatched` don't count.
fn outcome(unwatched: [Int]) -> (Verdict, Int) {
  var trial = Trial {
    plan: Plan { stage: :two_days, starts: hour(12), ends: hour(60), dates: [1] },
  }

  var at = 12
  loop {
    verdict = trial.record(hour(at), hour(at + 1), if unwatched.has(at) { none } else { some(1h) })
    at += 1
    if verdict is not :undecided { return (verdict, at) }
  }
}

expect outcome([]) == (:passed, 60)

test "time that wasn't watched is made up, for twelve hours at most" {
  expect outcome([12, 23, 48]) == (:passed, 63)
  expect outcome(List.filled_by(12, i => 48 + i)) == (:passed, 72)
  expect outcome(List.filled_by(13, i => 48 + i)) == (:inconclusive(:too_little_time_watched), 61)
}

test "a pass or a missed date comes before the time that was lost" {
  plan = Plan { stage: :two_days, starts: hour(12), ends: hour(60), dates: [1] }
  var passing = Trial { plan, paused: 47h }, missing = Trial { plan }
  expect passing.record(hour(72), hour(73), 1h) == :passed
  expect missing.record(hour(12), hour(25), none) == :inconclusive(:likely_date_not_watched)
}

test "no part of a likely date can be made up" {
  at = each(24..48)
  expect outcome([at]) == (:inconclusive(:likely_date_not_watched), at + 1)
}

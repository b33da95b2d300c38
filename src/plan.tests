import ./dates { day_at, moment_at }

const monday = "2027-03-01T09:00:00Z"

fn outlook_of(callers: [Str]) -> Outlook {
  var outlook = Outlook {}
  for dates in callers { outlook.add_caller(dates.words().map(date => day_at(date))) }
  outlook
}

// Returns the start, the end and the dates, with times cut to the hour.
fn planned(stage: Stage, callers: [Str], taken: [Span] = []) -> Text {
  plan = choose(stage, outlook_of(callers), moment_at(monday), taken)
  dates = plan.dates.map(day => " {Date.from_day_number(day)}").join("")
  "{time.format(plan.starts)[..13]} to {time.format(plan.ends)[..13]}{dates}"
}

test "with no known use, the longer trials take in the month's end and the quarter's turn" {
  expect planned(:one_hour, []) == "2027-03-01T09 to 2027-03-01T10"
  expect planned(:two_days, []) == "2027-03-01T09 to 2027-03-03T09"
  expect planned(:one_week, []) == "2027-03-28T00 to 2027-04-04T00 2027-03-31"
  expect planned(:five_weeks, []) == "2027-03-24T00 to 2027-04-28T00 2027-03-31 2027-04-01"
}

const fridays = "2027-01-01 2027-01-08 2027-01-15 2027-01-22 2027-01-29"
const tuesdays = "2027-01-05 2027-01-12 2027-01-19 2027-01-26"
const tenths = "2026-11-10 2026-12-10 2027-01-10"

test "a short trial goes where the strongest pattern is" {
  expect planned(:two_days, [tuesdays, fridays]) == "2027-03-04T12 to 2027-03-06T12 2027-03-05"
  expect planned(:one_week, [tenths]) == "2027-03-07T00 to 2027-03-14T00 2027-03-10"
}

test "the last trial stretches to a quarterly pattern, or to a quarter after a single use" {
  uses_seen = each("2026-08-20 2026-11-20", "2026-11-20")
  expect planned(:five_weeks, [uses_seen, tenths])
    == "2027-03-24T00 to 2027-05-28T00 2027-03-31 2027-04-01 2027-04-10 2027-05-20"
}

test "a trial that would clash waits for the next likely date" {
  taken = Span { from: moment_at("2027-03-14T11:00:00Z"), until: moment_at("2027-03-15T00:00:00Z") }
  expect planned(:one_week, [tenths], [taken]) == "2027-04-07T00 to 2027-04-14T00 2027-04-10"
}

test "every plan is long enough, keeps clear, and has its dates well inside" (
  stage: Stage,
  seen: List<Rhythm>,
  suspected: List<u16>,
  second: u32,
  busy: List<(u8, u8)>,
) {
  earliest = Moment.epoch() + 1s * second
  taken = busy.map(((day, hours)) => {
    Span { from: earliest + 24h * day, until: earliest + 24h * day + 1h * hours + 1h }
  })

  outlook = Outlook {
    times_seen: Map.of(seen, rhythm => (rhythm, 1)),
    suspected: Set.of(suspected.map(day => Rhythm.suggested_by(day, :quarterly))),
  }

  plan = choose(stage, outlook, earliest, taken)
  expect plan.stage == stage and plan.starts >= earliest
  expect taken.all(span => span.until <= plan.starts or plan.ends + 12h <= span.from)
  for day in plan.dates {
    expect plan.starts + 12h <= Moment.epoch() + 24h * day <= plan.ends - 24h
  }

  if stage is :five_weeks {
    expect 840h <= plan.ends - plan.starts <= 24h * 106
    for rhythm in seen + outlook.suspected.keys() {
      expect plan.dates.any(day => rhythm.falls_on(day))
    }
  } else {
    expect plan.ends - plan.starts == stage.length
  }
}

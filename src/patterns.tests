import random
import time { Date }
import ./dates { day_at }
import ./rhythm { Cadence }

fn days_at(dates: Str) -> List<DayNumber> { dates.words().map(date => day_at(date)) }

fn rhythms_in(days: [DayNumber]) -> List<Rhythm> { find(days).patterns.map(found => found.rhythm) }

fn days_of(rhythms: [Rhythm], from: Int, count: Int) -> List<DayNumber> {
  var days = List<DayNumber>()
  for day in from..from + count {
    if rhythms.any(rhythm => rhythm.falls_on(day)) { days.push(day) }
  }

  days
}

expect find([]) == Findings { patterns: [], one_offs: [] }

test "a year of any one rhythm gives just that rhythm" (rhythm: Rhythm, from: u16) {
  days = days_of([rhythm], from, 366)
  found = find(days)
  expect found.one_offs.is_empty() and found.patterns.size == 1
  expect found.patterns[0].times_seen == days.size
  expect found.patterns[0].last_seen == days[days.size - 1]

  // Day 30 can't be told from the month's end if those months all have 30 days or fewer.
  expect found.patterns[0].rhythm.cadence() == rhythm.cadence()
  expect days.all(day => found.patterns[0].rhythm.falls_on(day))
}

// Four years take in every run of month lengths, with and without a leap day.
test "a job's first few runs give a pattern that falls on every one of them" {
  day = each(1..32)
  (job, fewest) = each(
    (Rhythm.monthly(day), 3),
    (Rhythm.quarterly(1, day), 2),
    (Rhythm.quarterly(2, day), 2),
    (Rhythm.quarterly(3, day), 2),
  )

  runs = days_of([job], day_at("2026-01-01"), 4 * 365)
  for count in fewest..fewest + 4 {
    for first in 0..=runs.size - count {
      seen = runs[first..first + count]
      [found] = rhythms_in(seen) else panic("there's one pattern")
      expect found.cadence() == job.cadence() and seen.all(run => found.falls_on(run))
    }
  }
}

test "one caller's three jobs are told apart" {
  jobs: List<Rhythm> = [:weekly(2), :monthly(31), :quarterly(1, 15)]
  expect rhythms_in(days_of(jobs, day_at("2026-07-01"), 243)) == jobs

  // March 31 and June 30 are Tuesdays, so the month ends before them aren't three months running.
  expect rhythms_in(days_of(jobs, day_at("2026-01-01"), 365))
    == [:weekly(2), :monthly(31), :quarterly(2, 31), :quarterly(1, 31), :quarterly(1, 15)]
}

test "daily use is weekly on every day, and nothing else" {
  found = rhythms_in(List.filled_by<DayNumber>(400, day => day))
  expect found.size == 7 and found.all(rhythm => rhythm is :weekly(_))
}

test "a weekly job may miss a week" {
  mondays = days_at("2026-12-07 2026-12-14 2026-12-21 2027-01-04 2027-01-11")
  expect find(mondays).patterns
    == [Pattern { rhythm: :weekly(1), times_seen: 5, last_seen: day_at("2027-01-11") }]
}

test "a job that moves off weekends is found on its usual day" {
  expect rhythms_in(days_at("2026-07-01 2026-08-03 2026-09-01 2026-10-01 2026-11-02"))
    == [:monthly(1), :quarterly(1, 1)]
}

test "a steady job's late run, or its runs after a skipped month, count as that job's" {
  days = days_at("2026-01-10 2026-02-10 2026-03-10 " + each("2026-04-13", "2026-05-10 2026-06-10"))
  found = find(days)
  expect found.one_offs.is_empty()
  expect found.patterns[0]
    == Pattern { rhythm: :monthly(10), times_seen: days.size, last_seen: days[days.size - 1] }
}

test "a stray call beside a steady job's isn't counted as that job's" {
  expect find(days_at("2026-01-10 2026-02-10 2026-03-10 2026-03-13")) == Findings {
    patterns: [Pattern { rhythm: :monthly(10), times_seen: 3, last_seen: day_at("2026-03-10") }],
    one_offs: [day_at("2026-03-13")],
  }
}

test "a job on one weekday of the month is found, alone or beside a steady one" (from: u16) {
  (weekday, week) = (each(1..8), each(0..4))
  days = days_of([:weekly(weekday)], from, 366)
  monthly = days.filter(day => (Date.from_day_number(day).day - 1) / 7 == week)
  quarterly = monthly.filter(day => Date.from_day_number(day).month % 3 == 1)
  steady = if each(true, false) { days_of([:monthly((week * 7 + 10) % 28)], from, 366) } else { [] }
  for (runs, cadence) in [(monthly, Cadence.monthly), (quarterly, Cadence.quarterly)] {
    expect find((runs + steady).sorted()).patterns.any(found => {
      found.rhythm.cadence() == cadence
        and found.times_seen == runs.size
        and found.last_seen == runs[runs.size - 1]
    })
  }
}

test "two jobs of one cadence, a few days apart, are told apart" {
  expect find(days_at("2026-09-13 2026-10-10 2026-10-13 2026-11-10 2026-11-13 2026-12-10")).patterns
    == [
      Pattern { rhythm: :monthly(10), times_seen: 3, last_seen: day_at("2026-12-10") },
      Pattern { rhythm: :monthly(13), times_seen: 3, last_seen: day_at("2026-11-13") },
    ]

  // April 13 counts for both, since it starts the first of three bursts that are fitted to the
  // 10th.
  expect find(days_at("2026-04-13 2026-07-10 2026-07-13 2026-10-10")).patterns == [
    Pattern { rhythm: :quarterly(1, 10), times_seen: 3, last_seen: day_at("2026-10-10") },
    Pattern { rhythm: :quarterly(1, 13), times_seen: 2, last_seen: day_at("2026-07-13") },
  ]
}

test "a job on the day after a weekly one is found" {
  mondays = days_of([:weekly(1)], day_at("2026-04-01"), 120)
  expect rhythms_in((mondays + days_at("2026-04-14 2026-07-14")).sorted())
    == [:weekly(1), :quarterly(1, 14)]
}

test "a job on the 30th isn't taken for one at the month's end" {
  expect rhythms_in(days_at("2026-09-30 2026-10-30 2026-11-30")) == [:monthly(30)]
  expect rhythms_in(days_at("2026-03-30 2026-06-30 2026-09-30")) == [:quarterly(3, 30)]
}

test "the ends of two short months are taken for the last day" {
  expect rhythms_in(days_at("2026-06-30 2026-09-30")) == [:quarterly(3, 31)]
  expect rhythms_in(days_at("2026-11-30 2027-02-28")) == [:quarterly(2, 31)]
}

test "a job twice a month is two patterns" {
  days = days_of([:monthly(1), :monthly(15)], day_at("2026-04-01"), 180)
  expect rhythms_in(days) == [:monthly(15), :monthly(1)]
}

test "a quarterly job that takes three days is one pattern" {
  days = days_at("2026-07-02 2026-07-03 2026-07-04 2026-10-02 2026-10-03 2026-10-04")
  expect rhythms_in(days) == [:quarterly(1, 2)]
}

test "too few uses, or uneven ones, are no pattern" {
  days = days_at(
    each(
      "2026-01-05 2026-01-12 2026-01-19",
      "2026-01-05 2026-02-05",
      "2026-01-05 2026-02-20 2026-03-03 2026-08-30",
    )
  )

  expect find(days) == Findings { patterns: [], one_offs: days }
}

// A year and a half of one caller's days: a few jobs that come and go, and some stray calls.
fn drawn_log(edit rng: random.Rng) -> List<DayNumber> {
  from = day_at("2026-01-01") + rng.below(4 * 365)
  var days = List.filled_by<DayNumber>(rng.below(40), _ => from + rng.below(550))
  near = rng.below(31)
  for _ in 0..=rng.below(4) {
    day = (near + rng.below(7)) % 31 + 1
    job: Rhythm = match rng.below(8) {
      0 => :weekly(rng.below(7) + 1)
      1..=3 => :monthly(day)
      else => :quarterly(rng.below(3) + 1, day)
    }

    days += days_of([job], from + rng.below(200), 90 + rng.below(260))
  }

  Set.of(days).keys().sorted()
}

// Day `wanted` of the month that's this many after the date's.
fn months_on(date: Date, months: Int, wanted: Int) -> Date {
  (date.plus_months(months) else panic("it's in range")).with_day(wanted)
}

// The date's own day of the month, and any that its month is too short for if it's the last.
fn days_kept_by(date: Date) -> List<time.Day> {
  List.filled_by<time.Day>(31, i => i + 1).filter(wanted => date.with_day(wanted) == date)
}

fn is_in_monthly_run(date: Date, calls: Set<Date>) -> Bool {
  days_kept_by(date).any(wanted => {
    [-2, -1, 0].any(first => [0, 1, 2].all(n => calls.has(months_on(date, first + n, wanted))))
  })
}

// The rule for jobs that keep to their day, by the calendar. It asks nothing of a call that's on a
// weekly pattern's weekday, or that comes the day after another.
fn expect_steady_jobs_found(days: [DayNumber]) {
  found = rhythms_in(days)
  every_call = Set.of(days.map(day => Date.from_day_number(day)))
  calls = every_call.filter(date => {
    not found.has(:weekly(date.weekday())) and not days.has(date.day_number() - 1)
  })

  for date in calls {
    for wanted in days_kept_by(date) {
      if [1, 2].all(n => calls.has(months_on(date, n, wanted))) {
        expect found.has(:monthly(wanted))
      }

      next = months_on(date, 3, wanted)
      if calls.has(next) and not [date, next].all(call => is_in_monthly_run(call, every_call)) {
        // The ends of two short months fit the 30th as well as the last day.
        fitting = days_kept_by(date).filter(day => days_kept_by(next).has(day))
        expect fitting.any(day => found.has(:quarterly((date.month - 1) % 3 + 1, day)))
      }
    }
  }
}

test "no other calls hide or shift a job that keeps to its day" (seed: u32) {
  var rng = random.new(seed)
  for _ in 0..20 { expect_steady_jobs_found(drawn_log(edit rng)) }
}

test "a year of a monthly job and a quarterly one gives just those, however near they are" {
  (monthly, quarterly) = (Rhythm.monthly(each(1..28)), Rhythm.quarterly(each(1..4), each(1..28)))
  days = days_of([monthly, quarterly], day_at("2026-01-01"), 365)
  if days.size < 16 or days.any(day => days.has(day + 1)) { return }  // Their calls count as one.
  found = find(days).patterns.map(pattern => (pattern.rhythm, pattern.times_seen))
  expect found == [(monthly, 12), (quarterly, 4)]
}

// Each starts 84 to 98 days after the one before, and has any calls, however dense, up to 45 days
// before the next.
test "bursts that start a quarter apart give a quarterly pattern on their commonest day" (
  seed: u32,
) {
  var rng = random.new(seed), days = List<DayNumber>(), starts = List<DayNumber>()
  var start: DayNumber = day_at("2026-01-01") + rng.below(4 * 365)
  for _ in 0..2 + rng.below(10) {
    (gap, step) = (84 + rng.below(15), 1 + rng.below(7))
    starts.push(start)
    for day in start..=start + gap - 45 - rng.below(20) by step { days.push(day) }
    start += gap
  }

  found = rhythms_in(days)
  fits =
    starts.map(day => starts.count(other => Rhythm.suggested_by(day, :quarterly).falls_on(other)))
  expect found.any(rhythm => {
    rhythm is :quarterly(_, _) and starts.count(day => rhythm.falls_on(day)) == fits.max()
  })
}

test "a burst takes 45 days with no call, and a pattern takes starts 84 to 98 days apart" {
  (idle, apart) = (each(44, 45), each(83, 84, 98, 99))
  first = List.filled_by<DayNumber>(apart - idle + 1, day => day)
  found = rhythms_in(first + List.filled_by<DayNumber>(30, day => apart + day))
  expect found.count(rhythm => rhythm is :weekly(_)) == 7
  expect found.filter(rhythm => rhythm is not :weekly(_))
    == if idle == 45 and 84 <= apart <= 98 { [Rhythm.suggested_by(apart, :quarterly)] } else { [] }
}

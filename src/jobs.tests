// Recurring jobs that call a service. Their calendar is written apart from rhythm.stet's.
import time { Date }
import ./fleet { Fleet }
import ./lifecycle { Report }
import ./usage { Use }

type Weekday = Int where 1 <= it <= 7
type MonthOfQuarter = Int where 1 <= it <= 3

// Days 28 to 30 are sometimes a month's end, so old logs can't always tell those two apart.
type PlainDay = Int where 1 <= it <= 27

pub type Job = weekly(Weekday) | monthly(PlainDay) | month_end | quarterly(MonthOfQuarter, PlainDay)

pub fn Job.runs_on(self, date: Date) -> Bool {
  match self {
    :weekly(weekday) => date.weekday() == weekday
    :monthly(day) => date.day == day
    :month_end => date.plus_days(1)?.day == 1
    :quarterly(month, day) => date.month % 3 == month % 3 and date.day == day
  }
}

// Its latest runs, and just as many as README.md says that a pattern takes.
pub fn Job.old_logs(self, now: Moment) -> List<Use> {
  needed = match self {
    :weekly(_) => 4
    :monthly(_) | :month_end => 3
    :quarterly(_, _) => 2
  }

  var logs = List<Use>(), at = now
  while logs.size < needed {
    if @runs_on(time.date(at)) { logs.push(Use { caller: "{self}", at }) }
    at -= 24h
  }

  logs
}

type Drift = Int where -3 <= it <= 3

// Each quarter it may be a few days off, as for a weekend.
data Quarterly { month: MonthOfQuarter, day: time.Day, drifts: [Drift; 3] }

fn Quarterly.is_due(self, now: Moment) -> Bool {
  @drifts.any(drift => {
    date = time.date(now - 24h * drift)
    date.month % 3 == @month % 3
      and date == date.with_day(@day)
      and drift == @drifts[date.month / 3 % 3]
  })
}

// Unless there are old logs, only the job's latest run was seen. Each time that it finds the
// service off, the successor lifts the hold.
fn expect_never_retired(job: Quarterly, has_old_logs: Bool, days_later: Int) {
  var fleet = Fleet.nearly_observed(["fax"]), calls = List<Use>()
  fleet.now += 24h * days_later
  for days_ago in 0..400 {
    at = fleet.now - 24h * days_ago
    if job.is_due(at) and (has_old_logs or calls.is_empty()) {
      calls.push(Use { caller: "audit", at })
    }
  }

  _ = fleet.send("fax", Report { ..fleet.faithful_report("fax"), calls })
  for tick in 1..=8 * 400 {
    fleet.now += 3h
    if tick % 8 == 0 and job.is_due(fleet.now) {
      expect fleet.call("fax", "audit") == :run
      fleet.lift_holds("fax")
    } else {
      expect fleet.check_in("fax") != :retire
    }
  }
}

test "a service that a quarterly job needs is never retired" (
  job: Quarterly,
  has_old_logs: Bool,
  days_later: u8,
) {
  set_time_limit(120s)
  expect_never_retired(job, has_old_logs, days_later)
}

// From May 1, the last trial would end on July 28 if that one use were ignored.
test "nor is it if the job has been seen just once, and is next due soon after the trials" {
  expect_never_retired(Quarterly { month: 1, day: 30, drifts: [0, 0, 0] }, false, 61)
}

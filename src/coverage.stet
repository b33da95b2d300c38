// The store's rules about likely dates. Between them they say that a trial only passes if all of
// each such date was paused and watched: the plan has its dates inside it, the trial starts before
// the first, and each check-in until its end accounts for the time since the one before.
//
// Like progress.stet, this shares none of the decisions that it checks.
import time { Date, DayNumber }
import ./plan { Plan }
import ./service { Service }

fn midnight(day: DayNumber) -> Moment { Moment.epoch() + 24h * day }

// A trial may start this late, and still be in time for its dates.
const lead = 12h

pub fn starts_quarter(day: DayNumber) -> Bool {
  date = Date.from_day_number(day)
  date.month is 1 | 4 | 7 | 10 and date.day == 1
}

pub fn ends_quarter(day: DayNumber) -> Bool {
  date = Date.from_day_number(day)
  (date.month, date.day) is (3, 31) | (6, 30) | (9, 30) | (12, 31)
}

pub fn is_inside(day: DayNumber, starts: Moment, ends: Moment) -> Bool {
  starts + lead <= midnight(day) and midnight(day) + 24h <= ends
}

pub fn has_likely_dates(plan: Plan) -> Bool {
  plan.dates.all(day => is_inside(day, plan.starts, plan.ends)) and match plan.stage {
    :one_hour | :two_days => true
    :one_week => not plan.dates.is_empty()
    :five_weeks => {
      plan.dates.any(day => ends_quarter(day)) and plan.dates.any(day => starts_quarter(day))
    }
  }
}

pub fn plans_likely_dates(before: Service?, service: Service) -> Bool {
  :scheduled(plan) = service.phase else return true
  before?.phase == service.phase or has_likely_dates(plan)
}

// The times are in either order, since the clock may have been set back.
pub fn has_no_date_between(plan: Plan, one: Moment, other: Moment) -> Bool {
  (from, until) = (min(one, other), max(one, other))
  plan.dates.all(day => until <= midnight(day) or midnight(day) + 24h <= from)
}

// This is a check-in, and the time since the last was paused and watched, or had no likely date.
fn misses_no_date(plan: Plan, was: Service, service: Service, now: Moment) -> Bool {
  if service.watch.last_check_in != now { return false }
  last = was.watch.last_check_in else now
  is_watched = service.watch.watched == was.watch.watched + (now - last)
  (is_watched and was.is_paused and service.is_paused) or has_no_date_between(plan, last, now)
}

pub fn watches_likely_dates(before: Service?, service: Service, now: Moment) -> Bool {
  was = before else return true
  match (was.phase, service.phase) {
    (:scheduled(plan), :on_trial(_)) =>
      service.watch.last_check_in == now and now <= plan.starts + lead
    (:on_trial(trial), :on_trial(_)) => {
      service.watch.last_check_in == was.watch.last_check_in
        or misses_no_date(trial.plan, was, service, now)
    }
    (:on_trial(trial), :scheduled(next)) => {
      next.stage == trial.plan.stage or misses_no_date(trial.plan, was, service, now)
    }
    (:on_trial(trial), :retired) => misses_no_date(trial.plan, was, service, now)
    else => true
  }
}

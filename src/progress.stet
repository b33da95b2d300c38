// How one change may move a service toward retirement. The store's rules ask these of every change,
// to check what a check-in does, and so they share none of its decisions.
import ./plan { Stage }
import ./service { Service }
import ./trial { Trial }
import ./watch { Span, Watch }

fn last_told(service: Service) -> Int {
  service.untold_change?.last_told_seconds else service.check_in_seconds
}

// How long its agent may go between its last check-in and the next.
fn longest_gap(service: Service) -> Duration {
  if service.untold_change?.agent_was_silent == true { return 3s * last_told(service) }
  3s * max(last_told(service), service.check_in_seconds)
}

// The most time that a change made at `now` may count: the time since the last check-in, if this
// is the next one and the agent hasn't missed three.
fn most_to_count(was: Service, service: Service, now: Moment) -> Duration {
  last = was.watch.last_check_in else return 0s
  is_prompt = 0s <= now - last <= longest_gap(was)
  if is_prompt and service.watch.last_check_in == now { now - last } else { 0s }
}

fn most_paused(was: Service, service: Service, now: Moment) -> Duration {
  if was.is_paused and service.is_paused { most_to_count(was, service, now) } else { 0s }
}

fn time_paused(service: Service) -> Duration {
  if service.phase is :on_trial(trial) { trial.paused } else { 0s }
}

pub fn counts_no_silence(before: Service?, service: Service, now: Moment) -> Bool {
  was = before else return service.watch.watched == 0s and service.watch.quiet == 0s

  // Redating the last check-in would hide a silence from the next one.
  last = service.watch.last_check_in
  if last != was.watch.last_check_in and last != now { return false }

  most = most_to_count(was, service, now)
  service.watch.watched <= was.watch.watched + most
    and service.watch.quiet <= was.watch.quiet + most
    and time_paused(service) <= time_paused(was) + most_paused(was, service, now)
}

// Only a check-in tells an agent of its interval, or ends its silence.
pub fn excuses_no_silence(was: Service, service: Service, now: Moment) -> Bool {
  last = service.watch.last_check_in else return true
  if last == now and service.untold_change is none { return true }
  was.watch.last_check_in == last
    and last_told(service) == last_told(was)
    and (now - last <= longest_gap(was) or now - last > longest_gap(service))
}

// Time that a check-in doesn't count as watched is part of a break, which is `added` to the record
// as it ends. So is all the time before the first check-in.
pub fn records_silence(was: Watch, watch: Watch, added: Span?, now: Moment) -> Bool {
  if watch.last_check_in == was.last_check_in and watch.broken_since == was.broken_since {
    return true
  }

  last = was.last_check_in else return added == Span { from: Moment.epoch(), until: now }
  if watch.broken_since is some(from) { return from == (was.broken_since else last) }
  if watch.watched != was.watched + (now - last) { return false }
  added == Span { from: was.broken_since else return true, until: last }
}

// These are README.md's lengths. The planner has its own, so that a slip there can't loosen the
// rule.
table least_pause(stage: Stage) -> Duration {
  :one_hour   => 1h
  :two_days   => 24h * 2
  :one_week   => 24h * 7
  :five_weeks => 24h * 35
}

fn is_complete(trial: Trial, was: Service, service: Service, now: Moment) -> Bool {
  paused = trial.paused + most_paused(was, service, now)
  now >= trial.plan.ends
    and paused >= max(least_pause(trial.plan.stage), trial.plan.ends - trial.plan.starts)
}

// `owes_resume` is set by any order to switch off, and only cleared by a check-in that reports the
// service running. Nothing but a check-in says whether it's paused.
pub fn tracks_pause(before: Service?, service: Service, now: Moment) -> Bool {
  is_check_in = service.watch.last_check_in == now
  if service.is_paused != (before?.is_paused else false) and not is_check_in { return false }
  if service.owes_resume { return true }
  if service.phase is :on_trial(_) | :retired { return false }
  before?.owes_resume != true or (is_check_in and not service.is_paused)
}

// An earlier release began its switch-off, and saved neither the date nor the agent's last answer.
// The next two rules need those, so they ask less until a check-in has filled them in.
fn has_undated_switch_off(service: Service) -> Bool {
  service.owes_resume and service.off_since is none
}

// A switch-off is dated as it begins, keeps that date, and is `added` to the record as it ends.
pub fn records_switch_off(before: Service?, service: Service, added: Span?, now: Moment) -> Bool {
  match before {
    some(was) if has_undated_switch_off(was) => true
    some(was) if was.owes_resume and service.owes_resume => service.off_since == was.off_since
    some(was) if was.owes_resume => added?.from == was.off_since and added?.until == now
    else => not service.owes_resume or service.off_since == now
  }
}

// After a check-in, a service is stuck if it's still in a switch-off, says that it's paused, and
// has been answered `run` twice in a row.
pub fn settles_stuck(was: Service, service: Service) -> Bool {
  is_told_to_run = service.phase is not :on_trial(_) and service.phase is not :retired
  if service.was_told_to_run != is_told_to_run { return false }
  is_stuck = was.owes_resume and service.is_paused and was.was_told_to_run and is_told_to_run
  has_undated_switch_off(was) or service.is_stuck == is_stuck
}

pub fn tracks_stuck(was: Service, service: Service, now: Moment) -> Bool {
  (service.is_stuck == was.is_stuck and service.was_told_to_run == was.was_told_to_run)
    or (service.watch.last_check_in == now and settles_stuck(was, service))
}

// None of the service's times has grown.
pub spec fn counts_nothing(was: Service, service: Service) -> Bool {
  service.watch.watched == was.watch.watched
    and service.watch.quiet <= was.watch.quiet
    and time_paused(service) <= time_paused(was)
}

// It's running, and has all of its quiet time and its trials ahead of it.
pub fn is_back_at_start(service: Service) -> Bool {
  service.phase is :observing | :held and service.watch.quiet == 0s
}

// Whether the service may have been switched off on our orders at any time since its last check-in.
pub fn may_have_been_off(before: Service?) -> Bool {
  was = before else return false
  was.phase is :on_trial(_) | :retired or was.owes_resume
}

pub fn skips_no_step(before: Service?, service: Service, now: Moment) -> Bool {
  was = before else return service.phase is :observing
  match (was.phase, service.phase) {
    (:held, :observing) => is_back_at_start(service)
    (_, :observing | :held) | (:retired, :retired) => true
    (:observing, :scheduled(plan)) => {
      plan.stage is :one_hour
        and service.watch.watched >= 24h * 92
        and service.watch.quiet >= 24h * 14
    }
    (:scheduled(earlier), :scheduled(plan)) => plan.stage == earlier.stage
    (:scheduled(plan), :on_trial(trial)) => trial.plan == plan and now >= plan.starts
    (:on_trial(earlier), :on_trial(trial)) => trial.plan == earlier.plan
    (:on_trial(trial), :scheduled(plan)) => {
      plan.stage == trial.plan.stage
        or (Int(plan.stage) == Int(trial.plan.stage) + 1 and is_complete(trial, was, service, now))
    }
    (:on_trial(trial), :retired) => {
      trial.plan.stage is :five_weeks and is_complete(trial, was, service, now)
    }
    else => false
  }
}

// Every new plan gives two days' notice. If it replaces one that wasn't due yet, it's no later and
// no shorter.
pub fn plans_fairly(before: Service?, service: Service, now: Moment) -> Bool {
  :scheduled(plan) = service.phase else return true
  if before?.phase is some(:scheduled(earlier)) {
    if plan == earlier { return true }
    is_shorter = plan.ends - plan.starts < earlier.ends - earlier.starts
    if now < earlier.starts and (plan.starts > earlier.starts or is_shorter) { return false }
  }

  plan.starts >= now + 24h * 2
}

// What a check-in does to a service. calls.stet handles one that reports uses, and trials.stet one
// that doesn't.
import ./calls
import ./coverage
import ./earlier_releases
import ./expectations
import ./progress
import ./service { Order }
import ./silences
import ./state { State }
import ./switch_offs
import ./trials
import ./usage { Use }

pub data Report { since: Moment?, is_paused: Bool, calls: List<Use> }

pub fn check_in(edit state: State, name: Str, report: Report, now: Moment) -> Order {
  // Rule 1: a check-in obeys every hold, and lifts none.
  claim if (old state).respects_holds() and (old state).has_hold(name) { result is :run }
  claim state.keeps_holds_of(old state)

  // Rule 2: a service waits for its expected uses. An entry only goes if it's missed (rule 3), or
  // else a use replaces a pattern's or comes within a colleague's window.
  claim if (old state).awaits_expected_uses() { state.awaits_expected_uses() }
  claim every key: (Text, Text) {
    if (old state).expected_uses.row(key) is some(entry) and state.expected_uses.row(key) is none {
      key.0 == name
        and state.services.row(name) is some(after)
        and (expectations.may_be_missed(state, name, after.watch, entry.date, now)
          or any call in report.calls {
            entry.source is :pattern(_, _) or expectations.is_in_window(call.at, entry.date)
          })
    }
  }

  // Rule 3: nothing counts without `since`, by which the agent says that it has missed nothing. The
  // store's rules can't see it.
  claim if (old state).services.row(name) is some(was)
      and state.services.row(name) is some(after)
      and not (report.since is some(since)
        and was.watch.last_check_in is some(last)
        and since <= last) {
    progress.counts_nothing(was, after)
  }

  // Rule 4: callers are recorded, and no service is paused beside a rival that's on trial or stuck.
  claim every call in report.calls { state.knows_caller(name, call.caller) }
  claim if (old state).keeps_trials_apart() { state.keeps_trials_apart() }
  claim state.starts_trials_apart(old state)
  claim if result is :pause { not state.has_stuck_rival(name) }
  claim if (old state).services.row(name) is some(was) and state.services.row(name) is some(after) {
    progress.settles_stuck(was, after) and after.is_stuck == state.has_stuck(name)
  }

  // Rule 5: a use starts the trials over, and holds a service that it may have found off. It counts
  // even if it's been reported before, and so changes no caller's row.
  claim if not report.calls.is_empty() {
    result is :run and state.services.row(name) is some(used) and progress.is_back_at_start(used)
  }

  claim every call in report.calls {
    if (old state).was_off_at(name, call.at) { state.is_held(name) }
  }

  claim if not report.calls.is_empty()
      and progress.may_have_been_off((old state).services.row(name)) {
    state.holds.count_in(:under(name)) > 0
  }

  // Rule 6: a last trial has a date for every pattern.
  claim if (old state).plans_for_patterns() { state.plans_for_patterns() }

  // Rule 7: no trial goes on once it has lost more than 12 hours.
  claim if state.services.row(name)?.phase is some(:on_trial(trial)) {
    now - trial.plan.starts - trial.paused <= 12h
  }

  // The other claims only help proofs. These four repeat what the store's rules ask of every
  // change, which keeps those proofs short.
  claim state.keeps_history_of(old state) and state.keeps_owners_of(old state)
  claim if state.services.row(name) is some(after) {
    coverage.watches_likely_dates((old state).services.row(name), after, now)
  }

  claim if (old state).services.row(name) is some(was) and state.services.row(name) is some(after) {
    silences.are_recorded(old state, state, name, was.watch, after.watch, now)
  }

  claim if state.services.row(name)?.phase == :retired
      and (old state).services.row(name)?.phase != :retired {
    state.retirements.count_in(:under(name)) > (old state).retirements.count_in(:under(name))
  }

  // These three tell the callers' proofs what's left alone, and what's saved.
  claim if report.calls.is_empty() { identical(state.callers, (old state).callers) }
  claim state.services.differs_only_at((old state).services, name)
  claim state.services.row(name) is some(after)
    and after.is_paused == report.is_paused
    and after.untold_change is none
    and result == after.phase.order()

  var service = state.service(name)
  earlier_releases.date_switch_off(edit service, name, state.history)
  last = service.watch.last_check_in else now
  vouched = service.watch.vouched_time(report.since, now, service.silence_limit())
  paused = if service.is_paused and report.is_paused { vouched } else { none }
  silences.record(edit state, name, edit service.watch, vouched, now)

  if not report.calls.is_empty() {
    service.watch.quiet = 0s
    service.phase = calls.handle(edit state, name, service, report.calls, now)
    expectations.settle(edit state, name, service.watch, now)
  } else {
    expectations.settle(edit state, name, service.watch, now)
    service.phase = trials.advance(edit state, name, service, last, now, paused)
  }

  order = service.phase.order()
  service.drops_seen = state.dropped_plans.size()
  service.untold_change = none
  switch_offs.record(edit state, name, edit service, report.is_paused, now)
  state.services.put(name, service)
  prove every one: Text {
    every other: Text {
      if one != name and other != name and state.share_a_caller(one, other) {
        (old state).share_a_caller(one, other)
      }
    }
  }

  prove if state.has_on_trial(name) { identical(state.callers, (old state).callers) }
  prove if (old state).keeps_trials_apart() and state.has_on_trial(name) {
    every other: Text {
      if other != name and state.has_on_trial(other) { not state.share_a_caller(name, other) }
    }
  }

  order
}

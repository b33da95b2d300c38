// What check-ins, holds and expected uses do to a service.
import time { DayNumber }
import ./coverage
import ./expectations
import ./expected_use { Addition, ExpectedUse, ExpectedUseSummary }
import ./history { Lifting }
import ./hold { Hold, Note, Person }
import ./progress
import ./service { Order, Phase, Service }
import ./silences
import ./state { State }
import ./switch_offs
import ./trials
import ./usage { Usage, Use, unidentified }

pub data Report { since: Moment?, is_paused: Bool, calls: List<Use> }

pub fn check_in(edit state: State, name: Str, report: Report, now: Moment) -> Order {
  // A use counts even if it's been reported before, and so changes no caller's row.
  claim if not report.calls.is_empty() {
    result is :run and state.services.row(name) is some(used) and progress.is_back_at_start(used)
  }

  claim every call in report.calls {
    if (old state).was_off_at(name, call.at) { state.is_held(name) }
  }

  claim every call in report.calls { state.knows_caller(name, call.caller) }
  claim if (old state).respects_holds() and (old state).has_hold(name) { result is :run }
  claim every key: (Text, Text) {
    if (old state).holds.row(key) is some(hold) { state.holds.row(key) == hold }
  }

  claim if (old state).keeps_trials_apart() { state.keeps_trials_apart() }
  claim state.starts_trials_apart(old state)
  claim if result is :pause { not state.has_stuck_rival(name) }
  claim if state.services.row(name)?.phase is some(:on_trial(trial)) {
    now - trial.plan.starts - trial.paused <= 12h
  }

  claim if (old state).plans_for_patterns() { state.plans_for_patterns() }
  claim if (old state).awaits_expected_uses() { state.awaits_expected_uses() }

  // An entry is missed, or else a use replaces a pattern's or comes within a colleague's window.
  claim every key: (Text, Text) {
    if (old state).expected_uses.row(key) is some(entry) and state.expected_uses.row(key) is none {
      key.0 == name
        and state.services.row(name) is some(after)
        and (expectations.may_be_missed(state, name, after.watch, entry.date, now)
          or any call in report.calls {
            entry.source is :pattern(_, _) or expectations.is_in_window(call.at, entry.date)
          })
    }
  }

  // The store can't see `since`, by which the agent says that it has missed nothing.
  claim if (old state).services.row(name) is some(was)
      and state.services.row(name) is some(after)
      and not (report.since is some(since)
        and was.watch.last_check_in is some(last)
        and since <= last) {
    progress.counts_nothing(was, after)
  }

  claim if (old state).services.row(name) is some(was) and state.services.row(name) is some(after) {
    progress.settles_stuck(was, after) and after.is_stuck == state.has_stuck(name)
  }

  // The store's rules ask the same of every change. Stating them here keeps their proofs short.
  claim if state.services.row(name) is some(after) {
    coverage.watches_likely_dates((old state).services.row(name), after, now)
  }

  claim if not report.calls.is_empty()
      and progress.may_have_been_off((old state).services.row(name)) {
    state.holds.count_in(:under(name)) > 0
  }

  claim state.keeps_history_of(old state) and state.keeps_owners_of(old state)
  claim if (old state).services.row(name) is some(was) and state.services.row(name) is some(after) {
    silences.are_recorded(old state, state, name, was.watch, after.watch, now)
  }

  claim if state.services.row(name)?.phase == :retired
      and (old state).services.row(name)?.phase != :retired {
    state.retirements.count_in(:under(name)) > (old state).retirements.count_in(:under(name))
  }

  claim if report.calls.is_empty() { identical(state.callers, (old state).callers) }
  claim state.services.differs_only_at((old state).services, name)
  claim state.services.row(name) is some(after)
    and after.is_paused == report.is_paused
    and after.untold_change is none
    and result == after.phase.order()

  var service = state.service(name)
  switch_offs.fill_in_from_history(edit service, name, state.history)
  last = service.watch.last_check_in else now
  vouched = service.watch.vouched_time(report.since, now, service.silence_limit())
  paused = if service.is_paused and report.is_paused { vouched } else { none }
  silences.record(edit state, name, edit service.watch, vouched, now)

  if not report.calls.is_empty() {
    service.watch.quiet = 0s
    service.phase = handle_calls(edit state, name, service, report.calls, now)
    expectations.settle(edit state, name, service.watch, now)
  } else {
    expectations.settle(edit state, name, service.watch, now)
    service.phase = trials.advance(edit state, name, service, last, now, paused)
  }

  order = service.phase.order()
  service.drops_seen = state.dropped_plans.size()
  service.untold_change = none
  switch_offs.record(edit state, name, edit service, report.is_paused, now)
  state.services.put(name, service)
  prove every one: Text {
    every other: Text {
      if one != name and other != name and state.share_a_caller(one, other) {
        (old state).share_a_caller(one, other)
      }
    }
  }

  prove if (old state).keeps_trials_apart() and state.has_on_trial(name) {
    every other: Text {
      if other != name and state.has_on_trial(other) { not state.share_a_caller(name, other) }
    }
  }

  order
}

// Returns the phase after a check-in that reports these uses.
fn handle_calls(
  edit state: State,
  name: Str,
  service: Service,
  calls: [Use],
  now: Moment,
) -> Phase {
  proved require if state.services.row(name)?.off_since is some(from) { service.off_since == from }
  claim result is :held or (result is :observing and service.phase is not :held)
  claim identical(state.services, (old state).services)
  claim every other: (Text, Text) {
    if other.0 != name { state.callers.row(other) == (old state).callers.row(other) }
  }

  claim result is :held or identical(state.holds, (old state).holds)
  claim every call in calls {
    if (old state).was_off_at(name, call.at) {
      result is :held and state.holds.count_in(:under(name)) > 0
    }
  }

  claim if not calls.is_empty() and service.may_miss_calls() {
    state.holds.count_in(:under(name)) > 0
  }

  claim every key: (Text, Text) {
    if key.0 != name or (old state).holds.row(key) is not none {
      state.holds.row(key) == (old state).holds.row(key)
    }
  }

  claim state.keeps_history_of(old state)
  claim every key: (Text, Text) {
    if key.0 != name {
      state.expected_uses.row(key) == (old state).expected_uses.row(key)
    }
  }

  claim every key: (Text, Text) {
    if (old state).expected_uses.row(key) is some(entry) and entry.source is :colleague(_) {
      state.expected_uses.row(key) == entry
        or (state.expected_uses.row(key) is none
          and any call in calls { expectations.is_in_window(call.at, entry.date) })
    }
  }

  record_calls(edit state, name, calls)
  expectations.renew(edit state, name, calls, now)
  expected = expectations.close_those_that_came(edit state, name, calls, now)
  reason = reason_to_hold(state, name, service, calls)
    else expected.map(call => "Used by {call.who()} on {time.date(call.at)}, as expected.")
  after_call(edit state, name, service.phase, reason, now)
}

// Returns the note for a hold, if one of these uses may have found the service switched off.
fn reason_to_hold(state: State, name: Str, service: Service, calls: [Use]) -> Text? {
  if switch_offs.first_missed(state, name, service.off_since, calls) is some(missed) {
    return "Called by {missed.who()} while switched off."
  }

  if not service.may_miss_calls() { return none }
  first = try calls.first()
  "A use by {first.who()} on {time.date(first.at)} was reported during a switch-off."
}

// Any use starts the trials over. If it found the service switched off, or a colleague expected it,
// someone needed it, and so it's held until the successor has looked into that.
fn after_call(edit state: State, name: Str, phase: Phase, reason: Text?, now: Moment) -> Phase {
  claim result is :observing | :held
  claim if reason is not none { result is :held and state.holds.count_in(:under(name)) > 0 }
  claim every key: (Text, Text) {
    if key.0 != name or (old state).holds.row(key) is not none {
      state.holds.row(key) == (old state).holds.row(key)
    }
  }

  note = reason else {
    trials.note_interruption(edit state, name, phase, now)
    return if phase is :held { :held } else { :observing }
  }

  // One hold is enough for all the calls to a service that's slow to come back.
  if phase is :held and state.holds.all().under(name).values().any(hold => hold.kind is :call) {
    return :held
  }

  hold = Hold { kind: :call, by: none, note, placed_at: now }
  add_hold(edit state, name, phase, "call-{state.history.count_under(name)}", hold)
  :held
}

fn record_calls(edit state: State, name: Str, calls: [Use]) {
  claim every other: (Text, Text) {
    if other.0 != name { state.callers.row(other) == (old state).callers.row(other) }
  }

  claim every other: Text {
    if other != name {
      state.callers.count_in(:under(other)) == (old state).callers.count_in(:under(other))
    }
  }

  claim every call in calls { state.knows_caller(name, call.caller) }

  for call in calls {
    // Refusing a caller that there's no room for could leave the service off when it's needed.
    has_room = state.callers.has((name, call.caller)) or not state.has_most_callers(name)
    key: (Text, Text) = (name, if has_room { call.caller } else { unidentified })
    var usage = state.callers.get(key) else Usage { first: call.at, last: call.at }
    usage.add(call.at)
    state.callers.put(key, usage)
  }
}

pub fn place_hold(edit state: State, name: Str, id: Str, hold: Hold) {
  var service = state.service(name)
  add_hold(edit state, name, service.phase, id, hold)
  service.phase = :held
  state.services.put(name, service)
}

fn add_hold(edit state: State, name: Str, phase: Phase, id: Str, hold: Hold) {
  state.holds.insert((name, id), hold)
  state.note(name, hold.placed_at, :hold_placed(hold))
  trials.note_interruption(edit state, name, phase, hold.placed_at)
}

// Once its last hold is gone, a service has to be quiet again, as if it had just been used.
pub fn lift_hold(edit state: State, name: Str, id: Str, by: Person, now: Moment) {
  hold = state.holds.get((name, id)) else panic("the hold is there")
  state.holds.remove((name, id))
  state.note(name, now, :hold_lifted(Lifting { hold, by }))
  if state.holds.count_under(name) > 0 { return }

  var service = state.service(name)
  service.phase = :observing
  service.watch.quiet = 0s
  state.services.put(name, service)
}

// Unlike a hold, this costs the service none of its quiet time.
pub fn expect_use(
  edit state: State,
  name: Str,
  id: Str,
  date: DayNumber,
  by: Person,
  note: Note,
  now: Moment,
) -> ExpectedUseSummary {
  require state.service(name).phase is not :retired

  added = Addition { by, added_at: now, history_position: state.history.count_under(name) }
  entry = ExpectedUse { date, source: :colleague(added) }
  summary = ExpectedUseSummary { ..entry.summary(id), note }
  state.expected_uses.insert((name, id), entry)
  state.note(name, now, :expected_use_added(summary))

  var service = state.service(name)
  trials.note_interruption(edit state, name, service.phase, now)
  if service.phase is not :held { service.phase = :observing }
  state.services.put(name, service)
  summary
}

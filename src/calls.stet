// What the uses in a check-in do to a service.
import time
import ./expectations
import ./hold { Hold }
import ./holds
import ./service { Phase, Service }
import ./state { State }
import ./switch_offs
import ./trials
import ./usage { Usage, Use, unidentified }

// Returns the phase after a check-in that reports these uses.
pub fn handle(edit state: State, name: Str, service: Service, calls: [Use], now: Moment) -> Phase {
  proved require if state.services.row(name)?.off_since is some(from) { service.off_since == from }
  claim result is :held or (result is :observing and service.phase is not :held)
  claim identical(state.services, (old state).services)
  claim state.leaves_others_alone(old state, name)
  claim state.keeps_holds_of(old state) and state.keeps_history_of(old state)
  claim result is :held or identical(state.holds, (old state).holds)
  claim every call in calls {
    if (old state).was_off_at(name, call.at) {
      result is :held and state.holds.count_in(:under(name)) > 0
    }
  }

  claim if not calls.is_empty() and service.may_be_off() { state.holds.count_in(:under(name)) > 0 }

  claim every key: (Text, Text) {
    if (old state).expected_uses.row(key) is some(entry) and entry.source is :colleague(_) {
      state.expected_uses.row(key) == entry
        or (state.expected_uses.row(key) is none
          and any call in calls { expectations.is_in_window(call.at, entry.date) })
    }
  }

  record(edit state, name, calls)
  expectations.renew(edit state, name, calls, now)
  expected = expectations.close_those_that_came(edit state, name, calls, now)
  reason = reason_to_hold(state, name, service, calls)
    else expected.map(call => "Used by {call.who()} on {time.date(call.at)}, as expected.")
  after_call(edit state, name, service.phase, reason, now)
}

fn record(edit state: State, name: Str, calls: [Use]) {
  claim state.leaves_others_alone(old state, name)
  claim every call in calls { state.knows_caller(name, call.caller) }

  for call in calls {
    // Refusing a caller that there's no room for could leave the service off when it's needed.
    has_room = state.callers.has((name, call.caller)) or not state.has_most_callers(name)
    key: (Text, Text) = (name, if has_room { call.caller } else { unidentified })
    var usage = state.callers.get(key) else Usage { first: call.at, last: call.at }
    usage.add(call.at)
    state.callers.put(key, usage)
  }
}

// Returns the note for a hold, if one of these uses may have found the service switched off.
fn reason_to_hold(state: State, name: Str, service: Service, calls: [Use]) -> Text? {
  if switch_offs.first_missed(state, name, service.off_since, calls) is some(missed) {
    return "Called by {missed.who()} while switched off."
  }

  if not service.may_be_off() { return none }
  first = try calls.first()
  "A use by {first.who()} on {time.date(first.at)} was reported during a switch-off."
}

// Any use starts the trials over. If it found the service switched off, or a colleague expected it,
// someone needed it, and so it's held until the successor has looked into that.
fn after_call(edit state: State, name: Str, phase: Phase, reason: Text?, now: Moment) -> Phase {
  claim result is :observing | :held
  claim if reason is not none { result is :held and state.holds.count_in(:under(name)) > 0 }
  claim state.leaves_others_alone(old state, name) and state.keeps_holds_of(old state)

  note = reason else {
    trials.note_interruption(edit state, name, phase, now)
    return if phase is :held { :held } else { :observing }
  }

  // One hold is enough for all the calls to a service that's slow to come back.
  if phase is :held and state.holds.all().under(name).values().any(hold => hold.kind is :call) {
    return :held
  }

  hold = Hold { kind: :call, by: none, note, placed_at: now }
  holds.add(edit state, name, phase, "call-{state.history.count_under(name)}", hold)
  :held
}

// What check-ins and holds do to a service.
import error
import ./history { Lifting }
import ./hold { Hold, Person }
import ./state { State }
import ./usage { Usage, Use, unidentified }

const max_callers = 2_000

pub data Report { since: Moment?, calls: List<Use> }

pub fn check_in(edit state: State, name: Str, report: Report, now: Moment) {
  var service = state.service(name)
  vouched = service.watch.vouched_time(report.since, now, service.silence_limit())
  if service.watch.record(vouched, now) is some(silence) {
    state.note(name, now, :agent_was_silent(silence))
  }

  record_calls(edit state, name, report.calls)
  if not report.calls.is_empty() { service.watch.quiet = 0s }

  state.services.put(name, service)
}

fn record_calls(edit state: State, name: Str, calls: [Use]) {
  for call in calls {
    key: (Text, Text) = (name, call.caller)
    if not state.callers.has(key) {
      if call.caller != unidentified and state.callers.count_under(name) >= max_callers {
        fail error.conflict("send further callers' uses with no name", code: "too_many_callers")
      }

      state.callers.insert(key, Usage { first: call.at, last: call.at })
    }

    _ = state.callers.update(key, usage => usage.add(call.at))
  }
}

pub fn place_hold(edit state: State, name: Str, id: Str, hold: Hold) {
  var service = state.service(name)
  service.phase = :held
  state.services.put(name, service)
  state.holds.insert((name, id), hold)
  state.note(name, hold.placed_at, :hold_placed(hold))
}

// Once its last hold is gone, a service has to be quiet again, as if it had just been used.
pub fn lift_hold(edit state: State, name: Str, id: Str, by: Person, now: Moment) {
  hold = state.holds.get((name, id)) else panic("the hold is there")
  state.holds.remove((name, id))
  state.note(name, now, :hold_lifted(Lifting { hold, by }))
  if state.holds.count_under(name) > 0 { return }

  var service = state.service(name)
  service.phase = :observing
  service.watch.quiet = 0s
  state.services.put(name, service)
}

// What a check-in does to a service.
import error
import ./state { State }
import ./usage { Usage, Use, unidentified }

const max_callers = 2_000

pub data Report { since: Moment?, calls: List<Use> }

pub fn check_in(edit state: State, name: Str, report: Report, now: Moment) {
  var service = state.services.get(name) else panic("a service that has an agent is never removed")
  vouched = service.watch.vouched_time(report.since, now, service.silence_limit())
  if service.watch.record(vouched, now) is some(silence) {
    state.note(name, now, :agent_was_silent(silence))
  }

  record_calls(edit state, name, report.calls)
  if not report.calls.is_empty() { service.watch.quiet = 0s }

  state.services.put(name, service)
}

fn record_calls(edit state: State, name: Str, calls: [Use]) {
  for call in calls {
    key: (Text, Text) = (name, call.caller)
    if not state.callers.has(key) {
      if call.caller != unidentified and state.callers.count_under(name) >= max_callers {
        fail error.conflict("send further callers' uses with no name", code: "too_many_callers")
      }

      state.callers.insert(key, Usage { first: call.at, last: call.at })
    }

    _ = state.callers.update(key, usage => usage.add(call.at))
  }
}

// What a check-in does to a service.
import ./state { State }

pub data Report { since: Moment? }

pub fn check_in(edit state: State, name: Str, report: Report, now: Moment) {
  var service = state.services.get(name) else panic("a service that has an agent is never removed")
  vouched = service.watch.vouched_time(report.since, now, service.silence_limit())
  if service.watch.record(vouched, now) is some(silence) {
    state.note(name, now, :agent_was_silent(silence))
  }

  state.services.put(name, service)
}

// Changes how often a service's agent checks in.
import ./history { IntervalChange }
import ./hold { Person }
import ./service { CheckInSeconds, UntoldChange }
import ./state { State }

pub fn change(edit state: State, name: Str, seconds: CheckInSeconds, by: Person, now: Moment) {
  var service = state.service(name)
  from_seconds = service.check_in_seconds
  if seconds == from_seconds { return }

  earlier = service.untold_change
  is_silent = service.watch.is_silent(now, service.silence_limit())
  service.untold_change = UntoldChange {
    last_told_seconds: earlier?.last_told_seconds else from_seconds,
    agent_was_silent: is_silent or earlier?.agent_was_silent == true,
  }

  service.check_in_seconds = seconds
  state.services.put(name, service)
  state.note(name, now, :interval_changed(IntervalChange { by, from_seconds, to_seconds: seconds }))
}

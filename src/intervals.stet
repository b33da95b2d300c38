// Changes how often a service's agent checks in.
import ./history { IntervalChange }
import ./hold { Person }
import ./service { CheckInSeconds, UntoldChange }
import ./state { State }

pub fn change(edit state: State, name: Str, seconds: CheckInSeconds, by: Person, now: Moment) {
  var service = state.service(name)
  from_seconds = service.check_in_seconds
  if seconds == from_seconds { return }

  service.untold_change = UntoldChange {
    last_told_seconds: service.untold_change?.last_told_seconds else from_seconds,
  }

  service.check_in_seconds = seconds
  state.services.put(name, service)
  state.note(name, now, :interval_changed(IntervalChange { by, from_seconds, to_seconds: seconds }))
}

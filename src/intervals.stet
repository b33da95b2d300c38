// Changes how often a service's agent checks in.
import ./history { IntervalChange }
import ./hold { Person }
import ./service { CheckInSeconds, Service, UntoldChange }
import ./state { State }

pub fn change(edit state: State, name: Str, seconds: CheckInSeconds, by: Person, now: Moment) {
  var service = state.service(name)

  // No release has saved such a service, but the rules' proofs start from any rows at all.
  if service.phase.order() is not :run and not service.owes_resume {
    panic("a service that's told to switch off owes a resume")
  }

  from_seconds = service.check_in_seconds
  if seconds == from_seconds { return }

  earlier = service.untold_change
  is_silent = service.watch.is_silent(now, service.silence_limit())
  service.untold_change = UntoldChange {
    last_told_seconds: earlier?.last_told_seconds else from_seconds,
    agent_was_silent: is_silent or earlier?.agent_was_silent == true,
  }

  service.check_in_seconds = seconds
  state.services.put(name, service)
  state.note(name, now, :interval_changed(IntervalChange { by, from_seconds, to_seconds: seconds }))
}

// Apart from the history, this service's interval is all that differs. So every service has the
// phase, plan, times, holds and expected uses that it had.
pub spec fn is_only_change(
  before: State,
  state: State,
  name: Str,
  seconds: CheckInSeconds,
) -> Bool {
  identical(state, State { ..before, services: state.services, history: state.history })
    and state.services.differs_only_at(before.services, name)
    and before.services.row(name) is some(was)
    and state.services.row(name) is some(after)
    and after == Service { ..was, check_in_seconds: seconds, untold_change: after.untold_change }
}

// Keeps track of when each service was switched off. A switch-off lasts from the check-in that's
// answered `pause` or `retire` to the one that reports the service running and is answered `run`,
// both included.
import ./service { Service }
import ./state { State }
import ./usage { Use }
import ./watch { Span }

// Records what a check-in said, and its answer, which is the order of the service's new phase.
pub fn record(edit state: State, name: Str, edit service: Service, is_paused: Bool, now: Moment) {
  is_told_to_run = service.phase.order() is :run
  service.is_stuck =
    service.owes_resume and service.was_told_to_run and is_paused and is_told_to_run
  service.was_told_to_run = is_told_to_run
  service.is_paused = is_paused
  if not is_told_to_run {
    if not service.owes_resume { service.off_since = now }
    service.owes_resume = true
  } else if not is_paused {
    service.owes_resume = false
    if service.off_since.take() is some(from) {
      state.switch_offs.insert((name, state.switch_offs.count_under(name)), Span {
        from,
        until: now,
      })
    }
  }
}

// Returns the first of these uses that's dated within one of the service's switch-offs.
pub fn first_missed(state: State, name: Str, off_since: Moment?, calls: [Use]) -> Use? {
  ended = state.switch_offs.all().under(name).values()
  calls.first_where(call => {
    (off_since is some(from) and from <= call.at)
      or ended.any(span => span.from <= call.at <= span.until)
  })
}

// Finds a service's rivals, which are the services that mustn't be on trial at the same time.
// README.md calls them *related* services.
import ./state { State }
import ./usage { unidentified }
import ./watch { Span }

// Two services are rivals if they have a known caller in common, who couldn't tell which of them it
// missed. So are two of which one calls the other, since pausing the caller would make the other
// look unused. A service with more callers than are kept may share one with any other.
pub fn are_rivals(state: State, name: Str, other: Str) -> Bool {
  claim if name != other and state.share_a_caller(name, other) { result }

  if name == other { return false }
  if state.has_most_callers(name) or state.has_most_callers(other) { return true }
  if state.callers.has((name, other)) or state.callers.has((other, name)) { return true }
  keys = state.callers.all().under(name).keys()
  prove every caller: Text {
    if state.callers.row((name, caller)) is not none { keys.has((name, caller)) }
  }

  keys.any(key => key.1 != unidentified and state.callers.has((other, key.1)))
}

// The times that this service's rivals have reserved for their trials.
pub fn reserved_times(state: State, name: Str) -> List<Span> {
  var spans = List<Span>()
  for (other, service) in state.services.all().to_list() {
    if service.phase.plan() is some(plan) and are_rivals(state, name, other) {
      spans.push(plan.reserved())
    }
  }

  spans
}

// Whether a rival has given up a plan, after the first `drops_seen` that anyone did.
pub fn may_have_freed_time(state: State, name: Str, drops_seen: Int) -> Bool {
  others = state.dropped_plans.all().from(drops_seen).values()
  Set.of(others).any(other => are_rivals(state, name, other))
}

// Plans keep rivals apart only while all goes to plan, so this is asked as each trial starts.
pub fn paused_rival(state: State, name: Str) -> Text? {
  claim if result is none {
    every other: Text {
      if other != name and (state.has_on_trial(other) or state.awaits_resume(other)) {
        not state.share_a_caller(name, other)
      }
    }
  }

  for (other, service) in state.services.all().to_list() {
    if service.keeps_rivals_waiting() and are_rivals(state, name, other) { return other }
  }

  none
}

// A rival may get stuck off after a trial has started, or only then show the caller that they
// share.
pub fn stuck_rival(state: State, name: Str) -> Text? {
  claim if result is some(other) { state.services.row(other)?.is_stuck == true }
  claim if result is none { not state.has_stuck_rival(name) }

  for other in state.services.all_with_key(it => it.is_stuck, true).keys() {
    if are_rivals(state, name, other) { return other }
  }

  none
}

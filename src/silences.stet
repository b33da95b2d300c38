// Keeps the times that each service's agent didn't watch, which decide if an expected use was
// missed.
import ./state { State }
import ./watch { Span, Watch }

pub fn add(edit state: State, name: Str, silence: Span) {
  state.silences.insert((name, state.silences.count_under(name)), silence)
}

// Returns those that reach past `from`, including one that the latest check-in has left open.
pub fn after(state: State, name: Str, watch: Watch, from: Moment) -> List<Span> {
  var spans = state.silences.all().under(name).values()
  if watch.open_break() is some(span) { spans.push(span) }
  spans.filter(span => max(span.from, span.until) > from)
}

// Keeps the times that each service's agent didn't watch, which decide if an expected use was
// missed.
import ./progress
import ./state { State }
import ./watch { Span, Watch }

pub spec fn are_recorded(
  before: State,
  state: State,
  name: Str,
  was: Watch,
  watch: Watch,
  now: Moment,
) -> Bool {
  position = before.silences.count_in(:under(name))
  if 0 <= position <= Int.max_value() {
    progress.records_silence(was, watch, state.silences.row((name, position)), now)
  }
}

// Records a check-in in the watch, and any silence that it shows to be over.
pub fn record(edit state: State, name: Str, edit watch: Watch, vouched: Duration?, now: Moment) {
  proved require if vouched is some(time) {
    watch.last_check_in is some(last) and time == now - last
  }

  claim are_recorded(old state, state, name, old watch, watch, now)
  claim state.keeps_history_of(old state)
  claim watch.last_check_in == now
    and watch.watched == (old watch).watched + (vouched else 0s)
    and watch.quiet == (old watch).quiet + (vouched else 0s)

  if watch.last_check_in is none {
    add(edit state, name, Span { from: Moment.epoch(), until: now })
  }

  if watch.record(vouched, now) is some(silence) {
    state.note(name, now, :agent_was_silent(silence))
    add(edit state, name, silence)
  }
}

fn add(edit state: State, name: Str, silence: Span) {
  state.silences.insert((name, state.silences.count_under(name)), silence)
}

// Returns those that reach past `from`, including one that the latest check-in has left open.
pub fn after(state: State, name: Str, watch: Watch, from: Moment) -> List<Span> {
  claim every n: Int {
    if state.silences.row((name, n)) is some(span) and max(span.from, span.until) > from {
      result.has(span)
    }
  }

  claim if watch.open_break() is some(span) and max(span.from, span.until) > from {
    result.has(span)
  }

  var spans = state.silences.all().under(name).values()
  prove every n: Int {
    if state.silences.row((name, n)) is some(span) { spans.has(span) }
  }

  if watch.open_break() is some(span) { spans.push(span) }
  spans.filter(span => max(span.from, span.until) > from)
}

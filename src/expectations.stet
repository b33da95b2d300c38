// Keeps track of the expected uses that each service is waiting for.
import ./expected_use { ExpectedUse, ExpectedUseSummary, days_either_side, window_of }
import ./history { Removal }
import ./hold { Person }
import ./patterns
import ./silences
import ./state { State }
import ./usage { Use, day_of, unidentified }
import ./watch { Watch }

// When the service's latest open window ends, or ended.
pub fn waiting_until(state: State, name: Str) -> Moment? {
  latest = state.expected_uses.all_by(it => it.date).under(name).reversed().limit(1).values()
  window_of((try latest.first()).date).until
}

pub fn summary_with_note(
  state: State,
  name: Str,
  id: Str,
  entry: ExpectedUse,
) -> ExpectedUseSummary {
  :colleague(added) = entry.source else return entry.summary(id)
  some(:expected_use_added(first)) = state.history.get((name, added.history_position))?.event
    else panic("the history has its addition")
  ExpectedUseSummary { ..entry.summary(id), note: first.note }
}

pub fn remove(edit state: State, name: Str, id: Str, by: Person, now: Moment) {
  entry = state.expected_uses.get((name, id)) else panic("the entry is open")
  state.expected_uses.remove((name, id))
  removal = Removal { expected_use: summary_with_note(state, name, id, entry), by }
  state.note(name, now, :expected_use_removed(removal))
}

// Replaces the entries of these uses' callers. The uses have to be on record already.
pub fn renew(edit state: State, name: Str, calls: [Use], now: Moment) {
  callers = calls.map(call => {
    if state.callers.has((name, call.caller)) { call.caller } else { unidentified }
  })

  for caller in Set.of(callers) { renew_caller(edit state, name, caller, now) }
}

// An entry that would come out the same is left alone, so a busy caller's ids stay usable.
fn renew_caller(edit state: State, name: Str, caller: Str, now: Moment) {
  usage = state.callers.get((name, caller)) else panic("the caller is on record")
  found = patterns.find(usage.days).patterns.filter(pattern => pattern.rhythm is not :weekly(_))
  var wanted = found.map(pattern => ExpectedUse.next(caller, pattern.rhythm, now))
  for (key, entry) in state.expected_uses.all_with_key(it => it.caller, (name, caller)).to_list() {
    if wanted.find(entry) is some(i) {
      _ = wanted.remove(i)
    } else {
      state.expected_uses.remove(key)
    }
  }

  for entry in take wanted {
    state.pattern_entries_made += 1
    state.expected_uses.insert((name, "pattern-{state.pattern_entries_made}"), entry)
  }
}

// Closes each colleague's entry whose window has one of these uses, and returns the first such use.
pub fn close_those_that_came(edit state: State, name: Str, calls: [Use], now: Moment) -> Use? {
  var first: Use? = none
  for call in calls {
    day = day_of(call.at)
    near = state.expected_uses
      .all_by(it => it.from_colleague)
      .from((name, day - days_either_side))
      .through((name, day + days_either_side))
      .to_list()

    for ((_, id), entry) in near {
      state.expected_uses.remove((name, id))
      state.note(name, now, :expected_use_came(entry.summary(id)))
      if first is none { first = call }
    }
  }

  first
}

// A change may write 64 MiB, and an entry with the longest caller's name takes some 700 bytes.
const most_to_settle = 50_000

// Settles the entries whose windows are over. `watch` has to include this check-in.
pub fn settle(edit state: State, name: Str, watch: Watch, now: Moment) {
  unsettled = state.expected_uses.all_by(it => it.unsettled).under(name)
  due = unsettled.before((name, day_of(now) - days_either_side)).limit(most_to_settle).to_list()
  earliest = due.map(((_, entry)) => entry.date).min() else return
  unwatched = silences.after(state, name, watch, window_of(earliest).from)
  for ((_, id), entry) in due {
    if entry.was_watched(unwatched) {
      state.expected_uses.remove((name, id))
      state.note(name, now, :expected_use_missed(entry.summary(id)))
    } else {
      state.expected_uses.put((name, id), after_unwatched(entry, now))
      state.note(name, now, :expected_use_unwatched(entry.summary(id)))
    }
  }
}

fn after_unwatched(take entry: ExpectedUse, now: Moment) -> ExpectedUse {
  match edit entry.source {
    :colleague(added) => added.is_unwatched = true
    :pattern(caller, rhythm) => return ExpectedUse.next(caller, rhythm, now)
  }

  entry
}

// Keeps track of the expected uses that each service is waiting for.
import time { DayNumber }
import ./expected_use { Addition, ExpectedUse, ExpectedUseSummary, days_either_side, window_of }
import ./history { Removal }
import ./hold { Note, Person }
import ./patterns
import ./silences
import ./state { State }
import ./trials
import ./usage { Use, day_of, unidentified }
import ./watch { Watch }

// When the service's latest open window ends, or ended.
pub fn waiting_until(state: State, name: Str) -> Moment? {
  latest = state.expected_uses.all_by(it => it.date).under(name).reversed().limit(1).values()
  window_of((try latest.first()).date).until
}

pub fn summary_with_note(
  state: State,
  name: Str,
  id: Str,
  entry: ExpectedUse,
) -> ExpectedUseSummary {
  :colleague(added) = entry.source else return entry.summary(id)
  some(:expected_use_added(first)) = state.history.get((name, added.history_position))?.event
    else panic("the history has its addition")
  ExpectedUseSummary { ..entry.summary(id), note: first.note }
}

// Unlike a hold, this costs the service none of its quiet time.
pub fn add(
  edit state: State,
  name: Str,
  id: Str,
  date: DayNumber,
  by: Person,
  note: Note,
  now: Moment,
) -> ExpectedUseSummary {
  proved require state.services.row(name)?.phase != :retired

  added = Addition { by, added_at: now, history_position: state.history.count_under(name) }
  entry = ExpectedUse { date, source: :colleague(added) }
  summary = ExpectedUseSummary { ..entry.summary(id), note }
  state.expected_uses.insert((name, id), entry)
  state.note(name, now, :expected_use_added(summary))

  var service = state.service(name)
  trials.note_interruption(edit state, name, service.phase, now)
  if service.phase is not :held { service.phase = :observing }
  state.services.put(name, service)
  summary
}

pub fn remove(edit state: State, name: Str, id: Str, by: Person, now: Moment) {
  entry = state.expected_uses.get((name, id)) else panic("the entry is open")
  state.expected_uses.remove((name, id))
  removal = Removal { expected_use: summary_with_note(state, name, id, entry), by }
  state.note(name, now, :expected_use_removed(removal))
}

// Replaces the entries of these uses' callers. The uses have to be on record already.
pub fn renew(edit state: State, name: Str, calls: [Use], now: Moment) {
  claim state.leaves_others_alone(old state, name) and state.keeps_colleagues_entries_of(old state)

  callers = calls.map(call => {
    if state.callers.has((name, call.caller)) { call.caller } else { unidentified }
  })

  for caller in Set.of(callers) { renew_caller(edit state, name, caller, now) }
}

// An entry that would come out the same is left alone, so a busy caller's ids stay usable.
fn renew_caller(edit state: State, name: Str, caller: Str, now: Moment) {
  claim state.leaves_others_alone(old state, name) and state.keeps_colleagues_entries_of(old state)

  usage = state.callers.get((name, caller)) else panic("the caller is on record")
  found = patterns.find(usage.days).patterns.filter(pattern => pattern.rhythm is not :weekly(_))
  var wanted = found.map(pattern => ExpectedUse.next(caller, pattern.rhythm, now))
  for (key, entry) in state.expected_uses.all_with_key(it => it.caller, (name, caller)).to_list() {
    if wanted.find(entry) is some(i) {
      _ = wanted.remove(i)
    } else {
      state.expected_uses.remove(key)
    }
  }

  for entry in take wanted {
    state.pattern_entries_made += 1
    state.expected_uses.insert((name, "pattern-{state.pattern_entries_made}"), entry)
  }
}

pub spec fn is_in_window(at: Moment, date: Int) -> Bool {
  24h * (date - 7) <= at - Moment.epoch() < 24h * (date + 8)
}

spec fn closes_only_those_that_came(before: State, after: State, name: Str, calls: [Use]) -> Bool {
  every key: (Text, Text) {
    after.expected_uses.row(key) == before.expected_uses.row(key)
      or (key.0 == name
        and after.expected_uses.row(key) is none
        and before.expected_uses.row(key) is some(entry)
        and any call in calls { is_in_window(call.at, entry.date) })
  }
}

// Closes each colleague's entry whose window has one of these uses, and returns the first such use.
pub fn close_those_that_came(edit state: State, name: Str, calls: [Use], now: Moment) -> Use? {
  claim state.keeps_history_of(old state)
  claim closes_only_those_that_came(old state, state, name, calls)

  var first: Use? = none
  for call in calls {
    invariant closes_only_those_that_came(old state, state, name, calls)

    day = day_of(call.at)
    near = state.expected_uses
      .all_by(it => it.from_colleague)
      .from((name, day - days_either_side))
      .through((name, day + days_either_side))
      .to_list()

    prove every row in near { state.expected_uses.row(row.0) == row.1 }
    prove every row in near { (old state).expected_uses.row(row.0) == row.1 }
    prove every row in near { row.0.0 == name }
    prove every row in near { is_in_window(call.at, row.1.date) }
    for ((_, id), entry) in near {
      invariant closes_only_those_that_came(old state, state, name, calls)

      state.expected_uses.remove((name, id))
      state.note(name, now, :expected_use_came(entry.summary(id)))
      if first is none { first = call }
    }
  }

  first
}

// A change can only write so much, and an entry with the longest caller's name takes some 700
// bytes.
const most_to_settle = 50_000

// What it takes at the least, since too much of the rest of the window may be unwatched.
pub spec fn may_be_missed(state: State, name: Str, watch: Watch, date: Int, now: Moment) -> Bool {
  now - Moment.epoch() >= 24h * (date + 8) and state.watched_all_of(name, watch, date)
}

// Settles the entries whose windows are over.
pub fn settle(edit state: State, name: Str, watch: Watch, now: Moment) {
  proved require watch.last_check_in == now
  claim before State.note(_, _, _, event) {
    if event is :expected_use_missed(entry) {
      may_be_missed(old state, name, watch, entry.date.day_number(), now)
    }
  }

  claim every key: (Text, Text) {
    if (old state).expected_uses.row(key) is some(entry) and state.expected_uses.row(key) is none {
      key.0 == name and may_be_missed(old state, name, watch, entry.date, now)
    }
  }

  claim state.keeps_history_of(old state) and state.keeps_owners_of(old state)
  claim every key: (Text, Text) {
    if (old state).expected_uses.row(key) is none { state.expected_uses.row(key) is none }
  }

  unsettled = state.expected_uses.all_by(it => it.unsettled).under(name)
  due = unsettled.before((name, day_of(now) - days_either_side)).limit(most_to_settle).to_list()
  prove every row in due { state.expected_uses.row(row.0) == row.1 }
  prove every row in due { row.0.0 == name }
  prove every row in due { row.1.date < day_of(now) - 7 }
  earliest = due.map(((_, entry)) => entry.date).min() else return
  unwatched = silences.after(state, name, watch, window_of(earliest).from)
  prove every row in due { row.1.date >= earliest }
  for ((_, id), entry) in due {
    if entry.was_watched(unwatched) {
      prove (old state).expected_uses.row((name, id)) == entry
      prove may_be_missed(old state, name, watch, entry.date, now)
      state.expected_uses.remove((name, id))
      state.note(name, now, :expected_use_missed(entry.summary(id)))
    } else {
      state.expected_uses.put((name, id), after_unwatched(entry, now))
      state.note(name, now, :expected_use_unwatched(entry.summary(id)))
    }
  }
}

fn after_unwatched(take entry: ExpectedUse, now: Moment) -> ExpectedUse {
  match edit entry.source {
    :colleague(added) => added.is_unwatched = true
    :pattern(caller, rhythm) => return ExpectedUse.next(caller, rhythm, now)
  }

  entry
}

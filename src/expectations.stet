// Keeps track of the expected uses that each service is waiting for.
import ./expected_use { days_either_side, window_of }
import ./history { Removal }
import ./hold { Person }
import ./state { State }
import ./usage { Use, day_of }

// When the service's latest open window ends, or ended.
pub fn waiting_until(state: State, name: Str) -> Moment? {
  latest = state.expected_uses.all_by(it => it.date).under(name).reversed().limit(1).values()
  window_of((try latest.first()).date).until
}

pub fn remove(edit state: State, name: Str, id: Str, by: Person, now: Moment) {
  entry = state.expected_uses.get((name, id)) else panic("the entry is open")
  state.expected_uses.remove((name, id))
  state.note(name, now, :expected_use_removed(Removal { expected_use: entry.summary(id), by }))
}

// Closes each colleague's entry whose window has one of these uses, and returns the first such use.
pub fn close_those_that_came(edit state: State, name: Str, calls: [Use], now: Moment) -> Use? {
  var first: Use? = none
  for call in calls {
    day = day_of(call.at)
    near = state.expected_uses
      .all_by(it => it.from_colleague)
      .from((name, day - days_either_side))
      .through((name, day + days_either_side))
      .to_list()

    for ((_, id), entry) in near {
      state.expected_uses.remove((name, id))
      state.note(name, now, :expected_use_came(entry.summary(id)))
      if first is none { first = call }
    }
  }

  first
}

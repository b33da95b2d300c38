// Keeps track of the expected uses that each service is waiting for.
import ./expected_use { window_of }
import ./history { Removal }
import ./hold { Person }
import ./state { State }

// When the service's latest open window ends, or ended.
pub fn waiting_until(state: State, name: Str) -> Moment? {
  latest = state.expected_uses.all_by(it => it.date).under(name).reversed().limit(1).values()
  window_of((try latest.first()).date).until
}

pub fn remove(edit state: State, name: Str, id: Str, by: Person, now: Moment) {
  entry = state.expected_uses.get((name, id)) else panic("the entry is open")
  state.expected_uses.remove((name, id))
  state.note(name, now, :expected_use_removed(Removal { expected_use: entry.summary(id), by }))
}

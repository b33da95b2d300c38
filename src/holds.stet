// Places and lifts the holds that keep services running.
import ./history { Lifting }
import ./hold { Hold, Person }
import ./service { Phase }
import ./state { State }
import ./trials

pub fn place(edit state: State, name: Str, id: Str, hold: Hold) {
  var service = state.service(name)
  add(edit state, name, service.phase, id, hold)
  service.phase = :held
  state.services.put(name, service)
}

// The caller has to save the service as held. `phase` is the one that it had.
pub fn add(edit state: State, name: Str, phase: Phase, id: Str, hold: Hold) {
  state.holds.insert((name, id), hold)
  state.note(name, hold.placed_at, :hold_placed(hold))
  trials.note_interruption(edit state, name, phase, hold.placed_at)
}

// Once its last hold is gone, a service has to be quiet again, as if it had just been used.
pub fn lift(edit state: State, name: Str, id: Str, by: Person, now: Moment) {
  hold = state.holds.get((name, id)) else panic("the hold is there")
  state.holds.remove((name, id))
  state.note(name, now, :hold_lifted(Lifting { hold, by }))
  if state.holds.count_under(name) > 0 { return }

  var service = state.service(name)
  service.phase = :observing
  service.watch.quiet = 0s
  state.services.put(name, service)
}

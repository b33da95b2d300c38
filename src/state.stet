// The stored data, and the rules that every change to it has to follow.
import server/saved_state { Tx }
import server/store
import ./history { Entry, Event }
import ./service { Service }

pub type State {
  pub services: store.Table<Text, Service> = store.Table(),      // by name
  pub history: store.Table<(Text, Int), Entry> = store.Table(),  // by service and position
}

pub State is store.Tables

pub const database = saved_state.Database<State>.new()

pub fn State.note(edit self, name: Str, now: Moment, take event: Event) {
  @history.insert((name, @history.count_under(name)), Entry { at: now, event })
}

pub State is saved_state.Stored {
  keeps_members = true

  fn rules(before: State, after: State, edit tx: Tx) {
    // A new table won't compile until it's listed here.
    State { services, history } = after

    none_removed = services.all_changes(before.services, (_, _, service) => service is not none)
    tx.guard_rule("a service is never forgotten again", none_removed)

    tx.guard_rule("history is never rewritten", history.all_old_rows(before.history, _ => false))
  }
}

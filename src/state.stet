// The stored data, and the rules that every change to it has to follow.
import server/saved_state { Tx }
import server/store
import ./service { Service }

pub type State {
  pub services: store.Table<Text, Service> = store.Table(),  // by name
}

pub State is store.Tables

pub const database = saved_state.Database<State>.new()

pub State is saved_state.Stored {
  keeps_members = true

  fn rules(before: State, after: State, edit tx: Tx) {
    // A new table won't compile until it's listed here.
    State { services } = after

    none_removed = services.all_changes(before.services, (_, _, service) => service is not none)
    tx.guard_rule("a service is never forgotten again", none_removed)
  }
}

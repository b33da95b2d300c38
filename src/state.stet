// The stored data, and the rules that every change to it has to follow.
import server/saved_state { Tx }
import server/store
import ./history { Entry, Event }
import ./service { Service }
import ./usage { Usage }

pub type State {
  pub services: store.Table<Text, Service> = store.Table(),       // by name
  pub callers: store.Table<(Text, Text), Usage> = store.Table(),  // by service and caller
  pub history: store.Table<(Text, Int), Entry> = store.Table(),   // by service and position
}

pub State is store.Tables

pub const database = saved_state.Database<State>.new()

pub fn State.note(edit self, name: Str, now: Moment, take event: Event) {
  @history.insert((name, @history.count_under(name)), Entry { at: now, event })
}

pub State is saved_state.Stored {
  keeps_members = true

  fn rules(before: State, after: State, edit tx: Tx) {
    // A new table won't compile until it's listed here.
    State { services, callers, history } = after

    none_removed = services.all_changes(before.services, (_, _, service) => service is not none)
    tx.guard_rule("a service is never forgotten again", none_removed)

    callers_kept = callers.all_changes(before.callers, (_, _, usage) => usage is not none)
    tx.guard_rule("a known caller stays known", callers_kept)

    tx.guard_rule("history is never rewritten", history.all_old_rows(before.history, _ => false))
  }
}

// Starts the server on data that its first release saved, which had no files of evidence. It's also
// a quick way to a retirement, which otherwise takes months of check-ins.
import server/rules
import server/saved_state { Tx }
import server/scenarios
import server/store
import ./evidence { Retirement }
import ./history { Entry }
import ./main
import ./service { Service }
import ./usage { Usage }

type OldState {
  services: store.Table<Text, Service> = store.Table(),
  callers: store.Table<(Text, Text), Usage> = store.Table(),
  history: store.Table<(Text, Int), Entry> = store.Table(),
  retirements: store.Table<(Text, Int), Retirement> = store.Table(),
}

OldState is store.Tables

OldState is saved_state.Stored {
  keeps_members = true

  fn rules(_before: OldState, _after: OldState, edit _tx: Tx) {}
}

// The telegraph was retired, and its agent has had a new key since.
fn add_telegraph(edit state: OldState, now: Moment) {
  service = Service { description: "", check_in_seconds: 60, phase: :retired, owes_resume: true }
  state.services.insert("telegraph", service)
  state.history.insert(("telegraph", 0), Entry { at: now, event: :retired })
  state.history.insert(("telegraph", 1), Entry { at: now, event: :agent_key_issued })
  state.retirements.insert(("telegraph", 1), Retirement {
    retired_at: now,
    description: "",
    watched: 24h * 200,
    quiet: 24h * 200,
    callers: [],
    history_size: 1,
  })
}

pub fn with_old_retirement(scene: fn()) { with_old_callers([], scene) }

// These are the telegraph's callers.
pub fn with_old_callers(callers: [(Text, Usage)], scene: fn()) {
  settings = ["ADMIN_NAME=sam", "ADMIN_PASSWORD=sam password"]
  scenarios.run(main.main, autostart: false, settings: settings, () => {
    database = saved_state.Database<OldState>.new()
    with saved_state.Store = database.open_in("data") {
      database.change(rules.no_caller(), (state, tx) => {
        add_telegraph(edit state, tx.now)
        for (caller, usage) in callers { state.callers.insert(("telegraph", caller), usage) }
      })

      database.close()
    }

    scenarios.start([])
    scene()
  })
}

// The stored data. The rules that every change to it has to follow are in rules/, in one file for
// each rule of NOTES.md that the store can see, with the terms that claims about that rule use.
import server/saved_state { Tx }
import server/store
import ./accounts { successor_role }
import ./coverage
import ./evidence { Retirement }
import ./expected_use { ExpectedUse, ExpectedUseIndexes }
import ./history { Entry, Event }
import ./hold { Hold }
import ./patterns
import ./plan { Plan }
import ./progress
import ./rivals
import ./service { Service, ServiceIndexes }
import ./usage { Usage }
import ./watch { Span, Watch }

part rules/holds, rules/expected_uses, rules/silence, rules/rivals
part rules/calls, rules/trials, rules/evidence, rules/intervals

pub type State {
  // By name.
  pub services: store.Table<Text, Service, store.InMemory, ServiceIndexes> = store.Table(),

  pub callers: store.Table<(Text, Text), Usage> = store.Table(),  // by service and caller
  pub holds: store.Table<(Text, Text), Hold> = store.Table(),     // by service and id
  pub history: store.Table<(Text, Int), Entry> = store.Table(),   // by service and position

  // By service and number, from 1. A service that's restored may be retired again.
  pub retirements: store.Table<(Text, Int), Retirement> = store.Table(),

  // Each retirement's file, as it was written then, so that new wording never alters an old one.
  pub evidence_files: store.Table<(Text, Int), Text> = store.Table(),

  // The switch-offs that have ended, by service and position.
  pub switch_offs: store.Table<(Text, Int), Span> = store.Table(),

  // By position, the service of each plan that was given up before its end. Planning is slow, so a
  // waiting service only looks for a sooner time once a rival has been added here.
  pub dropped_plans: store.Table<Int, Text> = store.Table(),

  // The open ones, by service and id.
  pub expected_uses: store.Table<(Text, Text), ExpectedUse, store.InMemory, ExpectedUseIndexes> =
    store.Table(),

  pub pattern_entries_made: Int = 0,  // which gives each of them an id of its own

  // The silences that have ended, by service and position. The first is the time before its agent's
  // first check-in. Earlier releases kept none, but those are older than any expected use.
  pub silences: store.Table<(Text, Int), Span> = store.Table(),
}

pub State is store.Tables

pub const database = saved_state.Database<State>.new()

// Services are never removed, so this suits any name that has been checked or stored.
pub fn State.service(self, name: Str) -> Service {
  @services.get(name) else panic("the service is registered")
}

const max_callers = 2_000

pub fn State.has_most_callers(self, name: Str) -> Bool { @callers.count_under(name) >= max_callers }

pub fn State.note(edit self, name: Str, now: Moment, take event: Event) {
  @history.insert((name, @history.count_under(name)), Entry { at: now, event })
}

pub fn State.note_dropped_plan(edit self, name: Str) {
  @dropped_plans.insert(@dropped_plans.size(), name)
}

pub fn State.write_evidence_file(edit self, name: Str, number: Int) {
  retirement = @retirements.get((name, number)) else panic("the retirement is on record")
  @evidence_files.insert((name, number), retirement.write_up(name, @history))
}

// Every service but this one has the callers, holds and expected uses that it had `before`.
pub spec fn State.leaves_others_alone(self, before: State, name: Str) -> Bool {
  every key: (Text, Text) {
    if key.0 != name {
      @callers.row(key) == before.callers.row(key)
        and @callers.count_in(:under(key.0)) == before.callers.count_in(:under(key.0))
        and @holds.row(key) == before.holds.row(key)
        and @expected_uses.row(key) == before.expected_uses.row(key)
    }
  }
}

pub proof fn new_state_is_valid() {
  claim State {}.respects_holds() and State {}.keeps_trials_apart()
  claim State {}.plans_for_patterns() and State {}.awaits_expected_uses()
}

pub State is saved_state.Stored {
  keeps_members = true

  fn rules(before: State, after: State, edit tx: Tx) {
    // A new table won't compile until it's listed here, so that its rules aren't forgotten.
    State {
      services: _,
      callers: _,
      holds: _,
      history: _,
      retirements: _,
      evidence_files: _,
      switch_offs: _,
      dropped_plans: _,
      expected_uses: _,
      pattern_entries_made: _,
      silences: _,
    } = after

    // The other rules count on this one, and so can pass over a service that's gone.
    none_removed =
      after.services.all_changes(before.services, (_, _, service) => service is not none)
    kept_none_removed = tx.keeps_rule("a service is never forgotten again", none_removed)
    proved require kept_none_removed

    hold_rules(before, after, edit tx)
    expected_use_rules(before, after, edit tx)
    silence_rules(before, after, edit tx)
    rival_rules(before, after, edit tx)
    call_rules(before, after, edit tx)
    trial_rules(before, after, edit tx)
    evidence_rules(before, after, edit tx)
    interval_rules(before, after, edit tx)
  }
}

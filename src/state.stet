// The stored data, and the rules that every change to it has to follow.
import server/saved_state { Tx }
import server/store
import ./accounts { successor_role }
import ./coverage
import ./evidence { Retirement }
import ./expected_use { ExpectedUse, ExpectedUseIndexes }
import ./history { Entry, Event }
import ./hold { Hold }
import ./patterns
import ./plan { Plan }
import ./progress
import ./rivals
import ./service { Service, ServiceIndexes }
import ./usage { Usage }
import ./watch { Span, Watch }

pub type State {
  // By name.
  pub services: store.Table<Text, Service, store.InMemory, ServiceIndexes> = store.Table(),

  pub callers: store.Table<(Text, Text), Usage> = store.Table(),  // by service and caller
  pub holds: store.Table<(Text, Text), Hold> = store.Table(),     // by service and id
  pub history: store.Table<(Text, Int), Entry> = store.Table(),   // by service and position

  // By service and number, from 1. A service that's restored may be retired again.
  pub retirements: store.Table<(Text, Int), Retirement> = store.Table(),

  // Each retirement's file, as it was written then, so that new wording never alters an old one.
  pub evidence_files: store.Table<(Text, Int), Text> = store.Table(),

  // The switch-offs that have ended, by service and position.
  pub switch_offs: store.Table<(Text, Int), Span> = store.Table(),

  // By position, the service of each plan that was given up before its end. Planning is slow, so a
  // waiting service only looks for a sooner time once a rival has been added here.
  pub dropped_plans: store.Table<Int, Text> = store.Table(),

  // The open ones, by service and id.
  pub expected_uses: store.Table<(Text, Text), ExpectedUse, store.InMemory, ExpectedUseIndexes> =
    store.Table(),

  pub pattern_entries_made: Int = 0,  // which gives each of them an id of its own

  // The silences that have ended, by service and position. The first is the time before its agent's
  // first check-in. Earlier releases kept none, but those are older than any expected use.
  pub silences: store.Table<(Text, Int), Span> = store.Table(),
}

pub State is store.Tables

pub const database = saved_state.Database<State>.new()

// Services are never removed, so this suits any name that has been checked or stored.
pub fn State.service(self, name: Str) -> Service {
  @services.get(name) else panic("the service is registered")
}

const max_callers = 2_000

pub fn State.has_most_callers(self, name: Str) -> Bool { @callers.count_under(name) >= max_callers }

pub fn State.note(edit self, name: Str, now: Moment, take event: Event) {
  @history.insert((name, @history.count_under(name)), Entry { at: now, event })
}

pub fn State.note_dropped_plan(edit self, name: Str) {
  @dropped_plans.insert(@dropped_plans.size(), name)
}

pub fn State.write_evidence_file(edit self, name: Str, number: Int) {
  retirement = @retirements.get((name, number)) else panic("the retirement is on record")
  @evidence_files.insert((name, number), retirement.write_up(name, @history))
}

pub spec fn State.has_on_trial(self, name: Str) -> Bool {
  @services.row(name) is some(service) and service.phase is :on_trial(_)
}

// It isn't retired, and hasn't been reported running since it was last told to switch off.
pub spec fn State.awaits_resume(self, name: Str) -> Bool {
  @services.row(name) is some(service) and service.owes_resume and service.phase is not :retired
}

pub spec fn State.has_stuck(self, name: Str) -> Bool {
  @awaits_resume(name) and @services.row(name)?.is_stuck == true
}

pub spec fn State.was_off_at(self, name: Str, at: Moment) -> Bool {
  (@services.row(name) is some(service) and service.off_since is some(from) and from <= at)
    or any n: Int {
      @switch_offs.row((name, n)) is some(span) and span.from <= at <= span.until
    }
}

// The caller is on record, or else the service has so many that it may have any.
pub spec fn State.knows_caller(self, name: Str, caller: Str) -> Bool {
  @callers.row((name, caller)) is not none or @callers.count_in(:under(name)) >= 2_000
}

pub spec fn State.share_a_caller(self, one: Str, other: Str) -> Bool {
  any caller: Text {
    caller != "" and @knows_caller(one, caller) and @knows_caller(other, caller)
  }
}

pub spec fn State.has_stuck_rival(self, name: Str) -> Bool {
  any other: Text {
    other != name and @has_stuck(other) and @share_a_caller(name, other)
  }
}

pub spec fn State.has_hold(self, name: Str) -> Bool {
  any id: Text { @holds.row((name, id)) is not none }
}

pub spec fn State.is_held(self, name: Str) -> Bool {
  @services.row(name)?.phase == :held and @holds.count_in(:under(name)) > 0
}

// A service that has a hold is held.
pub spec fn State.respects_holds(self) -> Bool {
  every key: (Text, Text) {
    if @holds.row(key) is not none {
      @services.row(key.0) is some(service) and service.phase is :held
    }
  }
}

pub spec fn State.has_expected_use(self, name: Str) -> Bool {
  any id: Text { @expected_uses.row((name, id)) is not none }
}

// A service that has an expected use is running, with no plan.
pub spec fn State.awaits_expected_uses(self) -> Bool {
  every key: (Text, Text) {
    if @expected_uses.row(key) is not none {
      @services.row(key.0) is some(service) and service.phase is :observing | :held
    }
  }
}

// Every service but this one has the callers, holds and expected uses that it had `before`.
pub spec fn State.leaves_others_alone(self, before: State, name: Str) -> Bool {
  every key: (Text, Text) {
    if key.0 != name {
      @callers.row(key) == before.callers.row(key)
        and @holds.row(key) == before.holds.row(key)
        and @expected_uses.row(key) == before.expected_uses.row(key)
    }
  }
    and every other: Text {
      if other != name {
        @callers.count_in(:under(other)) == before.callers.count_in(:under(other))
      }
    }
}

pub spec fn State.keeps_holds_of(self, before: State) -> Bool {
  every key: (Text, Text) {
    if before.holds.row(key) is some(hold) { @holds.row(key) == hold }
  }
}

pub spec fn State.keeps_colleagues_entries_of(self, before: State) -> Bool {
  every key: (Text, Text) {
    if before.expected_uses.row(key)?.source is some(:colleague(_)) {
      @expected_uses.row(key) == before.expected_uses.row(key)
    }
  }
}

// Each colleague's entry that's still open has the date and the owner that it had `before`.
pub spec fn State.keeps_owners_of(self, before: State) -> Bool {
  every key: (Text, Text) {
    if before.expected_uses.row(key) is some(was)
        and was.source is :colleague(_)
        and @expected_uses.row(key) is some(kept) {
      kept.added_by() == was.added_by() and kept.date == was.date
    }
  }
}

pub spec fn State.keeps_history_of(self, before: State) -> Bool {
  every key: (Text, Int) {
    if before.history.row(key) is not none { identical(@history.row(key), before.history.row(key)) }
  }
}

// Its agent has checked in since this date, and no part of the date was in a silence.
pub spec fn State.watched_all_of(self, name: Str, watch: Watch, date: Int) -> Bool {
  watch.last_check_in is some(last)
    and last - Moment.epoch() >= 24h * (date + 1)
    and (if watch.broken_since is some(from) { is_outside(from, last, date) })
    and every n: Int {
      if @silences.row((name, n)) is some(span) { is_outside(span.from, span.until, date) }
    }
}

// No time between these two is on the date.
spec fn is_outside(one: Moment, other: Moment, date: Int) -> Bool {
  one == other
    or max(one, other) - Moment.epoch() <= 24h * date
    or min(one, other) - Moment.epoch() >= 24h * (date + 1)
}

// No two services with a known caller in common are on trial.
pub spec fn State.keeps_trials_apart(self) -> Bool {
  every one: Text {
    every other: Text {
      if one != other and @has_on_trial(one) and @has_on_trial(other) {
        not @share_a_caller(one, other)
      }
    }
  }
}

// No trial has started since `before` while a service with a caller in common may still be off.
pub spec fn State.starts_trials_apart(self, before: State) -> Bool {
  every one: Text {
    every other: Text {
      if one != other
          and @has_on_trial(one)
          and not before.has_on_trial(one)
          and @awaits_resume(other) {
        not @share_a_caller(one, other)
      }
    }
  }
}

// If this plan is for the last trial, it has a date for every pattern of every caller.
pub spec fn State.has_patterns_in(self, name: Str, plan: Plan) -> Bool {
  every caller: Text {
    if plan.stage is :five_weeks
        and @callers.row((name, caller)) is some(usage)
        and not usage.days.is_empty()
        and patterns.find(usage.days) returns found {
      every pattern in found.patterns { plan.includes(pattern.rhythm) }
    }
  }
}

pub spec fn State.plans_for_patterns(self) -> Bool {
  every name: Text {
    if @services.row(name) is some(service) and service.phase.plan() is some(plan) {
      @has_patterns_in(name, plan)
    }
  }
}

pub proof fn new_state_is_valid() {
  claim State {}.respects_holds() and State {}.keeps_trials_apart()
  claim State {}.plans_for_patterns() and State {}.awaits_expected_uses()
}

pub State is saved_state.Stored {
  keeps_members = true

  fn rules(before: State, after: State, edit tx: Tx) {
    // A new table won't compile until it's listed here.
    State {
      services,
      callers,
      holds,
      history,
      retirements,
      evidence_files,
      switch_offs,
      dropped_plans,
      expected_uses,
      pattern_entries_made: _,
      silences,
    } = after

    none_removed = services.all_changes(before.services, (_, _, service) => service is not none)
    kept_none_removed = tx.keeps_rule("a service is never forgotten again", none_removed)
    proved require kept_none_removed

    no_caller_lost = callers.all_changes(before.callers, (_, _, usage) => usage is not none)
    kept_no_caller_lost = tx.keeps_rule("a known caller stays known", no_caller_lost)
    proved require kept_no_caller_lost

    holds_respected = holds.all_changes(before.holds, ((name, _), _, hold) => {
      hold is none or services.get(name)?.phase == :held
    })
      and services.all_changes(before.services, (name, _, service) => {
        service?.phase == :held or holds.count_under(name) == 0
      })

    tx.guard_rule("a service that has a hold is held", holds_respected)

    only_own_lifted = holds.all_old_rows(
      before.holds,
      hold => tx.role >= successor_role or hold.by?.id == tx.user_id,
    )

    kept_only_own_lifted =
      tx.keeps_rule("only whoever placed a hold, or the successor, lifts it", only_own_lifted)
    proved require kept_only_own_lifted

    uses_awaited = expected_uses.all_changes(before.expected_uses, ((name, _), _, entry) => {
      entry is none or is_waiting(services.get(name))
    })
      and services.all_changes(before.services, (name, _, service) => {
        is_waiting(service) or expected_uses.count_under(name) == 0
      })

    tx.guard_rule("a service waits for its expected uses", uses_awaited)

    // The store can't see a check-in's uses, so `lifecycle.check_in` claims which entries it
    // closes.
    only_own_removed = expected_uses.all_changes(before.expected_uses, ((name, _), was, entry) => {
      owner = was?.added_by() else return true
      if entry is some(kept) { return kept.added_by() == owner and kept.date == was?.date }
      tx.role >= successor_role
        or owner.id == tx.user_id
        or services.get(name)?.watch.last_check_in == tx.now
    })

    kept_only_own_removed =
      tx.keeps_rule("only whoever expects a use, or the successor, removes it", only_own_removed)
    proved require kept_only_own_removed

    no_silence_counted = services.all_changes(before.services, (_, was, service) => {
      progress.counts_no_silence(was, service else return true, tx.now)
    })

    kept_no_silence_counted = tx.keeps_rule("silence is never counted", no_silence_counted)
    proved require kept_no_silence_counted

    no_silence_excused = services.all_changes(before.services, (_, was, service) => {
      progress.excuses_no_silence(was else return true, service else return true, tx.now)
    })

    kept_no_silence_excused = tx.keeps_rule("a new interval excuses no silence", no_silence_excused)
    proved require kept_no_silence_excused

    successor_sets_intervals = services.all_changes(before.services, (_, was, service) => {
      was is none or was?.check_in_seconds == service?.check_in_seconds or tx.role >= successor_role
    })

    kept_successor_sets_intervals =
      tx.keeps_rule("only the successor changes an interval", successor_sets_intervals)
    proved require kept_successor_sets_intervals

    silences_recorded = services.all_changes(before.services, (name, was, service) => {
      added = silences.get((name, before.silences.count_under(name)))
      progress.records_silence(
        was?.watch else Watch {},
        service?.watch else return true,
        added,
        tx.now,
      )
    }) and silences.all_old_rows(before.silences, _ => false)

    kept_silences_recorded = tx.keeps_rule("every silence stays on record", silences_recorded)
    proved require kept_silences_recorded

    no_step_skipped = services.all_changes(before.services, (_, was, service) => {
      progress.skips_no_step(was, service else return true, tx.now)
    })

    kept_no_step_skipped = tx.keeps_rule("no step is skipped", no_step_skipped)
    proved require kept_no_step_skipped

    dates_planned = services.all_changes(before.services, (_, was, service) => {
      coverage.plans_likely_dates(was, service else return true)
    })

    kept_dates_planned = tx.keeps_rule("a plan has its likely dates", dates_planned)
    proved require kept_dates_planned

    dates_watched = services.all_changes(before.services, (_, was, service) => {
      coverage.watches_likely_dates(was, service else return true, tx.now)
    })

    kept_dates_watched = tx.keeps_rule("no part of a likely date is missed", dates_watched)
    proved require kept_dates_watched

    notice_given = services.all_changes(before.services, (_, was, service) => {
      progress.plans_fairly(was, service else return true, tx.now)
    })

    kept_notice_given = tx.keeps_rule("a plan gives notice, and only moves up whole", notice_given)
    proved require kept_notice_given

    pause_tracked = services.all_changes(before.services, (_, was, service) => {
      progress.tracks_pause(was, service else return true, tx.now)
    })

    kept_pause_tracked = tx.keeps_rule("a pause counts until it's reported over", pause_tracked)
    proved require kept_pause_tracked

    offs_recorded = services.all_changes(before.services, (name, was, service) => {
      added = switch_offs.get((name, before.switch_offs.count_under(name)))
      progress.records_switch_off(was, service else return true, added, tx.now)
    }) and switch_offs.all_old_rows(before.switch_offs, _ => false)

    kept_offs_recorded = tx.keeps_rule("every switch-off stays on record", offs_recorded)
    proved require kept_offs_recorded

    stuck_tracked = services.all_changes(before.services, (_, was, service) => {
      progress.tracks_stuck(was else return true, service else return true, tx.now)
    })

    kept_stuck_tracked =
      tx.keeps_rule("only its check-ins say if a service is stuck", stuck_tracked)
    proved require kept_stuck_tracked

    // This asks the code that decides. `starts_trials_apart`, below, is proved without it.
    starts_apart = services.all_changes(before.services, (name, was, service) => {
      not is_on_trial(service) or is_on_trial(was) or rivals.paused_rival(after, name) is none
    })

    tx.guard_rule("no trial starts while a rival is paused", starts_apart)

    use_starts_over = callers.all_changes(before.callers, ((name, _), _, _) => {
      services.get(name) is some(service) and progress.is_back_at_start(service)
    })

    kept_use_starts_over = tx.keeps_rule("a use starts the trials over", use_starts_over)
    proved require kept_use_starts_over

    need_holds = callers.all_changes(before.callers, ((name, _), _, _) => {
      not progress.may_have_been_off(before.services.get(name)) or holds.count_under(name) > 0
    })

    kept_need_holds = tx.keeps_rule("a use of a service that's off holds it", need_holds)
    proved require kept_need_holds

    history_fixed = history.all_old_rows(before.history, _ => false)
    kept_history_fixed = tx.keeps_rule("history is never rewritten", history_fixed)
    proved require kept_history_fixed

    evidence_filed = services.all_changes(before.services, (name, was, service) => {
      service?.phase != :retired
        or was?.phase == :retired
        or retirements.count_under(name) > before.retirements.count_under(name)
    }) and retirements.all_changes(before.retirements, (key, _, _) => evidence_files.has(key))

    kept_evidence_filed = tx.keeps_rule("every retirement has its evidence", evidence_filed)
    proved require kept_evidence_filed

    evidence_fixed = retirements.all_old_rows(before.retirements, _ => false)
      and evidence_files.all_old_rows(before.evidence_files, _ => false)

    kept_evidence_fixed = tx.keeps_rule("evidence is never rewritten", evidence_fixed)
    proved require kept_evidence_fixed

    drops_noted = services.all_changes(before.services, (name, was, service) => {
      plan = was?.phase.plan() else return true
      service?.phase.plan() == plan
        or tx.now >= plan.ends
        or dropped_plans.get(before.dropped_plans.size()) == name
    })

    tx.guard_rule("rivals hear of a plan that's given up", drops_noted)

    if not tx.skips_proof {
      proved require if before.respects_holds() { after.respects_holds() }
      proved require if before.respects_holds() { drops_noted }
      proved require if before.awaits_expected_uses() { after.awaits_expected_uses() }
      proved require if before.keeps_trials_apart() { after.keeps_trials_apart() }
      proved require after.starts_trials_apart(before)
      proved require if before.plans_for_patterns() { after.plans_for_patterns() }
    }
  }
}

fn is_on_trial(service: Service?) -> Bool { service?.phase is some(:on_trial(_)) }

fn is_waiting(service: Service?) -> Bool { service?.phase is some(:observing | :held) }

// Takes a service through its trials: plans each one, starts it, ends it, and retires the service.
import ./coverage
import ./earlier_releases
import ./evidence { Retirement }
import ./history { Inconclusive, Pass }
import ./plan { Outlook, Plan, Stage }
import ./rivals
import ./service { Phase, Service }
import ./state { State }
import ./trial { Setback, Trial }

// How long colleagues can see a trial coming before it starts.
const notice = 48h

// Returns the phase after a check-in that reports no use.
pub fn advance(
  edit state: State,
  name: Str,
  service: Service,
  last: Moment,
  now: Moment,
  paused: Duration?,
) -> Phase {
  claim if service.phase is :observing | :held and (old state).has_expected_use(name) {
    result == service.phase
  }

  claim if result.plan() is some(made) {
    service.phase.plan() == made or (old state).has_patterns_in(name, made)
  }

  claim if paused is none and result is :on_trial(trial) {
    trial.paused == if service.phase is :on_trial(earlier) { earlier.paused } else { 0s }
  }

  claim if result is :on_trial(trial) { now - trial.plan.starts - trial.paused <= 12h }
  claim if result is :retired and service.phase is not :retired {
    state.retirements.count_in(:under(name)) > (old state).retirements.count_in(:under(name))
  }

  claim state.keeps_history_of(old state)

  match service.phase {
    :observing if service.is_ready_for_trials() and state.expected_uses.count_under(name) == 0 => {
      schedule(edit state, name, :one_hour, now)
    }
    :scheduled(planned) if now >= planned.starts => start(edit state, name, planned, now)
    :scheduled(planned) if may_move_up(state, name, service) =>
      move_up(edit state, name, planned, now)
    :on_trial(trial) => go_on(edit state, name, service, copy trial, last, now, paused)
    else => service.phase
  }
}

fn schedule(edit state: State, name: Str, stage: Stage, now: Moment) -> Phase {
  claim result is :scheduled(made) and (old state).has_patterns_in(name, made)

  outlook = outlook_for(state, name)
  chosen = plan.choose(stage, outlook, now + notice, rivals.reserved_times(state, name))
  state.note(name, now, :trial_scheduled(chosen.summary()))
  :scheduled(chosen)
}

fn may_move_up(state: State, name: Str, service: Service) -> Bool {
  earlier_releases.may_have_left_room(service)
    or (service.drops_seen is some(seen) and rivals.may_have_freed_time(state, name, seen))
}

// The last trial's length depends on which of its dates comes first, so a sooner one may have to be
// stretched to be as long as the one that it replaces.
fn move_up(edit state: State, name: Str, planned: Plan, now: Moment) -> Phase {
  claim result is :scheduled(made) and (made == planned or (old state).has_patterns_in(name, made))

  (outlook, taken) = (outlook_for(state, name), rivals.reserved_times(state, name))
  chosen = plan.choose(
    planned.stage,
    outlook,
    now + notice,
    taken,
    at_least: planned.ends - planned.starts,
  )
  if chosen.starts >= planned.starts { return :scheduled(planned) }
  state.note_dropped_plan(name)
  state.note(name, now, :trial_scheduled(chosen.summary()))
  :scheduled(chosen)
}

fn outlook_for(state: State, name: Str) -> Outlook {
  claim every caller: Text {
    if state.callers.row((name, caller)) is some(usage) { result.expects_patterns_in(usage.days) }
  }

  keys = state.callers.all().under(name).keys()
  prove every caller: Text {
    if state.callers.row((name, caller)) is not none { keys.has((name, caller)) }
  }

  var outlook = Outlook {}
  for done, key in keys {
    invariant every i in 0..done {
      if state.callers.row(keys[i]) is some(usage) { outlook.expects_patterns_in(usage.days) }
    }

    if state.callers.get(key) is some(usage) { outlook.add_caller(usage.days) }
  }

  outlook
}

fn start(edit state: State, name: Str, planned: Plan, now: Moment) -> Phase {
  claim result is :scheduled(_) or (result is :on_trial(_) and now <= planned.starts + 6h)

  rival = rivals.paused_rival(state, name)
  if now > planned.latest_start() {
    why: Setback = if rival is none { :start_missed } else { :rival_still_paused }
    return try_again(
      edit state,
      name,
      Inconclusive { trial: planned.summary(), why, waited_for: rival },
      now,
    )
  }

  if rival is not none { return :scheduled(planned) }
  state.note(name, now, :trial_started(planned.summary()))
  :on_trial(Trial { plan: planned })
}

fn go_on(
  edit state: State,
  name: Str,
  service: Service,
  take trial: Trial,
  last: Moment,
  now: Moment,
  paused: Duration?,
) -> Phase {
  claim paused is not none
    or coverage.has_no_date_between((old trial).plan, last, now)
    or (result is :scheduled(again) and again.stage == (old trial).plan.stage)

  if rivals.stuck_rival(state, name) is some(rival) {
    outcome = Inconclusive {
      trial: trial.plan.summary(),
      why: :rival_still_paused,
      waited_for: rival,
    }

    return try_again(edit state, name, outcome, now)
  }

  match trial.record(last, now, paused) {
    :undecided => :on_trial(trial)
    :inconclusive(why) => {
      try_again(edit state, name, Inconclusive { trial: trial.plan.summary(), why }, now)
    }
    :passed => {
      pass = Pass { trial: trial.plan.summary(), paused_seconds: trial.paused.seconds() }
      state.note(name, now, :trial_passed(pass))
      if trial.plan.stage.next() is some(stage) { return schedule(edit state, name, stage, now) }
      retire(edit state, name, service, now)
    }
  }
}

fn retire(edit state: State, name: Str, service: Service, now: Moment) -> Phase {
  state.note(name, now, :retired)
  callers = state.callers.all().under(name).map(row => row.value().summary(row.key().1))
  number = state.retirements.count_under(name) + 1
  state.retirements.insert((name, number), Retirement {
    retired_at: now,
    description: service.description,
    watched: service.watch.watched,
    quiet: service.watch.quiet,
    callers,
    history_size: state.history.count_under(name),
  })

  state.write_evidence_file(name, number)
  :retired
}

fn try_again(edit state: State, name: Str, outcome: Inconclusive, now: Moment) -> Phase {
  state.note(name, now, :trial_inconclusive(outcome))
  state.note_dropped_plan(name)
  schedule(edit state, name, outcome.trial.stage, now)
}

// Records what a use, a hold or an expected use has cut short, if anything.
pub fn note_interruption(edit state: State, name: Str, phase: Phase, now: Moment) {
  if phase.plan() is some(planned) {
    state.note(name, now, :trial_canceled(planned.summary()))
    state.note_dropped_plan(name)
  }

  if phase is :retired { state.note(name, now, :restored) }
}

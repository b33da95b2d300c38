// These tests break each of the store's rules (rules/) on purpose. The routes never do, so nothing
// else would notice if a rule were weakened or removed.
import ./dates { day_at, moment_at }
import ./expected_use { Addition }
import ./fleet { Fleet }
import ./hold { Person }
import ./intervals
import ./lifecycle { Report }
import ./plan { Plan, Stage }
import ./service { CheckInSeconds, Phase, UntoldChange }
import ./trial { Trial }

// Returns a fleet whose fax has this status. Its rival, telex, is a trial behind it.
fn fleet_at(status: Str) -> Fleet {
  var fleet = Fleet.nearly_observed(["fax", "telex"])
  for name in ["fax", "telex"] { _ = fleet.call(name, "billing") }
  if status == "held" { fleet.object("fax") }
  fleet.run_until("fax", status)
  fleet
}

// Returns the first rule that refuses this edit, if Bo makes it `after` the last check-in.
fn refusal(fleet: Fleet, after: Duration, make_edit: fn(edit State, Moment)) -> Text {
  var edited = copy fleet.state, tx = saved_state.fake_tx("bo", fleet.now + after)
  make_edit(edit edited, tx.now)
  saved_state.run_rules(fleet.state, edited, edit tx)
  tx.broken_rule?.text() else "none"
}

fn set_phase(edit state: State, name: Str, take phase: Phase) {
  state.services.put(name, Service { ..state.service(name), phase })
}

fn plan_of(state: State, name: Str) -> Plan {
  state.service(name).phase.plan() else panic("it has no plan")
}

fn start_trial(edit state: State, name: Str, now: Moment) {
  phase: Phase = :on_trial(Trial { plan: plan_of(state, name) })
  var service = Service { ..state.service(name), phase, owes_resume: true }
  if service.off_since is none { service.off_since = now }
  _ = service.watch.record(none, now)
  state.services.put(name, service)
}

test "a hold is respected, and isn't lifted by just anyone" {
  held = fleet_at("held")
  expect refusal(held, 0s, (state, _) => set_phase(edit state, "fax", :observing))
    == "a service that has a hold is held"
  expect refusal(held, 0s, (state, now) => {
    state.holds.insert(("telex", "1"), Hold { kind: :call, by: none, note: "", placed_at: now })
  }) == "a service that has a hold is held"

  expect refusal(held, 0s, (state, _) => state.holds.clear())
    == "only whoever placed a hold, or the successor, lifts it"
}

test "a service with an expected use can't have a plan, a trial or a retirement" {
  var fleet = fleet_at(each("scheduled", "on_trial", "retired"))
  (phase, rule) = (fleet.state.service("fax").phase, "a service waits for its expected uses")
  date = day_at("2028-01-31")
  expect refusal(fleet, 0s, (state, now) => {
    added = Addition { by: Person { id: "bo", name: "bo" }, added_at: now, history_position: 0 }
    state.expected_uses.insert(("fax", "1"), ExpectedUse { date, source: :colleague(added) })
  }) == rule

  fleet = fleet_at("observing")
  fleet.expect_use("fax", date)
  expect refusal(fleet, 0s, (state, _) => set_phase(edit state, "fax", phase)) == rule
}

test "a colleague's expected use isn't removed or redated by just anyone" {
  var fleet = fleet_at("observing")
  fleet.expect_use("fax", day_at("2028-01-31"))
  key = fleet.state.expected_uses.all().keys()[0]
  rule = "only whoever expects a use, or the successor, removes it"
  expect refusal(fleet, 1s, (state, _) => state.expected_uses.remove(key)) == rule
  expect refusal(fleet, each(0s, 1s), (state, _) => {
    _ = state.expected_uses.update(key, entry => { entry.date -= 1 })
  }) == rule
}

// Has fax check in, and adds to one of its counts.
fn count(edit state: State, now: Moment, which: Str, time: Duration) {
  var service = state.service("fax")
  _ = service.watch.record(none, now)
  if which == "watched" { service.watch.watched += time }
  if which == "quiet" { service.watch.quiet += time }
  if which == "paused" and edit service.phase is :on_trial(trial) { trial.paused += time }
  state.services.put("fax", service)
}

test "no more is counted than the time between two prompt check-ins" {
  var fleet = fleet_at("on_trial")
  fleet.tick()
  (which, rule) = (each("watched", "quiet", "paused"), "silence is never counted")
  expect refusal(fleet, 3h, (state, now) => count(edit state, now, which, 3h)) == "none"
  expect refusal(fleet, 1h, (state, now) => count(edit state, now, which, 61m)) == rule
  expect refusal(fleet, 3h + 1ms, (state, now) => count(edit state, now, which, 1ms)) == rule
}

fn set_interval(edit state: State, check_in_seconds: CheckInSeconds, untold_change: UntoldChange?) {
  state.services.put("fax", Service { ..state.service("fax"), check_in_seconds, untold_change })
}

test "an interval isn't changed by just anyone" {
  expect refusal(fleet_at("observing"), each(0s, 1m), (state, now) => {
    intervals.change(edit state, "fax", 60, Person { id: "sam", name: "sam" }, now)
  }) == "only the successor changes an interval"
}

test "a new interval can't end a silence, or pass for the one that the agent was told" {
  var fleet = fleet_at("observing")
  fleet.change_interval("fax", 60)
  fleet.tick()
  untold = each(
    none,
    some(UntoldChange { last_told_seconds: 60, agent_was_silent: false }),
    some(UntoldChange { last_told_seconds: 61, agent_was_silent: true }),
  )

  expect refusal(fleet, 4m, (state, _) => set_interval(edit state, 3_600, untold))
    == "a new interval excuses no silence"

  fleet.now += 4m
  fleet.change_interval("fax", 3_600)
  expect refusal(fleet, 0s, (state, now) => count(edit state, now, "watched", 1ms))
    == "silence is never counted"
}

test "a silence can't be left off the record" {
  var fleet = fleet_at("observing")
  rule = "every silence stays on record"
  expect refusal(fleet, 5h, (state, now) => {
    _ = state.services.update("fax", fax => { fax.watch.last_check_in = now })
  }) == rule

  fleet.now += 5h
  fleet.tick()
  broken_since = each(none, some(fleet.now))
  expect refusal(fleet, 0s, (state, _) => {
    _ = state.services.update("fax", fax => { fax.watch.broken_since = broken_since })
  }) == rule

  fleet.tick()
  expect refusal(fleet, 0s, (state, _) => state.silences.remove(("fax", 1))) == rule
}

test "the last check-in can't be redated" {
  expect refusal(fleet_at("observing"), 5h, (state, now) => {
    count(edit state, now - 1h, "watched", 0s)
  }) == "silence is never counted"
}

test "a step toward retirement can't be skipped or cut short" {
  (observing, on_trial, rule) = (fleet_at("observing"), fleet_at("on_trial"), "no step is skipped")
  first = plan_of(on_trial.state, "fax")
  second = Plan { ..first, stage: :two_days, ends: first.starts + 48h }
  expect refusal(observing, 0s, (state, _) => set_phase(edit state, "fax", :scheduled(first)))
    == rule
  expect refusal(on_trial, 2h, (state, _) => set_phase(edit state, "fax", :scheduled(second)))
    == rule
  expect refusal(on_trial, 2h, (state, _) => set_phase(edit state, "fax", :retired)) == rule
}

// Returns a fleet whose fax has this stage scheduled.
fn fleet_before(stage: Stage) -> Fleet {
  var fleet = Fleet.nearly_observed(["fax"])
  while fleet.state.service("fax").phase.plan()?.stage != stage { fleet.tick() }
  fleet
}

fn replan(edit state: State, take plan: Plan) {
  state.note_dropped_plan("fax")
  set_phase(edit state, "fax", :scheduled(plan))
}

fn refusal_of_dates(fleet: Fleet, written: Str) -> Text {
  plan = Plan { ..plan_of(fleet.state, "fax"), dates: written.words().map(date => day_at(date)) }
  refusal(fleet, 0s, (state, _) => replan(edit state, plan))
}

test "a plan can't leave out its likely dates, or have one outside it" {
  (week, last, rule) =
    (fleet_before(:one_week), fleet_before(:five_weeks), "a plan has its likely dates")
  expect refusal_of_dates(week, "2027-03-29 2027-04-03") == "none"
  for dates in ["", "2027-03-28", "2027-04-04"] { expect refusal_of_dates(week, dates) == rule }

  expect refusal_of_dates(last, "2027-06-30 2027-07-01 2027-07-02") == "none"
  for dates in ["2027-06-30 2027-07-02", "2027-06-29 2027-07-01"] {
    expect refusal_of_dates(last, dates) == rule
  }
}

test "a plan can't be put off, shortened, or moved with less than two days' notice" {
  var fleet = fleet_before(:one_hour)
  waiting = Plan { stage: :one_hour, starts: fleet.now + 72h, ends: fleet.now + 74h, dates: [] }
  set_phase(edit fleet.state, "fax", :scheduled(waiting))
  (notice, length, is_fair) =
    each((48h, 2h, true), (48h - 1ms, 2h, false), (48h, 1h, false), (73h, 2h, false))
  expect refusal(fleet, 0s, (state, now) => {
    replan(edit state, Plan { ..waiting, starts: now + notice, ends: now + notice + length })
  }) == if is_fair { "none" } else { "a plan gives notice, and only moves up whole" }
}

test "a plan can't be given up unnoticed" {
  expect refusal(fleet_at(each("scheduled", "on_trial")), 0s, (state, _) => {
    set_phase(edit state, "fax", :observing)
  }) == "rivals hear of a plan that's given up"
}

test "a trial can't start too late for its dates" {
  fleet = fleet_before(:one_week)
  in_time = plan_of(fleet.state, "fax").starts + 12h - fleet.now
  expect refusal(fleet, in_time, (state, now) => start_trial(edit state, "fax", now)) == "none"
  expect refusal(fleet, in_time + 1ms, (state, now) => start_trial(edit state, "fax", now))
    == "no part of a likely date is missed"
}

test "a trial can't go on if part of a likely date wasn't both paused and watched" {
  var fleet = fleet_before(:one_week)
  while fleet.now < moment_at("2027-03-30T23:00:00Z") { fleet.tick() }
  rule = "no part of a likely date is missed"
  expect refusal(fleet, 1h, (state, now) => count(edit state, now, "watched", 0s)) == "none"
  expect refusal(fleet, 2h, (state, now) => count(edit state, now, "watched", 2h)) == "none"
  expect refusal(fleet, 2h, (state, now) => count(edit state, now, "watched", 1h)) == rule
  expect refusal(fleet, 2h, (state, now) => {
    count(edit state, now, "watched", 2h)
    state.services.put("fax", Service { ..state.service("fax"), is_paused: false })
  }) == rule
}

// One silence can reach from before a date to past the trial's end.
test "a trial can't pass across a likely date that was missed" {
  var fleet = fleet_before(each(Stage.one_week, Stage.five_weeks))
  fleet.run_until("fax", "on_trial")
  plan = plan_of(fleet.state, "fax")
  set_phase(edit fleet.state, "fax", :on_trial(Trial { plan, paused: plan.stage.length }))
  next: Phase = if plan.stage is :five_weeks {
    :retired
  } else {
    :scheduled(plan_of(fleet_before(:five_weeks).state, "fax"))
  }

  expect refusal(fleet, plan.stage.length, (state, now) => {
    count(edit state, now, "watched", 0s)
    set_phase(edit state, "fax", next)
  }) == "no part of a likely date is missed"
}

test "rivals can't come to be on trial together" {
  fleet = fleet_at("on_trial")
  expect refusal(fleet, 24h, (state, now) => start_trial(edit state, "telex", now))
    == "no trial starts while a rival is paused"
}

fn unmark(edit state: State, is_paused: Bool) {
  state.services.put("fax", Service { ..state.service("fax"), is_paused, owes_resume: false })
}

test "a service counts as paused until a check-in reports it running" {
  var fleet = fleet_at("on_trial")
  fleet.tick()
  rule = "a pause counts until it's reported over"
  expect refusal(fleet, 0s, (state, _) => unmark(edit state, is_paused: false)) == rule

  fleet.object("fax")
  expect refusal(fleet, 1h, (state, _) => unmark(edit state, is_paused: false)) == rule
  is_paused = each(true, false)
  expect refusal(fleet, 1h, (state, now) => {
    count(edit state, now, "watched", 1h)
    end_switch_off(edit state, now)
    unmark(edit state, is_paused)
  }) == if is_paused { rule } else { "none" }
}

fn end_switch_off(edit state: State, until: Moment) {
  from = state.service("fax").off_since else panic("it isn't off")
  state.switch_offs.insert(("fax", 0), Span { from, until })
}

test "a switch-off can't be redated, cut short or left off the record" {
  var fleet = fleet_at("on_trial")
  rule = "every switch-off stays on record"
  expect refusal(fleet, 1h, (state, now) => {
    state.services.put("fax", Service { ..state.service("fax"), off_since: now })
  }) == rule

  fleet.object("fax")
  is_recorded = each(true, false)
  expect refusal(fleet, 1h, (state, now) => {
    count(edit state, now, "watched", 1h)
    if is_recorded { end_switch_off(edit state, now - 1ms) }
    unmark(edit state, is_paused: false)
  }) == rule
}

test "only a check-in says that a service is paused" {
  expect refusal(fleet_at("on_trial"), 1h, (state, _) => {
    state.services.put("fax", Service { ..state.service("fax"), is_paused: true })
  }) == "a pause counts until it's reported over"
}

test "a service is stuck for as long as its check-ins say so" {
  var fleet = fleet_at("on_trial")
  fleet.object("fax")
  for _ in 0..2 {
    _ = fleet.send("fax", Report { ..fleet.faithful_report("fax"), is_paused: true })
  }

  expect refusal(fleet, each(0s, 1h), (state, _) => {
    state.services.put("fax", Service { ..state.service("fax"), is_stuck: false })
  }) == "only its check-ins say if a service is stuck"
}

// Records a use of fax, and leaves it with this phase and quiet time.
fn record_use(edit state: State, now: Moment, take phase: Phase, quiet: Duration) {
  state.callers.insert(("fax", "cron"), Usage { first: now, last: now })
  var service = Service { ..state.service("fax"), phase }
  service.watch.quiet = quiet
  state.note_dropped_plan("fax")
  state.services.put("fax", service)
}

test "a use can't leave a service on its way to retirement, or keep its quiet time" {
  (fleet, rule) =
    (fleet_at(each("scheduled", "on_trial", "retired")), "a use starts the trials over")
  phase = fleet.state.service("fax").phase
  expect refusal(fleet, 0s, (state, now) => record_use(edit state, now, phase, 0s)) == rule
  expect refusal(fleet, 0s, (state, now) => record_use(edit state, now, :observing, 1h)) == rule
}

test "a use needs a hold only if the service was switched off" {
  var fleet = fleet_at(each("on_trial", "retired"))
  rule = "a use of a service that's off holds it"
  expect refusal(fleet, 0s, (state, now) => record_use(edit state, now, :observing, 0s)) == rule

  fleet = fleet_at("scheduled")
  expect refusal(fleet, 0s, (state, now) => record_use(edit state, now, :observing, 0s)) == "none"

  // Its first trial has just passed, and its agent has yet to resume it.
  fleet.run_until("fax", "on_trial")
  fleet.run_until("fax", "scheduled")
  expect refusal(fleet, 0s, (state, now) => record_use(edit state, now, :observing, 0s)) == rule
}

test "the time that a service was held isn't quiet time" {
  var fleet = fleet_at("held")
  fleet.tick()
  fleet.state.holds.clear()
  expect refusal(fleet, 0s, (state, _) => set_phase(edit state, "fax", :observing))
    == "no step is skipped"
}

test "a retirement needs its evidence, and a pause that lasted to the end" {
  var fleet = fleet_at("on_trial")
  while plan_of(fleet.state, "fax").stage is not :five_weeks
      or fleet.now < plan_of(fleet.state, "fax").ends {
    fleet.tick()
  }

  expect refusal(fleet, 1h, (state, now) => {
    count(edit state, now, "watched", 1h)
    set_phase(edit state, "fax", :retired)
  }) == "every retirement has its evidence"

  expect refusal(fleet, 1h, (state, now) => {
    count(edit state, now, "watched", 1h)
    state.services.put("fax", Service { ..state.service("fax"), phase: :retired, is_paused: false })
  }) == "no step is skipped"
}

test "nothing on record is removed" {
  fleet = fleet_at("retired")
  expect refusal(fleet, 0s, (state, _) => state.services.remove("fax"))
    == "a service is never forgotten again"
  expect refusal(fleet, 0s, (state, _) => state.callers.remove(("fax", "billing")))
    == "a known caller stays known"
  expect refusal(fleet, 0s, (state, _) => state.switch_offs.remove(("fax", 0)))
    == "every switch-off stays on record"
  expect refusal(fleet, 0s, (state, _) => state.history.remove(("fax", 0)))
    == "history is never rewritten"
  expect refusal(fleet, 0s, (state, _) => state.retirements.remove(("fax", 1)))
    == "evidence is never rewritten"
  expect refusal(fleet, 0s, (state, _) => state.evidence_files.remove(("fax", 1)))
    == "evidence is never rewritten"
}

test "a file of evidence can't be reworded or left out" {
  fleet = fleet_at("retired")
  expect refusal(fleet, 0s, (state, _) => state.evidence_files.put(("fax", 1), "Reworded"))
    == "evidence is never rewritten"

  record = fleet.state.retirements.get(("fax", 1)) else panic("it was retired")
  expect refusal(fleet, 0s, (state, _) => state.retirements.insert(("fax", 2), record))
    == "every retirement has its evidence"
}

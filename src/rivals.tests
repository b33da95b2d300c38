import time
import ./dates { moment_at }
import ./fleet { Fleet }
import ./lifecycle { Report }
import ./plan { Stage }
import ./service { Order }
import ./usage { Use }

// Returns two services that have each been used once, by these callers.
fn fleet_called_by(fax_caller: Str, telex_caller: Str) -> Fleet {
  var fleet = Fleet.nearly_observed(["fax", "telex"])
  _ = fleet.call("fax", fax_caller)
  _ = fleet.call("telex", telex_caller)
  fleet
}

fn hours_paused_together(edit fleet: Fleet) -> Int {
  var hours = 0
  for _ in 0..24 * 400 {
    fleet.tick()
    if fleet.orders.all((_, order) => order is :pause) { hours += 1 }
  }

  expect fleet.status("fax") == "retired" and fleet.status("telex") == "retired"
  hours
}

test "rivals take turns, and both are retired" {
  (fax_caller, telex_caller) = each(("billing", "billing"), ("telex", "cron"), ("cron", "fax"))
  var fleet = fleet_called_by(fax_caller, telex_caller)
  expect hours_paused_together(edit fleet) == 0

  // Their plans never clashed, so neither had to be put off.
  expect fleet.state.history.all().values().all(entry => entry.event is not :trial_inconclusive(_))
}

test "services with different or unidentified callers don't wait for each other" {
  (fax_caller, telex_caller) = each(("billing", "cron"), ("", ""))
  var fleet = fleet_called_by(fax_caller, telex_caller)
  expect hours_paused_together(edit fleet) > 840
}

test "a rival has to be seen running again, even if its trial is canceled or long overdue" {
  var fleet = fleet_called_by("billing", "billing")
  fleet.run_until("fax", "on_trial")
  if each(true, false) { fleet.object("fax") }
  for _ in 0..24 * 10 {
    fleet.now += 1h
    expect fleet.check_in("telex") == :run
  }

  expect fleet.state.history.all().under("telex").values().any(entry => {
    entry.event is :trial_inconclusive(setback) and setback.waited_for == "fax"
  })

  fleet.run_until("telex", "on_trial")
}

test "a caller that turns up during two trials ends the one that it called" {
  var fleet = fleet_called_by("billing", "cron")
  fleet.run_until("telex", "on_trial")
  expect fleet.status("fax") == "on_trial"
  expect fleet.call("telex", "billing") == :run
}

test "past 2,000 callers, a new one still restores the service, and it has every other as a rival" {
  var fleet = fleet_called_by("billing", "cron")
  calls = List.filled_by(1_998, i => Use { caller: "host{i}", at: fleet.now })
  _ = fleet.send("fax", Report { ..fleet.faithful_report("fax"), calls })
  expect not are_rivals(fleet.state, "fax", "telex")

  _ = fleet.call("fax", "host2000")
  fleet.run_until("fax", "on_trial")
  expect fleet.call("fax", "cron") == :run
  expect not fleet.state.callers.has(("fax", "cron")) and fleet.state.callers.has(("fax", ""))
  expect are_rivals(fleet.state, "fax", "telex") and are_rivals(fleet.state, "telex", "fax")
}

fn old_use(caller: Str) -> Use { Use { caller, at: moment_at("2026-06-30T12:00:00Z") } }

// Runs until a day into this trial of telex.
fn run_into_trial(edit fleet: Fleet, stage: Stage) {
  while fleet.state.service("telex").phase.plan()?.stage != stage { fleet.tick() }
  fleet.run_until("telex", "on_trial")
  fleet.run_for(24h)
}

// A minute later, fax says that it's still off, and is told to run.
fn stay_off(edit fleet: Fleet, take calls: List<Use> = []) {
  fleet.now += 1m
  expect fleet.send("fax", Report { ..fleet.faithful_report("fax"), is_paused: true, calls })
    == :run
}

test "a trial stops when a service that's stuck off turns out to share its caller" {
  var fleet = Fleet.just_registered(["fax", "telex"])
  _ = fleet.report("telex", [old_use("payroll")])
  run_into_trial(edit fleet, :one_week)
  expect fleet.status("fax") == "on_trial"
  fleet.object("fax")
  stay_off(edit fleet)
  stay_off(edit fleet, [Use { caller: "payroll", at: fleet.now }])
  expect fleet.check_in("telex") == :run
  fleet.expect_planned_again("telex", :one_week, :rival_still_paused, waited_for: "fax")
}

fn fleet_used_by_cron(names: [Str]) -> Fleet {
  var fleet = Fleet.just_registered(names)
  for name in names { _ = fleet.report(name, [old_use("cron")]) }
  fleet
}

test "a retired rival that's restored only stops a trial if it's slow to resume" {
  var fleet = fleet_used_by_cron(["fax", "telex"])
  run_into_trial(edit fleet, :five_weeks)
  expect fleet.status("fax") == "retired"
  fleet.object("fax")
  stay_off(edit fleet)
  expect fleet.check_in("telex") == :pause
  if each(true, false) {
    fleet.tick()
    expect fleet.check_in("telex") == :pause
  } else {
    stay_off(edit fleet)
    expect fleet.check_in("telex") == :run
    fleet.expect_planned_again("telex", :five_weeks, :rival_still_paused, waited_for: "fax")
  }
}

test "a stuck rival stops a trial that would have passed, but a use or a hold comes first" {
  var fleet = fleet_used_by_cron(["fax", "telex"])
  run_into_trial(edit fleet, :five_weeks)
  fleet.run_for(24h * 34)
  fleet.object("fax")
  for _ in 0..2 { stay_off(edit fleet) }
  fleet.now += 178m

  var resumed = copy fleet, used = copy fleet, held = copy fleet
  _ = resumed.check_in("fax")
  expect resumed.check_in("telex") == :retire
  expect used.call("telex", "cron") == :run and used.status("telex") == "held"
  held.object("telex")
  expect held.check_in("telex") == :run and held.status("telex") == "held"
  expect fleet.check_in("telex") == :run
  fleet.expect_planned_again("telex", :five_weeks, :rival_still_paused, waited_for: "fax")
}

test "a stuck service stops a trial if one of them calls the other, and not if they're unrelated" {
  (caller, order) = each(("telex", Order.run), ("audit", Order.pause), ("", Order.pause))
  var fleet = fleet_called_by("billing", "")
  run_into_trial(edit fleet, :one_week)
  stay_off(edit fleet, [Use { caller, at: fleet.now }])
  expect fleet.check_in("telex") == :pause
  stay_off(edit fleet)
  expect fleet.check_in("telex") == order
}

test "a rival that's off for some other reason stops no trial" {
  var fleet = fleet_called_by("cron", "cron")
  fleet.object("fax")
  run_into_trial(edit fleet, :one_week)
  for _ in 0..2 { stay_off(edit fleet) }
  expect fleet.check_in("telex") == :pause
}

test "a rival gets stuck at the same check-in, wherever an earlier release left off" {
  var fleet = fleet_called_by("cron", "cron")
  run_into_trial(edit fleet, :five_weeks)
  (is_called, upgrade_before) = (each(true, false), each(0, 1))
  if not is_called { fleet.object("fax") }
  for i, order in [Order.pause, Order.run] {
    if i == upgrade_before { fleet.save_as_earlier_release() }
    stay_off(edit fleet, if is_called { [old_use("cron")] } else { [] })
    expect fleet.check_in("telex") == order
  }
}

const in_june = "five_weeks from 2027-06-23 00:00 to 2027-07-28 00:00"
const in_september = "five_weeks from 2027-09-23 00:00 to 2027-10-28 00:00"

// Returns services with one caller, as they are on this date.
fn queue_on(date: Str, names: [Str]) -> Fleet {
  var fleet = fleet_used_by_cron(names)
  fleet.run_to("{date} 09:00")
  fleet
}

test "a plan moves up when a rival is held or used, and its history gains one event" {
  var fleet = queue_on(each("2027-06-10", "2027-06-20"), ["fax", "telex"])
  expect fleet.planned("fax") == in_june and fleet.planned("telex") == in_september
  events = fleet.state.history.count_under("telex")
  if each(true, false) { fleet.object("fax") } else { _ = fleet.call("fax", "cron") }
  fleet.run_for(24h)
  expect fleet.planned("telex") == in_june

  fleet.run_to("2027-06-22 21:00")
  expect fleet.state.history.count_under("telex") == events + 1
  expect fleet.state.history.get(("telex", events))?.event is some(:trial_scheduled(_))
  fleet.run_until("telex", "retired")
  expect "{time.date(fleet.now)}" == "2027-07-28"
}

test "a plan stays where it is if moving would give too little notice" {
  var fleet = queue_on("2027-06-22", ["fax", "telex"])
  events = fleet.state.history.count_under("telex")
  fleet.object("fax")
  fleet.run_for(24h * 7)
  expect fleet.planned("telex") == in_september
  expect fleet.state.history.count_under("telex") == events
}

test "one rival takes the time that's given up, and the next takes the time that this leaves" {
  var fleet = queue_on("2027-08-10", ["fax", "telex", "pager"])
  expect fleet.planned("fax") == in_september
  in_december = fleet.planned("telex")
  fleet.object("fax")
  first = each("telex", "pager")
  _ = fleet.check_in(first)
  fleet.run_for(24h)
  for name in ["telex", "pager"] {
    expect fleet.planned(name) == if name == first { in_september } else { in_december }
  }
}

test "a plan that an earlier release left waiting moves up" {
  var fleet = queue_on("2027-06-10", ["fax", "telex"])
  fleet.object("fax")
  fleet.save_as_earlier_release()
  fleet.tick()
  expect fleet.planned("telex") == in_june
}

// A fresh plan from August 13 would end on October 9.
test "a last trial that moves up keeps its length" {
  var fleet = Fleet.just_registered(["fax", "telex"])
  _ = fleet.report("fax", [Use { caller: "audit", at: moment_at("2026-11-10T12:00:00Z") }])
  _ = fleet.report("telex", [Use { caller: "audit", at: moment_at("2026-11-20T12:00:00Z") }])
  fleet.run_to("2027-07-10 09:00")
  expect fleet.planned("telex") == "five_weeks from 2027-09-23 00:00 to 2027-11-28 00:00"
  fleet.object("fax")
  fleet.tick()
  expect fleet.planned("telex") == "five_weeks from 2027-08-13 00:00 to 2027-10-18 00:00"
}

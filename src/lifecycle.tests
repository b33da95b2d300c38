import ./dates { moment_at }
import ./fleet { Fleet }

// Returns each stretch for which the service is switched off, until it's retired.
fn shutdowns(edit fleet: Fleet) -> List<Text> {
  var found = List<Text>()
  while fleet.status("fax") != "retired" {
    fleet.run_until("fax", "on_trial")
    from = fleet.now
    while fleet.status("fax") == "on_trial" { fleet.tick() }
    found.push("{from}"[..13] + " for {(fleet.now - from) / 1h}h")
  }

  found
}

// The agent confirms each pause at its next check-in, which adds an hour.
test "an unused service goes through four trials and is retired" {
  var fleet = Fleet.nearly_observed(["fax"])
  expect fleet.status("fax") == "observing"
  expect shutdowns(edit fleet) == [
    "2027-03-03T10 for 2h",
    "2027-03-05T12 for 49h",
    "2027-03-28T00 for 169h",
    "2027-06-23T00 for 841h",
  ]

  expect fleet.check_in("fax") == :retire
}

test "a service that's used every week is never paused" {
  var fleet = Fleet.nearly_observed(["fax"])
  for hour in 0..24 * 60 {
    if hour % 168 == 0 { _ = fleet.call("fax", "billing") }
    fleet.tick()
    expect fleet.status("fax") == "observing"
  }
}

test "a use between trials starts them over, after two quiet weeks" {
  var fleet = Fleet.nearly_observed(["fax"])
  fleet.run_until("fax", "on_trial")
  fleet.run_until("fax", "scheduled")
  fleet.tick()  // It's reported running.
  fleet.now += 1s
  _ = fleet.call("fax", "billing")
  used_at = fleet.now
  fleet.run_until("fax", "scheduled")
  expect fleet.now - used_at == 24h * 14
  expect fleet.state.service("fax").phase.plan()?.stage == :one_hour
}

test "a call or an objection restores a service, and keeps it running" {
  var fleet = Fleet.nearly_observed(["fax"])
  fleet.run_until("fax", each("on_trial", "retired"))
  if each(true, false) { expect fleet.call("fax", "") == :run } else { fleet.object("fax") }
  for _ in 0..24 * 30 {
    expect fleet.check_in("fax") == :run
    fleet.now += 1h
  }

  fleet.lift_holds("fax")
  expect shutdowns(edit fleet).size == 4
}

fn call_while_paused(edit fleet: Fleet) {
  calls: List<Use> = [Use { caller: "billing", at: fleet.now }]
  expect fleet.send("fax", Report { since: fleet.now, is_paused: true, calls }) == :run
}

test "calls to a service that's still off after its trial place one hold" {
  var fleet = Fleet.nearly_observed(["fax"])
  fleet.run_until("fax", "on_trial")
  if each(true, false) { fleet.object("fax") } else { fleet.run_until("fax", "scheduled") }
  for _ in 0..3 { call_while_paused(edit fleet) }
  expect fleet.status("fax") == "held"
  expect fleet.state.holds.all().values().count(hold => hold.kind is :call) == 1
}

test "a call that comes just before the service is running again places a hold" {
  var fleet = Fleet.nearly_observed(["fax"])
  fleet.run_until("fax", "on_trial")
  fleet.run_until("fax", "scheduled")
  calls: List<Use> = [Use { caller: "billing", at: fleet.now + 1s }]
  fleet.now += 1h
  _ = fleet.send("fax", Report { ..fleet.faithful_report("fax"), is_paused: false, calls })
  expect fleet.status("fax") == "held"
}

test "a call places no hold if the service is off for some other reason" {
  var fleet = Fleet.nearly_observed(["fax"])
  call_while_paused(edit fleet)
  expect fleet.status("fax") == "observing"
}

test "a trial isn't started late, and its stage is tried again" {
  var fleet = Fleet.nearly_observed(["fax"])
  fleet.run_until("fax", "scheduled")
  fleet.now += 55h
  expect fleet.check_in("fax") == :run
  expect shutdowns(edit fleet).size == 4
}

test "a trial that the agent doesn't carry out, or doesn't watch, never passes" {
  var fleet = Fleet.nearly_observed(["fax"])
  fleet.run_until("fax", "on_trial")
  (gap, is_paused) = each((1h, false), (3h + 1ms, true))
  for _ in 0..500 {
    fleet.now += gap
    _ = fleet.send("fax", Report { ..fleet.faithful_report("fax"), is_paused })
    expect fleet.state.service("fax").phase.plan()?.stage == :one_hour
  }
}

test "a trial can start six hours late, and is planned again a second after that" {
  var fleet = Fleet.just_registered(["fax"], at: "2027-03-01T00:00:00Z")
  fleet.run_to("2027-06-02 21:00")
  expect fleet.state.service("fax").phase.plan()?.starts == moment_at("2027-06-03T00:00:00Z")
  fleet.now = moment_at("2027-06-03T06:00:00Z")
  var later = copy fleet
  expect fleet.check_in("fax") == :pause

  later.now += 1s
  expect later.check_in("fax") == :run
  later.expect_planned_again("fax", :one_hour, :start_missed)
  expect later.state.service("fax").phase.plan()?.starts == moment_at("2027-06-05T06:00:01Z")
}

// When the service's last trial was planned to start, if it's under way.
fn last_trial_from(fleet: Fleet, name: Str) -> Moment? {
  :on_trial(trial) = fleet.state.service(name).phase else return none
  if trial.plan.stage is :five_weeks { trial.plan.starts } else { none }
}

test "a check-in by hand for an agent that died in a trial frees a related service" {
  var fleet = Fleet.just_registered(["fax", "telex"], at: "2027-03-01T00:00:00Z")
  for name in ["fax", "telex"] {
    _ = fleet.report(name, [Use { caller: "cron", at: moment_at("2026-06-30T21:00:00Z") }])
  }

  fleet.run_to("2027-10-05 00:00")
  expect last_trial_from(fleet, "fax") == moment_at("2027-09-23T00:00:00Z")
  _ = fleet.orders.swap_remove("fax")
  fleet.run_to("2027-10-08 00:00")
  expect fleet.send("fax", Report { since: none, is_paused: false, calls: [] }) == :run
  fleet.expect_planned_again("fax", :five_weeks, :too_little_time_watched)

  _ = fleet.orders.swap_remove("fax")
  fleet.run_to("2027-12-24 00:00")
  expect last_trial_from(fleet, "telex") == fleet.now
}

// Its first three hours don't count either, since the agent had yet to report the pause.
test "a trial can lose 12 hours, and ends at the check-in that shows it has lost more" {
  var fleet = Fleet.just_registered(["fax"], at: "2027-03-01T00:00:00Z")
  fleet.run_to("2027-09-24 00:00")
  expect last_trial_from(fleet, "fax") == moment_at("2027-09-23T00:00:00Z")
  fleet.now += 9h
  var later = copy fleet
  expect fleet.check_in("fax") == :pause
  fleet.run_until("fax", "retired")
  expect fleet.now == moment_at("2027-10-28T12:00:00Z")

  later.now += 1s
  expect later.check_in("fax") == :run
  later.expect_planned_again("fax", :five_weeks, :too_little_time_watched)
}

import ./fleet { Fleet }
import ./lifecycle { Report }
import ./usage { Use }

// Returns two services that have each been used once, by these callers.
fn fleet_called_by(fax_caller: Str, telex_caller: Str) -> Fleet {
  var fleet = Fleet(["fax", "telex"])
  _ = fleet.call("fax", fax_caller)
  _ = fleet.call("telex", telex_caller)
  fleet
}

fn hours_paused_together(edit fleet: Fleet) -> Int {
  var hours = 0
  for _ in 0..24 * 400 {
    fleet.tick()
    if fleet.orders.all((_, order) => order is :pause) { hours += 1 }
  }

  expect fleet.status("fax") == "retired" and fleet.status("telex") == "retired"
  hours
}

test "rivals take turns, and both are retired" {
  (fax_caller, telex_caller) = each(("billing", "billing"), ("telex", "cron"), ("cron", "fax"))
  var fleet = fleet_called_by(fax_caller, telex_caller)
  expect hours_paused_together(edit fleet) == 0

  // Their plans never clashed, so neither had to be put off.
  expect fleet.state.history.all().values().all(entry => entry.event is not :trial_inconclusive(_))
}

test "services with different or unidentified callers don't wait for each other" {
  (fax_caller, telex_caller) = each(("billing", "cron"), ("", ""))
  var fleet = fleet_called_by(fax_caller, telex_caller)
  expect hours_paused_together(edit fleet) > 840
}

test "a rival has to be seen running again, even if its trial is canceled or long overdue" {
  var fleet = fleet_called_by("billing", "billing")
  fleet.run_until("fax", "on_trial")
  if each(true, false) { fleet.object("fax") }
  for _ in 0..24 * 10 {
    fleet.now += 1h
    expect fleet.check_in("telex") == :run
  }

  expect fleet.state.history.all().under("telex").values().any(entry => {
    entry.event is :trial_inconclusive(setback) and setback.waited_for == "fax"
  })

  fleet.run_until("telex", "on_trial")
}

test "a caller that turns up during two trials ends the one that it called" {
  var fleet = fleet_called_by("billing", "cron")
  fleet.run_until("telex", "on_trial")
  expect fleet.status("fax") == "on_trial"
  expect fleet.call("telex", "billing") == :run
}

test "past 2,000 callers, a new one still restores the service, and it has every other as a rival" {
  var fleet = fleet_called_by("billing", "cron")
  calls = List.filled_by(1_998, i => Use { caller: "host{i}", at: fleet.now })
  _ = fleet.send("fax", Report { ..fleet.faithful_report("fax"), calls })
  expect not are_rivals(fleet.state, "fax", "telex")

  _ = fleet.call("fax", "host2000")
  fleet.run_until("fax", "on_trial")
  expect fleet.call("fax", "cron") == :run
  expect not fleet.state.callers.has(("fax", "cron")) and fleet.state.callers.has(("fax", ""))
  expect are_rivals(fleet.state, "fax", "telex") and are_rivals(fleet.state, "telex", "fax")
}

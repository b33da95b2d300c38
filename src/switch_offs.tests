import server/scenarios { kill, start }
import ./dates { moment_at }
import ./fleet { Fleet }
import ./scene { Seen, start_agent, status_of, successor, with_server }
import ./usage { Use }

test "a call that failed in a trial places a hold a day later, even after a restart"
    with scenarios {
  set_time_limit(5m)
  with_server(() => {
    var agent = start_agent(successor(), "fax")
    agent.await_order("pause")
    paused_at = moment_at(agent.since else panic("it has checked in"))
    agent.await_order("run")
    _ = agent.check_in_after(179m)
    kill()
    start([])

    for _ in 0..8 { _ = agent.check_in_after(179m) }
    reply = agent.report([Seen { caller: "payroll", at: "{paused_at + 30m}" }])
    sam = successor()
    expect reply.text_at("order") == "run" and status_of(sam, "fax") == "held"
    holds = sam.get("/services/fax/holds")
    expect holds.int_at("holds.size") == 1
    expect holds.text_at("holds.0.hold.note") == "Called by payroll while switched off."
  })
}

// Returns when fax was told to pause for its next trial, and when it was reported running again.
fn next_switch_off(edit fleet: Fleet) -> (Moment, Moment) {
  fleet.run_until("fax", "on_trial")
  from = fleet.now
  fleet.run_until("fax", "scheduled")
  fleet.tick()
  (from, fleet.now)
}

const called = "Called by payroll while switched off."

test "a switch-off takes in the check-ins at both of its ends, and no more" {
  var fleet = Fleet.just_registered(["fax"])
  (from, until) = next_switch_off(edit fleet)
  fleet.run_for(24h)
  (at, is_within) = each((from - 1s, false), (from, true), (until, true), (until + 1s, false))
  expect fleet.report("fax", [Use { caller: "payroll", at }]) == :run
  expect fleet.status("fax") == if is_within { "held" } else { "observing" }
  expect fleet.hold_notes() == if is_within { [called] } else { [] }
}

test "a use from an earlier switch-off places a hold each time it's sent, unless one is open" {
  var fleet = Fleet.just_registered(["fax"])
  (from, _) = next_switch_off(edit fleet)
  _ = next_switch_off(edit fleet)
  for _ in 0..2 {
    for _ in 0..2 {
      _ = fleet.report("fax", [Use { caller: "payroll", at: from + 30m }])
    }

    expect fleet.hold_notes() == [called]
    fleet.lift_holds("fax")
  }
}

test "a hold's note only blames a caller whose use is dated within a switch-off" {
  var fleet = Fleet.just_registered(["fax"])
  fleet.run_until("fax", "on_trial")
  fleet.now += 1m
  old_use = Use { caller: "payroll", at: moment_at("2024-01-31T22:00:00Z") }
  failed = Use { caller: "billing", at: fleet.now - 5s }
  cases: List<(List<Use>, Text)> = [
    ([old_use, failed], "Called by billing while switched off."),
    (
      [failed, Use { caller: "audit", at: failed.at - 5s }],
      "Called by billing while switched off.",
    ),
    ([old_use], "A use by payroll on 2024-01-31 was reported during a switch-off."),
    (
      [Use { ..old_use, caller: "" }, old_use],
      "A use by an unidentified caller on 2024-01-31 was reported during a switch-off.",
    ),
  ]

  (calls, note) = each(cases)
  expect fleet.report("fax", calls) == :run
  expect fleet.hold_notes() == [note]
}

test "a switch-off that an earlier release left open counts from the start of its trial" {
  var fleet = Fleet.nearly_observed(["fax"])
  for _ in 0..3 { _ = next_switch_off(edit fleet) }
  fleet.run_until("fax", "on_trial")
  from = fleet.now
  fleet.run_for(24h * each(1, 40))
  fleet.save_as_earlier_release()
  _ = fleet.report("fax", [
    Use { caller: "audit", at: from - 1s },
    Use { caller: "payroll", at: from },
  ])
  expect fleet.hold_notes() == [called]
}

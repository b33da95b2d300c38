import ./dates { day_at, moment_at }
import ./fleet { Fleet }
import ./hold { Person }
import ./holds
import ./lifecycle { Report }
import ./usage { Use }

fn file_of(fleet: Fleet, number: Int) -> Text {
  fleet.state.evidence_files.get(("fax", number)) else panic("it was retired")
}

test "the file sets out the trials, the callers, the holds and the silences" {
  var fleet = Fleet.nearly_observed(["fax"])
  dates = ["2026-11-10", "2026-12-10", "2027-01-10"]
  calls = List.filled_by(3, i => Use { caller: "pay\nroll", at: moment_at("{dates[i]}T02:00:00Z") })
  _ = fleet.send("fax", Report { ..fleet.faithful_report("fax"), calls })
  fleet.run_until("fax", "scheduled")
  fleet.object("fax")
  fleet.lift_holds("fax")
  fleet.run_until("fax", "scheduled")
  fleet.now += 72h
  fleet.run_until("fax", "retired")

  expect fleet.state.evidence_files.get(("fax", 1)) == """
    Evidence for the retirement of fax

    Description: ""
    Retired: 2027-07-28T01:00:00.000Z
    Watched for: 237d 14h 0m
    Watched since a use was last reported or a hold lifted: 129d 0h 0m
    These times leave out every silence of the agent. All dates are in UTC.

    Trials passed with no use and no objection
      2027-04-06T03:00:00.000Z  Passed trial 1 of 4: paused and watched for 0d 1h 0m
      2027-04-10T04:00:00.000Z  Passed trial 2 of 4: paused and watched for 2d 0h 0m
      2027-05-14T01:00:00.000Z  Passed trial 3 of 4: paused and watched for 7d 0h 0m, including all of 2027-05-10
      2027-07-28T01:00:00.000Z  Passed trial 4 of 4: paused and watched for 35d 0h 0m, including all of 2027-06-30, 2027-07-01, 2027-07-10

    Known callers
      "pay\\nroll": first 2026-11-10T02:00:00.000Z, last 2027-01-10T02:00:00.000Z, 3 days on record
        day 10 of each month, seen 3 times up to 2027-01-10

    History
      2027-03-18T00:00:00.000Z  No call came for a use expected on 2027-03-10 from "pay\\nroll", for day 10 of each month
      2027-03-18T00:00:00.000Z  Scheduled trial 1 of 4 for 2027-03-20T00:00:00.000Z to 2027-03-20T01:00:00.000Z
      2027-03-18T00:00:00.000Z  Held for an objection by "ann": ""
      2027-03-18T00:00:00.000Z  Canceled trial 1 of 4
      2027-03-18T00:00:00.000Z  "ann" lifted an objection by "ann": ""
      2027-04-01T00:00:00.000Z  Scheduled trial 1 of 4 for 2027-04-03T00:00:00.000Z to 2027-04-03T01:00:00.000Z
      2027-04-04T01:00:00.000Z  Gave up trial 1 of 4, since it couldn't start on time
      2027-04-04T01:00:00.000Z  Scheduled trial 1 of 4 for 2027-04-06T01:00:00.000Z to 2027-04-06T02:00:00.000Z
      2027-04-04T02:00:00.000Z  Not watched from 2027-04-01T00:00:00.000Z to 2027-04-04T01:00:00.000Z
      2027-04-06T01:00:00.000Z  Started trial 1 of 4
      2027-04-06T03:00:00.000Z  Passed trial 1 of 4: paused and watched for 0d 1h 0m
      2027-04-06T03:00:00.000Z  Scheduled trial 2 of 4 for 2027-04-08T03:00:00.000Z to 2027-04-10T03:00:00.000Z
      2027-04-08T03:00:00.000Z  Started trial 2 of 4
      2027-04-10T04:00:00.000Z  Passed trial 2 of 4: paused and watched for 2d 0h 0m
      2027-04-10T04:00:00.000Z  Scheduled trial 3 of 4 for 2027-05-07T00:00:00.000Z to 2027-05-14T00:00:00.000Z
      2027-05-07T00:00:00.000Z  Started trial 3 of 4
      2027-05-14T01:00:00.000Z  Passed trial 3 of 4: paused and watched for 7d 0h 0m, including all of 2027-05-10
      2027-05-14T01:00:00.000Z  Scheduled trial 4 of 4 for 2027-06-23T00:00:00.000Z to 2027-07-28T00:00:00.000Z
      2027-06-23T00:00:00.000Z  Started trial 4 of 4
      2027-07-28T01:00:00.000Z  Passed trial 4 of 4: paused and watched for 35d 0h 0m, including all of 2027-06-30, 2027-07-01, 2027-07-10
      2027-07-28T01:00:00.000Z  Retired

    """
}

test "the file says what became of each date that a colleague added" {
  var fleet = Fleet.nearly_observed(["fax"])
  for date in ["2027-03-02", "2027-03-10"] { fleet.expect_use("fax", day_at(date)) }
  _ = fleet.call("fax", "auditors")
  fleet.lift_holds("fax")
  fleet.now += 24h * 20
  _ = fleet.check_in("fax")
  fleet.remove_expected_uses("fax")
  fleet.run_until("fax", "retired")

  file = file_of(fleet, 1)
  expect file.lines().filter(line => line.contains("use expected")).map(line => line[28..]) == [
    `Added a use expected on 2027-03-02 by "ann": ""`,
    `Added a use expected on 2027-03-10 by "ann": ""`,
    `A call came for a use expected on 2027-03-02 by "ann"`,
    `Watched too little to rule out a use expected on 2027-03-10 by "ann"`,
    `"ann" removed a use expected on 2027-03-10 by "ann": ""`,
  ]
}

test "the file says who changed the interval, from what and to what" {
  var fleet = Fleet.nearly_observed(["fax"])
  fleet.change_interval("fax", 1_200)
  fleet.run_until("fax", "retired")
  file = file_of(fleet, 1)
  expect file.contains(`09:00:00.000Z  "sam" changed the check-in interval from 3600s to 1200s`)
}

test "a second file has just the later passes, and says what restored the service" {
  var fleet = Fleet.just_registered(["fax"], at: "2027-03-01T00:00:00Z")
  fleet.run_until("fax", "retired")
  expect fleet.now == moment_at("2027-10-28T03:00:00Z")
  first = file_of(fleet, 1)
  fleet.place_hold("fax", :ownership, "Mine")
  fleet.run_for(24h)
  fleet.lift_holds("fax")
  fleet.run_until("fax", "retired")
  expect fleet.now == moment_at("2028-01-28T03:00:00Z")
  expect file_of(fleet, 1) == first

  (summary, rest) = file_of(fleet, 2).cut_text("\nHistory\n")
  history = rest else panic("it has a history")
  passes = history.lines().filter(line => line.contains("Passed trial"))
  expect passes.size == 8
  expect summary.lines().filter(line => line.contains("Passed trial")) == passes[4..]
  events = history.lines().map(line => line[28..])
  held = events.find(`Held for a claim of ownership by "ann": "Mine"`) else panic("it was held")
  expect events[held + 1] == "Restored"
}

// Returns fax's file after this many objections, each with the longest note, and each lifted. It
// goes around the Fleet, whose check of the rules is slow on so long a history.
fn file_after_objections(count: Int) -> Text {
  var fleet = Fleet.nearly_observed(["fax"])
  eve = Person { id: "eve", name: "eve" }
  note = "{Char(u8(1))}".repeat(2_000)  // Each of these takes six bytes to quote.
  hold = Hold { kind: :objection, by: eve, note, placed_at: fleet.now }
  for _ in 0..count {
    holds.place(edit fleet.state, "fax", "1", hold)
    holds.lift(edit fleet.state, "fax", "1", eve, fleet.now)
  }

  for _ in 0..24 * 200 {
    fleet.now += 1h
    report = fleet.faithful_report("fax")
    fleet.orders["fax"] = lifecycle.check_in(edit fleet.state, "fax", report, fleet.now)
  }

  file_of(fleet, 1)
}

// This is a quarter of what main.stet lets one change write.
const most_in_a_file = 64 << 20

test "a file can be saved after a flood of objections" {
  expect file_after_objections(3_000).size < most_in_a_file
}

// Each objection is two events of about 12 KB, and the trials and the retirement are 13 more.
test "a file has the latest events that fit, and says how many it leaves out" {
  objections = each(340, 400)
  (summary, rest) = file_after_objections(objections).cut_text("\nHistory\n")
  history = rest else panic("it has a history")
  expect summary.count("Passed trial") == 4 and history.ends_with("Retired\n")
  expect history.size > 8_200_000

  left_out = 2 * objections + 13 - history.lines().count(line => line.starts_with("  2027-"))
  if objections == 340 {
    expect left_out == 0 and not history.contains("leaves out")
  } else {
    expect history.starts_with("  For lack of room, this leaves out {left_out} earlier events.")
  }
}

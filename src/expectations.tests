import json
import time { Date }
import ./dates { at, day_at }
import ./fleet { Fleet }
import ./lifecycle { Report }
import ./service { Service }
import ./usage { Use }

fn use_on(date: Str, caller: Str) -> Use { Use { caller, at: at("{date} 12:00") } }

// The types of fax's events from this time on.
fn events_from(fleet: Fleet, text: Str) -> List<Text> {
  entries = fleet.state.history.all().under("fax").values().filter(entry => entry.at >= at(text))
  entries.map(entry => json.parse(json.encode(entry.event)).at("type").text())
}

test "a colleague's date cancels a plan and frees its time, and the trials later start over" {
  var fleet = Fleet.just_registered(["fax", "telex"])
  for name in ["fax", "telex"] { _ = fleet.report(name, [use_on("2026-06-30", "cron")]) }
  fleet.run_to("2027-06-10 09:00")
  expect fleet.planned("fax") == "five_weeks from 2027-06-23 00:00 to 2027-07-28 00:00"
  expect fleet.planned("telex") == "five_weeks from 2027-09-23 00:00 to 2027-10-28 00:00"

  fleet.expect_use("fax", day_at("2028-01-31"))
  expect waiting_until(fleet.state, "fax") == at("2028-02-08 00:00")
  expect waiting_until(fleet.state, "telex") == none
  fleet.run_for(24h)
  expect fleet.status("fax") == "observing"
  expect events_from(fleet, "2027-06-10 09:00") == ["expected_use_added", "trial_canceled"]
  expect fleet.planned("telex") == "five_weeks from 2027-06-23 00:00 to 2027-07-28 00:00"

  fleet.remove_expected_uses("fax")
  fleet.tick()
  expect fleet.planned("fax") == "one_hour from 2027-06-13 12:00 to 2027-06-13 13:00"
}

test "holds and expected uses don't affect each other" {
  var fleet = Fleet.nearly_observed(["fax"])
  fleet.object("fax")
  for date in ["2027-12-01", "2027-11-01"] { fleet.expect_use("fax", day_at(date)) }
  var removed = copy fleet
  removed.remove_expected_uses("fax")
  expect removed.status("fax") == "held"

  fleet.lift_holds("fax")
  fleet.run_for(24h * 20)
  expect fleet.status("fax") == "observing"
  expect waiting_until(fleet.state, "fax") == at("2027-12-09 00:00")
}

// Ann expects a use on May 31.
fn awaiting_audit() -> Fleet {
  var fleet = Fleet.just_registered(["fax"])
  fleet.expect_use("fax", day_at("2027-05-31"))
  fleet
}

fn open_dates(fleet: Fleet) -> List<Text> {
  fleet.state.expected_uses.all().under("fax").map(row => "{row.value().summary("").date}").sorted()
}

test "a use within a colleague's window closes the entry and holds the service" {
  var fleet = awaiting_audit()
  (from, until) = (at("2027-05-24 00:00"), at("2027-06-08 00:00"))
  (when, date) = each((from, "2027-05-24"), (until - 1ms, "2027-06-07"))
  fleet.now = from - 1s
  _ = fleet.call("fax", "auditors")
  expect fleet.status("fax") == "observing" and open_dates(fleet) == ["2027-05-31"]

  fleet.now = when
  _ = fleet.call("fax", "auditors")
  expect fleet.status("fax") == "held" and open_dates(fleet).is_empty()
  expect fleet.hold_notes() == ["Used by auditors on {date}, as expected."]
  expect events_from(fleet, "2027-05-24 00:00").count(event => event == "expected_use_came") == 1
}

test "one hold names the first use in any window, and a second entry closes under it" {
  var fleet = Fleet.nearly_observed(["fax", "telex"])
  for date in ["2027-03-02", "2027-03-02", "2027-03-20", "2027-04-20"] {
    for name in ["fax", "telex"] { fleet.expect_use(name, day_at(date)) }
  }

  fleet.object("fax")
  fleet.now = at("2027-03-21 00:00")
  _ = fleet.report("fax", [
    use_on("2027-03-11", "cron"),
    use_on("2027-03-20", ""),
    use_on("2027-02-25", "auditors"),
  ])

  expect open_dates(fleet) == ["2027-04-20"]
  fleet.now = at("2027-04-20 00:00")
  _ = fleet.call("fax", "auditors")
  expect open_dates(fleet).is_empty() and fleet.state.expected_uses.count_under("telex") == 4
  expect fleet.hold_notes() == ["", "Used by an unidentified caller on 2027-03-20, as expected."]
}

test "a switch-off's note wins over an expected use's" {
  var fleet = Fleet.nearly_observed(["fax"])
  fleet.run_until("fax", "on_trial")
  fleet.expect_use("fax", day_at("2027-03-05"))
  _ = fleet.call("fax", "auditors")
  expect fleet.hold_notes() == ["Called by auditors while switched off."]
    and open_dates(fleet).is_empty()
}

test "a colleague's date is missed as its window ends, and that check-in plans a trial" {
  var fleet = awaiting_audit()
  fleet.run_to("2027-05-24 00:00")
  _ = fleet.report("fax", [Use { caller: "auditors", at: fleet.now - 1s }])
  fleet.run_to("2027-06-07 21:00")
  fleet.now += 3h - 1ms
  _ = fleet.check_in("fax")
  expect events_from(fleet, "2027-01-08 00:00").is_empty()

  fleet.now += 1ms
  _ = fleet.check_in("fax")
  expect events_from(fleet, "2027-06-08 00:00") == ["expected_use_missed", "trial_scheduled"]
  expect fleet.planned("fax") == "one_hour from 2027-06-10 00:00 to 2027-06-10 01:00"
}

test "the check-in at a window's end has its uses dealt with first" {
  var fleet = awaiting_audit()
  fleet.run_to("2027-06-07 21:00")
  fleet.now += 3h
  (ago, event) = each((1ms, "expected_use_came"), (0s, "expected_use_missed"))
  _ = fleet.report("fax", [Use { caller: "auditors", at: fleet.now - ago }])
  expect events_from(fleet, "2027-06-08 00:00")[0] == event
}

// Fax's agent checks in at both of these times, and not between them.
fn go_silent(edit fleet: Fleet, from: Str, until: Str) {
  fleet.run_to(from)
  fleet.now = at(until)
  _ = fleet.check_in("fax")
}

test "a colleague's date that wasn't watched stays open, until it's removed or a late use closes it" {
  var fleet = awaiting_audit()
  go_silent(edit fleet, "2027-05-30 21:00", "2027-06-01 00:00")
  fleet.run_to("2027-06-08 00:00")
  expect listed(fleet)
    == `[{"id":"0","date":"2027-05-31","by":{"id":"ann","name":"ann"},"note":"","unwatched":true}]`

  fleet.run_to("2027-12-01 00:00")
  expect events_from(fleet, "2027-06-02 00:00") == ["expected_use_unwatched"]
  expect fleet.status("fax") == "observing"
  expect waiting_until(fleet.state, "fax") == at("2027-06-08 00:00")

  var used = copy fleet
  _ = used.report("fax", [use_on("2027-05-31", "auditors")])
  expect used.status("fax") == "held" and open_dates(used).is_empty()

  fleet.remove_expected_uses("fax")
  fleet.tick()
  expect fleet.planned("fax") == "one_hour from 2027-12-03 03:00 to 2027-12-03 04:00"
}

test "a silence counts though it lasts until the check-in that settles the entry" {
  var fleet = awaiting_audit()
  go_silent(edit fleet, "2027-06-07 09:00", "2027-06-08 00:00")
  expect events_from(fleet, "2027-06-08 00:00") == ["expected_use_unwatched"]
}

test "the time before an agent's first check-in wasn't watched" {
  var fleet = Fleet.just_registered([])
  fleet.state.services.insert("fax", Service { description: "", check_in_seconds: 3_600 })
  fleet.expect_use("fax", day_at("2027-01-20"))
  (first, outcome) =
    each(("13 12:00", "missed"), ("13 15:00", "unwatched"), ("28 00:00", "unwatched"))
  fleet.now = at("2027-01-{first}")
  _ = fleet.check_in("fax")
  fleet.run_to("2027-01-28 00:00")
  expect events_from(fleet, "2027-01-28 00:00") == ["expected_use_{outcome}"]
}

test "silence before a colleague added the date is ignored" {
  var fleet = Fleet.just_registered(["fax"])
  fleet.now = at("2027-01-10 00:00")
  fleet.expect_use("fax", day_at("2027-01-11"))
  (silent_for, outcome) = each((12h, "missed"), (12h + 1ms, "unwatched"))
  fleet.now += silent_for
  _ = fleet.check_in("fax")
  fleet.run_to("2027-01-19 00:00")
  expect events_from(fleet, "2027-01-19 00:00") == ["expected_use_{outcome}"]
}

test "a date on which the clock was set back wasn't watched" {
  var fleet = awaiting_audit()
  go_silent(edit fleet, "2027-05-31 12:00", "2027-05-31 09:00")
  fleet.run_to("2027-06-08 00:00")
  expect events_from(fleet, "2027-06-08 00:00") == ["expected_use_unwatched"]
}

// Payroll calls fax at 21:00 on each of its days, and fax has to keep running.
fn run_payroll(until: Str, is_payday: fn(Date) -> Bool) -> Fleet {
  var fleet = Fleet.just_registered(["fax"])
  while fleet.now < at(until) {
    fleet.now += 3h
    is_due = is_payday(time.date(fleet.now)) and fleet.now - fleet.now.round_down(24h) == 21h
    expect (if is_due { fleet.call("fax", "payroll") } else { fleet.check_in("fax") }) == :run
  }

  fleet
}

fn awaiting_payroll() -> Fleet { run_payroll("2027-04-10 00:00", date => date.day == 25) }

fn listed(fleet: Fleet) -> Text {
  json.encode(fleet.state.expected_uses.all().map(row => {
    summary_with_note(fleet.state, "fax", row.key().1, row.value())
  }))
}

test "a service that a monthly job calls is never paused" {
  _ = run_payroll("2029-01-07 09:00", date => date.day == 25)
  _ = run_payroll("2029-01-07 09:00", date => date.weekday() == 2 and 8 <= date.day <= 14)
}

test "trials begin once a pattern's next use has been missed" {
  var fleet = awaiting_payroll()
  expect fleet.status("fax") == "observing"
  expect waiting_until(fleet.state, "fax") == at("2027-05-03 00:00")
  expect listed(fleet)
    == `[{"id":"pattern-1","date":"2027-04-25","caller":"payroll","when":"day 25 of each month"}]`

  fleet.run_to("2027-05-02 21:00")
  expect events_from(fleet, "2027-01-07 09:00").is_empty()
  fleet.tick()
  expect events_from(fleet, "2027-05-03 00:00") == ["expected_use_missed", "trial_scheduled"]
  expect fleet.planned("fax") == "one_hour from 2027-05-05 00:00 to 2027-05-05 01:00"
  expect listed(fleet) == "[]" and waiting_until(fleet.state, "fax") == none

  fleet.run_to("2027-05-15 00:00")
  expect fleet.planned("fax") == "one_week from 2027-05-22 00:00 to 2027-05-29 00:00"
}

fn expect_moved_to_may(edit fleet: Fleet) {
  fleet.run_to("2027-05-03 00:00")
  expect events_from(fleet, "2027-05-03 00:00") == ["expected_use_unwatched"]
  expect open_dates(fleet) == ["2027-05-25"] and fleet.status("fax") == "observing"
}

test "a pattern's entry moves on if any of its date was unwatched" {
  var fleet = awaiting_payroll()
  fleet.run_to("2027-04-25 09:00")
  fleet.now += 3h
  _ = fleet.send("fax", Report { ..fleet.faithful_report("fax"), since: none })
  expect_moved_to_may(edit fleet)
}

test "a pattern's entry keeps its id as it moves on, and the history has the date that it had" {
  var fleet = Fleet.just_registered([], at: "2027-03-01T00:00:00Z")
  fleet.state.services.insert("fax", Service { description: "", check_in_seconds: 3_600 })
  _ = fleet.report("fax", calls_on("2026-12-25 2027-01-25 2027-02-25", "payroll"))
  first = listed(fleet)
  expect open_dates(fleet) == ["2027-03-25"]

  fleet.run_to("2027-03-25 09:00")
  fleet.now += 3h
  _ = fleet.send("fax", Report { ..fleet.faithful_report("fax"), since: none })
  fleet.run_to("2027-04-02 00:00")
  expect listed(fleet) == first.replace("2027-03-25", "2027-04-25")
  expect waiting_until(fleet.state, "fax") == at("2027-05-03 00:00")
  latest = fleet.state.history.all().under("fax").reversed().limit(1).values()
  expect latest[0].event is :expected_use_unwatched(entry) and "{entry.date}" == "2027-03-25"
}

test "a pattern's entry moves on if over 12 hours of its window were unwatched, in all" {
  var fleet = awaiting_payroll(), long = copy fleet
  go_silent(edit long, "2027-04-20 00:00", "2027-04-20 15:00")
  expect_moved_to_may(edit long)

  go_silent(edit fleet, "2027-04-20 00:00", "2027-04-20 12:00")
  var twice = copy fleet
  go_silent(edit twice, "2027-04-26 00:00", "2027-04-26 06:00")
  expect_moved_to_may(edit twice)

  fleet.run_to("2027-05-03 00:00")
  expect events_from(fleet, "2027-05-03 00:00") == ["expected_use_missed", "trial_scheduled"]
}

test "old logs give an entry for a quarterly job's next whole window, and none for a weekly job" {
  (day, date) = each((15, "2027-01-15"), (14, "2027-04-14"))
  var fleet = Fleet.just_registered(["fax"])
  caller = each("ledger", "")
  ledger = ["07", "10"].map(month => use_on("2026-{month}-{day}", caller))
  cron = ["07", "14", "21", "28"].map(monday => use_on("2026-12-{monday}", "cron"))
  _ = fleet.report("fax", ledger + cron)
  first = listed(fleet)
  expect open_dates(fleet) == [date] and first.contains(`"caller"`) == (caller != "")
  _ = fleet.report("fax", ledger)
  expect listed(fleet) == first

  fleet.remove_expected_uses("fax")
  _ = fleet.report("fax", cron)
  expect open_dates(fleet).is_empty()
  _ = fleet.report("fax", [ledger[0]])
  expect open_dates(fleet) == [date]
}

fn calls_on(dates: Str, caller: Str = "ledger") -> List<Use> {
  dates.words().map(date => Use { caller, at: at("{date} 21:00") })
}

// The calls are at 21:00, on each date that's due.
fn calls_between(first: Str, last: Str, caller: Str, is_due: fn(Date) -> Bool) -> List<Use> {
  dates = Date.from_day_number(day_at(first)).through(Date.from_day_number(day_at(last)))
  dates.filter(is_due).map(date => Use { caller, at: date.start_of_day() + 21h })
}

fn patterns_of(fleet: Fleet, caller: Str = "ledger") -> List<(Text, Int)> {
  usage = fleet.state.callers.get(("fax", caller)) else panic("the caller is on record")
  usage.summary(caller).patterns.map(pattern => (pattern.when, pattern.times_seen))
}

test "a monthly job and a quarterly one a few days later each get their own pattern" {
  year = calls_between("2026-01-01", "2026-12-31", "ledger", date => {
    date.day == 10 or (date.day == 15 and date.month % 3 == 1)
  })

  (calls, months, quarters) =
    each((calls_on("2026-07-10 2026-07-15 2026-08-10 2026-09-10 2026-10-15"), 3, 2), (year, 12, 4))
  var fleet = Fleet.just_registered(["fax"])
  _ = fleet.report("fax", calls)
  expect patterns_of(fleet)
    == [("day 10 of each month", months), ("day 15 of each quarter's first month", quarters)]
  expect open_dates(fleet) == ["2027-01-15", "2027-02-10"]
}

test "a service waits for a quarterly job after its caller's monthly one has ended" {
  var fleet = Fleet.just_registered(["fax"], at: "2027-03-01T00:00:00Z")
  calls = calls_between("2026-01-01", "2026-12-31", "payroll", date => date.day == 15)
    + calls_between("2026-10-25", "2027-03-25", "ledger", date => date.day == 25)
    + calls_on("2027-01-28 2027-04-28 2027-07-28")

  expect fleet.report("fax", calls.filter(call => call.at < fleet.now)) == :run
  while fleet.now < at("2027-07-28 21:00") {
    if fleet.now >= at("2027-04-28 21:00") {
      expect patterns_of(fleet).has(("day 28 of each quarter's first month", 2))
      expect waiting_until(fleet.state, "fax") == at("2027-08-05 00:00")
    }

    fleet.now += 3h
    expect fleet.report("fax", calls.filter(call => call.at == fleet.now)) == :run
  }
}

test "stray calls hide neither a quarterly job nor its expected use" {
  var fleet = Fleet.just_registered(["fax"])
  for dates in ["2026-07-01 2026-08-10 2026-08-13 2026-10-01", "2026-09-22"] {
    _ = fleet.report("fax", calls_on(dates))
    expect patterns_of(fleet) == [("day 1 of each quarter's first month", 2)]
    expect open_dates(fleet) == ["2027-04-01"]
  }

  _ = fleet.report("fax", calls_on("2026-01-28 2026-02-23 2026-03-24 2026-04-28", "audit"))
  expect patterns_of(fleet, "audit").has(("day 28 of each quarter's first month", 2))
}

test "a month-long quarterly job is expected, and a job on every Monday isn't" {
  var fleet = Fleet.just_registered(["fax"])
  _ = fleet.report("fax", calls_between("2026-01-01", "2026-12-31", "cron", date => {
    date.weekday() == 1
  }))

  expect patterns_of(fleet, "cron") == [("every Monday", 52)] and open_dates(fleet).is_empty()

  _ = fleet.report("fax", calls_between("2025-01-01", "2026-12-31", "ledger", date => {
    date.month % 3 == 1 and date.weekday() <= 5
  }))

  expect patterns_of(fleet).map(((when, _)) => when) == [
    "every Friday",
    "every Thursday",
    "every Wednesday",
    "every Tuesday",
    "every Monday",
    "day 1 of each quarter's first month",
  ]

  expect open_dates(fleet) == ["2027-04-01"]
}

test "a caller from an earlier release gets its entry at its next use, even during a hold" {
  var fleet = awaiting_payroll()
  fleet.save_as_earlier_release()
  fleet.run_until("fax", "on_trial")
  expect open_dates(fleet).is_empty()
  _ = fleet.call("fax", "payroll")
  expect fleet.status("fax") == "held" and open_dates(fleet) == ["2027-04-25"]
}

test "callers that there's no room for share the unidentified caller's entry" {
  var fleet = Fleet.just_registered(["fax"])
  _ = fleet.report("fax", List.filled_by(2_000, i => use_on("2026-01-01", "host{i}")))
  _ = fleet.report("fax", [use_on("2026-07-15", "one"), use_on("2026-10-15", "another")])
  expect open_dates(fleet) == ["2027-01-15"] and not listed(fleet).contains(`"caller"`)
}

test "entries that one change has no room for are settled at the next check-in" {
  set_time_limit(120s)
  var fleet = Fleet.just_registered(["fax"])
  entry = ExpectedUse.next("payroll", :monthly(25), fleet.now)
  for id in 0..50_001 { fleet.state.expected_uses.insert(("fax", "{id}"), entry) }
  fleet.now += 24h * 30
  for settled in [50_000, 50_001] {
    expect fleet.check_in("fax") == :run
    history = fleet.state.history.all().values()
    expect history.count(row => row.event is :expected_use_unwatched(_)) == settled
  }
}

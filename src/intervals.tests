import ./dates { moment_at }
import ./fleet { Fleet }
import ./history { Event }
import ./service { Service }
import ./watch { Span }

fn at(time: Str) -> Moment { moment_at("2027-01-07T{time}:00Z") }

// Its agent has checked in once, at 09:00.
fn fax_with(seconds: CheckInSeconds) -> Fleet {
  var fleet = Fleet { now: at("09:00") }
  fleet.state.services.insert("fax", Service { description: "", check_in_seconds: seconds })
  _ = fleet.check_in("fax")
  fleet
}

fn change_at(edit fleet: Fleet, now: Moment, seconds: CheckInSeconds) {
  fleet.now = now
  fleet.change_interval("fax", seconds)
}

// Returns all the time that's been watched by then.
fn check_in_at(edit fleet: Fleet, now: Moment) -> Duration {
  fleet.now = now
  _ = fleet.check_in("fax")
  fleet.state.service("fax").watch.watched
}

test "an agent may keep to a longer interval before it's told of it" {
  var fleet = fax_with(60)
  change_at(edit fleet, at("09:01"), 3_600)
  expect check_in_at(edit fleet, at("10:00")) == 1h
  expect check_in_at(edit fleet, at("11:00")) == 2h
  expect not fleet.state.history.all().values().any(entry => entry.event is :agent_was_silent(_))
}

test "an agent may keep to the interval that it was last told, until its next answer" {
  var fleet = fax_with(3_600)
  change_at(edit fleet, at("09:10"), 600)
  change_at(edit fleet, at("09:20"), 60)
  expect check_in_at(edit fleet, at("10:00")) == 1h
  expect check_in_at(edit fleet, at("10:04")) == 1h
}

test "three of the longer interval are allowed, and no more" {
  (from, to) = each((60, 600), (600, 60))
  (late, watched) = each((0s, 30m), (1ms, 0s))
  var fleet = fax_with(from)
  change_at(edit fleet, at("09:01"), to)
  expect check_in_at(edit fleet, at("09:30") + late) == watched
}

test "an interval that's replaced before the agent is told of it no longer applies" {
  var fleet = fax_with(60)
  change_at(edit fleet, at("09:01"), 3_600)
  change_at(edit fleet, at("09:02"), each(60, 120))
  expect check_in_at(edit fleet, at("09:07")) == 0s
}

test "a longer interval doesn't excuse an agent that's already silent" {
  (late, watched) = each((0s, 1h), (1ms, 0s))
  var fleet = fax_with(60)
  change_at(edit fleet, at("09:03") + late, 1_800)
  if each(true, false) { change_at(edit fleet, at("09:30"), 3_600) }
  expect check_in_at(edit fleet, at("10:00")) == watched
  expect check_in_at(edit fleet, at("11:00")) == watched + 1h

  silence: Event = :agent_was_silent(Span { from: at("09:00"), until: at("10:00") })
  expect fleet.state.history.all().values().any(entry => entry.event == silence) == (late > 0s)
}

test "a silence isn't forgotten if the clock is set back between two changes" {
  var fleet = fax_with(60)
  change_at(edit fleet, at("09:30"), 1_800)
  change_at(edit fleet, at("09:01"), 3_600)
  expect check_in_at(edit fleet, at("10:00")) == 0s
}

test "a longer interval can't pass a trial on time when the agent was silent" {
  var fleet = Fleet.nearly_observed(["fax"])
  fleet.run_until("fax", "on_trial")
  fleet.change_interval("fax", 60)
  _ = fleet.check_in("fax")
  phase = fleet.state.service("fax").phase
  change_at(edit fleet, fleet.now + 2h, 3_600)
  expect fleet.check_in("fax") == :pause and fleet.state.service("fax").phase == phase
}

test "the interval that a service already has changes nothing" {
  var fleet = fax_with(3_600)
  change_at(edit fleet, at("09:10"), 60)
  change_at(edit fleet, at("09:20"), 60)
  expect fleet.state.history.size() == 1
  expect check_in_at(edit fleet, at("10:00")) == 1h
}

test "a service keeps its status, its plan and its times" {
  var fleet = Fleet.nearly_observed(["fax"])
  fleet.run_until("fax", each("observing", "scheduled", "on_trial", "retired"))
  was = fleet.state.service("fax")
  change_at(edit fleet, fleet.now + each(0s, 49h), 60)
  expect fleet.state.service("fax").phase == was.phase
  expect fleet.state.service("fax").watch == was.watch
}

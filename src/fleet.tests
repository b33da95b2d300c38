// Plays agents and colleagues against a plain State, so that a test can take years. Every change
// has to pass the State's rules.
import time { DayNumber }
import server/saved_state
import ./accounts { successor_role }
import ./dates { moment_at }
import ./expectations
import ./history { Inconclusive }
import ./hold { Hold, Kind, Note, Person }
import ./holds
import ./intervals
import ./lifecycle { Report }
import ./plan { Stage }
import ./service { CheckInSeconds, Order, Service }
import ./state { State }
import ./trial { Setback }
import ./usage { Use }

pub data Fleet {
  state: State = State {},
  now: Moment,
  pace: Duration = 1h,  // how often its agents check in
  orders: Map<Text, Order> = Map(),
}

// Starts with services that have been watched for all but the last hour of their observation.
pub fn Fleet.nearly_observed(names: [Str]) -> Fleet {
  var fleet = Fleet { now: moment_at("2027-03-01T09:00:00Z") }
  for name in names {
    var added = Service { description: "", check_in_seconds: 3_600 }
    added.watch.watched = 24h * 92 - 1h
    added.watch.quiet = added.watch.watched
    fleet.state.services.insert(name, added)
    _ = fleet.check_in(name)
  }

  fleet
}

// Starts with services that have just been registered, whose agents check in as seldom as they may.
pub fn Fleet.just_registered(names: [Str], at: Str = "2027-01-07T09:00:00Z") -> Fleet {
  var fleet = Fleet { now: moment_at(at), pace: 3h }
  for name in names {
    fleet.state.services.insert(name, Service { description: "", check_in_seconds: 3_600 })
    _ = fleet.check_in(name)
  }

  fleet
}

fn Fleet.expect_rules_kept(self, before: State) {
  var tx = saved_state.fake_tx("ann", @now, successor_role)
  saved_state.run_rules(before, @state, edit tx)
  expect tx.broken_rule?.text() == none
}

pub fn Fleet.send(edit self, name: Str, report: Report) -> Order {
  before = copy @state
  order = lifecycle.check_in(edit @state, name, report, @now)
  @expect_rules_kept(before)
  @orders[name] = order
  order
}

// What an agent reports if it has obeyed its last order and missed nothing.
pub fn Fleet.faithful_report(self, name: Str) -> Report {
  since = @state.service(name).watch.last_check_in
  Report { since, is_paused: @orders.get(name) is some(:pause | :retire), calls: [] }
}

pub fn Fleet.check_in(edit self, name: Str) -> Order { @send(name, @faithful_report(name)) }

pub fn Fleet.report(edit self, name: Str, take calls: List<Use>) -> Order {
  @send(name, Report { ..@faithful_report(name), calls })
}

pub fn Fleet.call(edit self, name: Str, caller: Str) -> Order {
  @report(name, [Use { caller, at: @now }])
}

// Lets time pass until every agent has checked in once more.
pub fn Fleet.tick(edit self) {
  @now += @pace
  for name in @orders.keys() { _ = @check_in(name) }
}

pub fn Fleet.run_for(edit self, time: Duration) {
  until = @now + time
  while @now < until { @tick() }
}

// Takes a time such as "2027-01-07 09:00".
pub fn Fleet.run_to(edit self, time: Str) { @run_for(dates.at(time) - @now) }

pub fn Fleet.run_until(edit self, name: Str, status: Str) {
  give_up = @now + 24h * 1_000
  while @status(name) != status {
    expect @now < give_up
    @tick()
  }
}

pub fn Fleet.status(self, name: Str) -> Text { @state.service(name).phase.status() }

// The trial that a service is waiting for, as in "one_hour from 2027-06-10 00:00 to …".
pub fn Fleet.planned(self, name: Str) -> Text {
  :scheduled(plan) = @state.service(name).phase else panic("it isn't scheduled")
  "{plan.stage.name} from {plan.starts} to {plan.ends}".replace("T", " ").replace(":00.000Z", "")
}

// Why a service's trial was given up, if that has just happened. A trial's outcome is followed by
// one more event, which is the next plan or the retirement.
pub fn Fleet.setback(self, name: Str) -> Inconclusive? {
  latest = @state.history.all().under(name).reversed().limit(2).values()
  if latest[1].event is :trial_inconclusive(outcome) { outcome } else { none }
}

pub fn Fleet.expect_planned_again(
  self,
  name: Str,
  stage: Stage,
  why: Setback,
  waited_for: Text? = none,
) {
  expect @setback(name) is some(outcome) and outcome.why == why and outcome.waited_for == waited_for
  expect @state.service(name).phase is :scheduled(again) and again.stage == stage
  expect @state.holds.count_under(name) == 0
}

pub fn Fleet.hold_notes(self) -> List<Text> { @state.holds.all().map(row => row.value().note) }

fn ann() -> Person { Person { id: "ann", name: "ann" } }

pub fn Fleet.object(edit self, name: Str) { @place_hold(name, :objection, "") }

pub fn Fleet.place_hold(edit self, name: Str, kind: Kind, note: Note) {
  before = copy @state
  hold = Hold { kind, by: ann(), note, placed_at: @now }
  holds.place(edit @state, name, "{@state.history.size()}", hold)
  @expect_rules_kept(before)
}

pub fn Fleet.lift_holds(edit self, name: Str) {
  for (_, id) in @state.holds.all().under(name).keys() {
    before = copy @state
    holds.lift(edit @state, name, id, ann(), @now)
    @expect_rules_kept(before)
  }
}

pub fn Fleet.expect_use(edit self, name: Str, date: DayNumber) {
  if @state.services.get(name)?.phase == :retired { panic("the route refuses a retired service") }
  before = copy @state
  _ = expectations.add(edit @state, name, "{@state.history.size()}", date, ann(), "", @now)
  @expect_rules_kept(before)
}

pub fn Fleet.remove_expected_uses(edit self, name: Str) {
  for (_, id) in @state.expected_uses.all().under(name).keys() {
    before = copy @state
    expectations.remove(edit @state, name, id, ann(), @now)
    @expect_rules_kept(before)
  }
}

pub fn Fleet.change_interval(edit self, name: Str, seconds: CheckInSeconds) {
  before = copy @state
  intervals.change(edit @state, name, seconds, Person { id: "sam", name: "sam" }, @now)
  @expect_rules_kept(before)
}

// Drops what the releases that kept no switch-offs didn't save.
pub fn Fleet.save_as_earlier_release(edit self) {
  @state.switch_offs.clear()
  @state.dropped_plans.clear()
  @state.expected_uses.clear()
  @state.silences.clear()
  for (name, saved) in @state.services.all().to_list() {
    Service { description, check_in_seconds, watch, phase, is_paused, owes_resume, .. } = saved
    @state.services.put(name, Service {
      description,
      check_in_seconds,
      watch,
      phase,
      is_paused,
      owes_resume,
    })
  }
}

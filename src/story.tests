// Plays random stories, and checks the rules in NOTES.md from outside: by what the agents did and
// were told, and not by the server's own counts.
import time
import ./fleet { Fleet }
import ./lifecycle { Report }
import ./service { Order }
import ./usage { Use }

type Which = fax | telex | pager
type Caller = billing | cron | nobody

type Step =
  | wait_days(u8)
  | wait_for_pause(Which)
  | go_silent(Which, u8)  // for this many hours
  | restart_agent(Which)
  | resume_unasked(Which)
  | call(Which, Caller)
  | object(Which)
  | lift(Which)

// What one agent has seen for itself.
data Witness {
  order: Order = :run,
  last_check_in: Moment,
  reported_paused: Bool = false,
  silent_until: Moment = Moment.epoch(),
  has_restarted: Bool = false,
  has_resumed: Bool = false,
  is_held: Bool = false,
  callers: Set<Caller> = Set(),
  watched: Duration = 24h * 92 - 1h,
  // For each pause since the service was last needed, the stretches that were watched.
  pauses: List<List<(Moment, Moment)>> = [],
}

data Story { fleet: Fleet, witnesses: List<Witness> }

fn Story.check_in(edit self, which: Which, caller: Caller?) {
  now = @fleet.now
  edit witness = @witnesses[Int(which)]
  is_paused = witness.order is not :run and not witness.has_resumed
  var calls = List<Use>()
  if caller is some(who) {
    calls.push(Use { caller: if who is :nobody { "" } else { who.name }, at: now })
    if who is not :nobody { witness.callers.add(who) }

    // Unless an objection has overtaken the order, this call found the service switched off.
    if witness.order is not :run and not witness.pauses.is_empty() { witness.is_held = true }
  }

  since = if witness.has_restarted { none } else { some(witness.last_check_in) }
  order = @fleet.send(which.name, Report { since, is_paused, calls })
  if witness.is_held or caller is not none { expect order == :run }

  if not witness.has_restarted and now - witness.last_check_in <= 3h {
    witness.watched += now - witness.last_check_in
    if witness.order is :pause and witness.reported_paused and is_paused and not witness.is_held {
      if edit witness.pauses.last() is some(pause) { pause.push((witness.last_check_in, now)) }
    }
  }

  expect @fleet.state.service(which.name).watch.watched == witness.watched
  if order is :pause and witness.order is not :pause { witness.pauses.push([]) }
  if order is :retire and witness.order is not :retire { expect_earned(witness.pauses) }
  if caller is not none { witness.pauses.clear() }

  witness.order = order
  witness.last_check_in = now
  witness.reported_paused = is_paused
  witness.has_restarted = false
  witness.has_resumed = false
  @expect_apart()
}

// A retirement takes four pauses that were watched for long enough, the last over a quarter's turn.
fn expect_earned(pauses: [List<(Moment, Moment)>]) {
  var hours_needed: List<Int> = [840, 168, 48, 1]
  for pause in pauses {
    hours = pause.sum(((from, until)) => (until - from).seconds()) / 3_600
    if hours_needed.last() is some(needed) and hours >= needed { _ = hours_needed.pop() }
  }

  expect hours_needed.is_empty()

  var seconds_on = Map<time.Date, Int>()
  for (from, until) in pauses[pauses.size - 1] {
    midnight = min(from.round_down(24h) + 24h, until)
    seconds_on.get_or_insert(time.date(from), 0) += (midnight - from).seconds()
    seconds_on.get_or_insert(time.date(until), 0) += (until - midnight).seconds()
  }

  expect seconds_on.any(
    (date, seconds) => date.month % 3 == 1 and date.day == 1 and seconds == 86_400
  )
}

fn Story.expect_apart(self) {
  for i, one in @witnesses {
    for other in @witnesses[..i] {
      if one.order is :pause and other.order is :pause {
        expect not one.callers.has_any(other.callers)
      }
    }
  }
}

fn Story.tick(edit self) {
  @fleet.now += 3h
  for which in Which.all {
    if @fleet.now >= @witnesses[Int(which)].silent_until { @check_in(which, none) }
  }
}

fn Story.lift(edit self, which: Which) {
  @fleet.lift_holds(which.name)
  @witnesses[Int(which)].is_held = false
}

fn Story.play(edit self, step: Step) {
  match step {
    :wait_days(days) => for _ in 0..Int(days) * 8 { @tick() }
    :wait_for_pause(which) => for _ in 0..8 * 100 {
      if @witnesses[Int(which)].order is :pause { break }
      @tick()
    }
    :go_silent(which, hours) => @witnesses[Int(which)].silent_until = @fleet.now + 1h * hours
    :restart_agent(which) => @witnesses[Int(which)].has_restarted = true
    :resume_unasked(which) => @witnesses[Int(which)].has_resumed = true
    :call(which, caller) => @check_in(which, caller)
    :object(which) => {
      @fleet.object(which.name)
      @witnesses[Int(which)].is_held = true
      @witnesses[Int(which)].pauses.clear()
      if @fleet.now >= @witnesses[Int(which)].silent_until { @check_in(which, none) }
    }
    :lift(which) => @lift(which)
  }
}

// Whatever has happened, a service that nobody needs is retired in the end.
fn tell(steps: [Step]) {
  fleet = Fleet(["fax", "telex", "pager"])
  var story = Story { witnesses: List.filled(3, Witness { last_check_in: fleet.now }), fleet }
  for step in steps { story.play(step) }

  for which in Which.all { story.lift(which) }
  for _ in 0..8 * 1_000 {
    story.tick()
    if story.witnesses.all(witness => witness.order is :retire) { break }
  }

  for which in Which.all {
    expect story.witnesses[Int(which)].order == :retire
    expect story.fleet.state.retirements.has((which.name, 1))
  }
}

type Steps = List<Step> where it.size <= 30

test "the rules hold in any story" (steps: Steps) {
  set_time_limit(120s)
  tell(steps)
}

test "the rules hold when all three have one caller" {
  tell([:call(:fax, :cron), :call(:telex, :cron), :call(:pager, :cron)])
}

// Chance seldom hits the one day that matters. The story starts 122 days before July 1.
test "the rules hold when something goes wrong at the turn of the quarter" {
  mishap = each(Step.go_silent(:fax, 6), Step.restart_agent(:fax), Step.resume_unasked(:fax))
  tell([:wait_days(122), mishap])
}

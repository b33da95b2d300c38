// Plays random stories, and checks the rules in NOTES.md from outside: by what the agents did and
// were told, and not by the server's own counts.
import time
import ./diary { Diary }
import ./fleet { Fleet }
import ./jobs { Job }
import ./lifecycle { Report }
import ./plan { Outlook, Plan }
import ./service { Order, Phase }
import ./usage { Use }
import ./watch { Span }

type Which = fax | telex | pager
type Caller = billing | cron | nobody

// Where a use is dated, in relation to a switch-off.
type Dating = just_before | at_start | midway | at_end | just_after

type Divisor = Int where 1 <= it <= 3

type Step =
  | tick
  | wait(u8)  // for 24 times this many of fax's intervals, which are days if it's hourly
  | wait_for_pause(Which)
  | wait_for_job_in_pause(Which)
  | go_silent(Which, u8)  // These three last for this many of the agent's intervals.
  | lose_replies(Which, u8)
  | fail_to_resume(Which, u8)
  | restart_agent(Which)
  | resume_unasked(Which)
  | call(Which, Caller)
  | report_late(Which, u8, Dating)  // The number picks one of its switch-offs.
  | send_old_logs(Which, Job)
  | object(Which)
  | lift(Which)
  | expect_use(Which, u8)  // this many days after tomorrow
  | remove_expected_uses(Which)
  | change_interval(Divisor)  // of fax, to the one that it was registered with divided by this

// Whether a service is really running, and if not, which order switched it off.
type Switch = on | paused_until(Moment) | retired

// An agent that follows README.md, unless something goes wrong.
data Agent {
  interval: Duration = 1h,  // as it last heard
  pace: Duration = 3h,      // how often it really checks in
  switch: Switch = :on,
  since: Moment?,
  silent_until: Moment = Moment.epoch(),
  deaf_until: Moment = Moment.epoch(),
  stuck_until: Moment = Moment.epoch(),
}

fn Agent.resume(edit self, now: Moment) {
  if now >= @stuck_until { @switch = :on }
}

fn Agent.report(self, calls: [Use]) -> Report {
  Report { since: @since, is_paused: @switch is not :on, calls }
}

fn Agent.hear(edit self, order: Order, interval: Duration, now: Moment) {
  if now < @deaf_until { return }
  @since = now
  @pace = interval * (@pace / @interval)
  @interval = interval
  match order {
    :run => @resume(now)
    :pause => @switch = :paused_until(now + @interval * 3)
    :retire => @switch = :retired
  }
}

// What has really happened to one service. `order` is the last that was sent, even if it was lost.
data Witness {
  agent: Agent,
  order: Order = :run,
  last_check_in: Moment,
  interval: Duration = 1h,
  interval_sent: Duration = 1h,
  went_silent: Bool = false,  // since its last check-in
  reported_paused: Bool = false,
  is_held: Bool = false,
  was_retired: Bool = false,  // and hasn't run since
  callers: Set<Text> = Set(),
  jobs: List<Job> = [],      // whose old logs were sent
  rivals: List<Which> = [],  // as its latest trial began
  watched: Duration = 24h * 92 - 1h,
  // For each pause since the service was last needed, the stretches that were watched.
  pauses: List<List<(Moment, Moment)>> = [],
  switch_offs: List<(Moment, Moment)> = [],  // the first and the latest check-in of each
  is_in_switch_off: Bool = false,
  is_stuck: Bool = false,
  taken: List<Span> = [],  // what its rivals had reserved at its last check-in
  diary: Diary = Diary(),
  has_new_date: Bool = false,  // A colleague has added one since its last check-in.
}

fn Witness.look_for_silence(edit self, now: Moment) {
  if now - @last_check_in > max(@interval, @interval_sent) * 3 { @went_silent = true }
}

fn Witness.was_off_at(self, at: Moment) -> Bool {
  @switch_offs.any(((from, until)) => from <= at <= until)
}

fn Witness.follow_switch_off(edit self, is_paused: Bool, order: Order, now: Moment) {
  if @is_in_switch_off and is_paused and @order is :run { @is_stuck = true }
  if not is_paused or order is not :run { @is_stuck = false }

  if @is_in_switch_off {
    @switch_offs[@switch_offs.size - 1].1 = now
    if order is :run and not is_paused { @is_in_switch_off = false }
  } else if order is not :run {
    @switch_offs.push((now, now))
    @is_in_switch_off = true
  }
}

fn Witness.note_calls(edit self, report: Report) {
  for call in report.calls {
    if call.caller != "" { @callers.add(call.caller) }

    // The call may have come at any time since the last check-in.
    if report.is_paused or @reported_paused or @order is not :run { @is_held = true }
    if @was_off_at(call.at) { @is_held = true }
  }

  if not report.calls.is_empty() { @pauses.clear() }
}

// Counts the time since the last check-in.
fn Witness.note_time(edit self, report: Report, now: Moment) {
  @look_for_silence(now)
  if report.since is none or @went_silent { return @diary.note_unwatched(@last_check_in, now) }
  @watched += now - @last_check_in
  if @order is :pause and @reported_paused and report.is_paused and not @is_held {
    if edit @pauses.last() is some(pause) { pause.push((@last_check_in, now)) }
  }
}

// This comes last, since the others go by the check-in before.
fn Witness.note_answer(edit self, is_paused: Bool, order: Order, rivals: [Which], now: Moment) {
  if order is :pause and @order is not :pause {
    @pauses.push([])
    @rivals = rivals
  }

  // From now on it's off for its retirement, whether or not the agent hears of that.
  if order is :retire and @order is not :retire { @was_retired = true }
  if not is_paused and order is not :retire { @was_retired = false }

  @follow_switch_off(is_paused, order, now)
  @order = order
  @last_check_in = now
  @reported_paused = is_paused
  @interval_sent = @interval
  @went_silent = false
  @has_new_date = false
}

data Story { fleet: Fleet, witnesses: List<Witness>, first_interval: Duration }

fn Story.rivals_of(self, which: Which) -> List<Which> {
  callers = @witnesses[Int(which)].callers
  Which.all.filter(other => other != which and @witnesses[Int(other)].callers.has_any(callers))
}

// How things stood for a service just before its check-in.
data Before {
  phase: Phase,
  events: Int,  // in its history
  order: Order,
  has_new_date: Bool,
  rivals: List<Which>,
  has_stuck_rival: Bool,
}

fn Story.before_check_in(self, which: Which) -> Before {
  (witness, rivals) = (@witnesses[Int(which)], @rivals_of(which))
  Before {
    phase: @fleet.state.service(which.name).phase,
    events: @fleet.state.history.count_under(which.name),
    order: witness.order,
    has_new_date: witness.has_new_date,
    has_stuck_rival: rivals.any(rival => @witnesses[Int(rival)].is_stuck),
    rivals,
  }
}

fn Story.check_in(edit self, which: Which, calls: [Use]) {
  (now, before) = (@fleet.now, @before_check_in(which))
  edit witness = @witnesses[Int(which)]

  // The agent checks in.
  report = witness.agent.report(calls)
  order = @fleet.send(which.name, report)
  witness.agent.hear(order, witness.interval, now)

  // The witness takes that down.
  witness.note_calls(report)
  witness.note_time(report, now)
  if witness.diary.check_in(@fleet.state, which.name, calls, now) { witness.is_held = true }
  witness.note_answer(report.is_paused, order, before.rivals, now)

  // The server has to agree with it.
  @expect_same_records(which, before)
  @expect_right_order(which, before, calls)
  @expect_apart()
  if before.phase is :scheduled(earlier) and now < earlier.starts {
    @expect_earliest(which, before.rivals, earlier, before.events)
  }
}

fn Story.expect_same_records(self, which: Which, before: Before) {
  (witness, status) = (@witnesses[Int(which)], @fleet.status(which.name))
  witness.diary.expect_same(@fleet.state, which.name, before.events)
  if not witness.diary.is_empty() { expect status is "observing" | "held" }
  expect (status == "held") == witness.is_held
  expect @fleet.state.service(which.name).watch.watched == witness.watched
}

fn Story.expect_right_order(self, which: Which, before: Before, calls: [Use]) {
  witness = @witnesses[Int(which)]
  order = witness.order
  if witness.is_held or not calls.is_empty() or not witness.diary.is_empty() {
    expect order == :run
  }

  // A stuck rival stops a trial, and no other rival does.
  if before.has_stuck_rival { expect order != :pause }
  was_canceled = witness.is_held or before.has_new_date
  if before.order is :pause and order is not :pause and not was_canceled {
    expect (@fleet.setback(which.name)?.why == :rival_still_paused) == before.has_stuck_rival
  }

  if order is :retire and before.order is not :retire {
    expect_earned(witness.pauses, witness.jobs)
  }
}

// A plan that's waiting only moves up, into time that's free, and does so as soon as there is any.
// `events` is the size of the history before this check-in.
fn Story.expect_earliest(edit self, which: Which, rivals: [Which], earlier: Plan, events: Int) {
  :scheduled(current) = @fleet.state.service(which.name).phase else return
  taken = rivals.filter_map(rival => @fleet.state.service(rival.name).phase.plan()?.reserved())
  added = @fleet.state.history.all().under(which.name).from((which.name, events)).values()
  expect added.count(entry => entry.event is not :agent_was_silent(_))
    == if current == earlier { 0 } else { 1 }
  if current != earlier {
    expect current.stage == earlier.stage and @fleet.now + 48h <= current.starts < earlier.starts
    expect current.ends - current.starts >= earlier.ends - earlier.starts
    expect not taken.any(span => span.overlaps(current.reserved()))
  }

  // Planning is slow, and time alone never makes room.
  if replace(edit @witnesses[Int(which)].taken, taken) == taken { return }
  var outlook = Outlook {}
  for usage in @fleet.state.callers.all().under(which.name).values() {
    outlook.add_caller(usage.days)
  }

  fresh = plan.choose(current.stage, outlook, @fleet.now + 48h, taken)
  reserved = earlier.reserved()
  needed = Span { from: fresh.starts, until: fresh.starts + (reserved.until - reserved.from) }
  expect current.starts <= fresh.starts or taken.any(span => span.overlaps(needed))
}

// The dates that were paused and watched from midnight to midnight.
fn whole_dates(pause: [(Moment, Moment)]) -> List<time.Date> {
  var time_on = Map<time.Date, Duration>()
  for (from, until) in pause {
    midnight = min(from.round_down(24h) + 24h, until)
    time_on.get_or_insert(time.date(from), 0s) += midnight - from
    time_on.get_or_insert(time.date(until), 0s) += until - midnight
  }

  time_on.keys().filter(date => time_on[date] == 24h)
}

// A retirement takes four pauses that were watched for long enough. The last takes in a quarter's
// turn and a day of each job, and the two before it a day of a weekly job and of a monthly one.
fn expect_earned(pauses: [List<(Moment, Moment)>], jobs: [Job]) {
  var hours_needed: List<Int> = [840, 168, 48, 1]
  for pause in pauses {
    hours = pause.sum(((from, until)) => (until - from).seconds()) / 3_600
    if hours_needed.last() is some(needed)
        and hours >= needed
        and is_well_placed(needed, pause, jobs) {
      _ = hours_needed.pop()
    }
  }

  expect hours_needed.is_empty()

  dates = whole_dates(pauses[pauses.size - 1])
  expect dates.any(date => date.month % 3 == 1 and date.day == 1)
  expect dates.any(date => date.month % 3 == 0 and Job.month_end.runs_on(date))
  for job in jobs { expect dates.any(date => job.runs_on(date)) }
}

fn is_well_placed(hours: Int, pause: [(Moment, Moment)], jobs: [Job]) -> Bool {
  aims = jobs.filter(job => (hours, job) is (48, :weekly(_)) | (168, :monthly(_) | :month_end))
  aims.is_empty() or whole_dates(pause).any(date => aims.any(job => job.runs_on(date)))
}

fn Story.expect_apart(self) {
  for i, one in @witnesses {
    for other in @witnesses[..i] {
      if one.order is :pause and other.order is :pause {
        expect not one.callers.has_any(other.callers)
      }
    }

    if one.is_off_for_a_trial() {
      expect not one.rivals.any(rival => @witnesses[Int(rival)].is_off_for_a_trial())
    }
  }
}

fn Witness.is_off_for_a_trial(self) -> Bool {
  @agent.switch is :paused_until(_) and not @was_retired
}

// No agent checks in more often than fax's.
fn Story.tick(edit self) {
  @fleet.now += @witnesses[Int(Which.fax)].agent.pace
  now = @fleet.now
  for edit witness in @witnesses {
    witness.look_for_silence(now)
    if witness.agent.switch is :paused_until(limit) and now > limit { witness.agent.resume(now) }
  }

  for which in Which.all {
    witness = @witnesses[Int(which)]
    if now - witness.last_check_in >= witness.agent.pace { @check_in_unless_silent(which) }
  }
}

fn Story.wait_until(edit self, longest: Duration, is_over: fn(Story) -> Bool) {
  give_up = @fleet.now + longest
  while @fleet.now < give_up and not is_over(self) { @tick() }
}

fn Story.check_in_unless_silent(edit self, which: Which) {
  if @fleet.now >= @witnesses[Int(which)].agent.silent_until { @check_in(which, []) }
}

fn Story.lift(edit self, which: Which) {
  @fleet.lift_holds(which.name)
  @witnesses[Int(which)].is_held = false
}

fn Story.report_late(edit self, which: Which, n: Int, dating: Dating) {
  switch_offs = @witnesses[Int(which)].switch_offs
  if switch_offs.is_empty() { return }
  (from, until) = switch_offs[n % switch_offs.size]
  at = match dating {
    :just_before => from - 1ms
    :at_start => from
    :midway => from + (until - from) / 2
    :at_end => until
    :just_after => until + 1ms
  }

  @tick()
  @check_in(which, [Use { caller: "", at }])
}

fn Story.after_intervals(self, which: Which, n: Int) -> Moment {
  @fleet.now + @witnesses[Int(which)].agent.interval * n
}

fn Story.play(edit self, step: Step) {
  match step {
    :tick => @tick()
    :wait(n) => @wait_until(@witnesses[Int(Which.fax)].agent.interval * 24 * n, _ => false)
    :wait_for_pause(which) => @wait_until(24h * 100, story => {
      witness = story.witnesses[Int(which)]
      witness.order is :pause or witness.is_held
    })
    :wait_for_job_in_pause(which) => @wait_until(24h * 200, story => {
      (witness, today) = (story.witnesses[Int(which)], time.date(story.fleet.now))
      is_due = witness.order is :pause and witness.jobs.any(job => job.runs_on(today))
      is_due or witness.jobs.is_empty() or witness.is_held
    })
    :go_silent(which, n) => @witnesses[Int(which)].agent.silent_until = @after_intervals(which, n)
    :lose_replies(which, n) => @witnesses[Int(which)].agent.deaf_until = @after_intervals(which, n)
    :fail_to_resume(which, n) =>
      @witnesses[Int(which)].agent.stuck_until = @after_intervals(which, n)
    :restart_agent(which) => @witnesses[Int(which)].agent.since = none
    :resume_unasked(which) => @witnesses[Int(which)].agent.switch = :on
    :call(which, caller) => {
      @check_in(which, [
        Use { caller: if caller is :nobody { "" } else { caller.name }, at: @fleet.now },
      ])
    }
    :report_late(which, n, dating) => @report_late(which, n, dating)
    :send_old_logs(which, job) => {
      @witnesses[Int(which)].jobs.push(job)
      @check_in(which, job.old_logs(@fleet.now))
    }
    :object(which) => {
      @fleet.object(which.name)
      @witnesses[Int(which)].is_held = true
      @witnesses[Int(which)].pauses.clear()
      @check_in_unless_silent(which)
    }
    :lift(which) => @lift(which)
    :expect_use(which, n) => {
      date = time.date(@fleet.now + 24h + 24h * n)
      if @witnesses[Int(which)].order is :retire { return }
      @fleet.expect_use(which.name, date.day_number())
      @witnesses[Int(which)].diary.add(date, @fleet.now)
      @witnesses[Int(which)].has_new_date = true
      @witnesses[Int(which)].pauses.clear()
    }
    :remove_expected_uses(which) => {
      @fleet.remove_expected_uses(which.name)
      @witnesses[Int(which)].diary = Diary()
    }
    :change_interval(divisor) => {
      interval = @first_interval / divisor
      @fleet.change_interval("fax", interval.seconds())
      @witnesses[Int(Which.fax)].interval = interval
    }
  }
}

// These are for fax's agent. The other two are hourly, and check in as seldom as they may.
fn Story.new(interval: Duration = 1h, pace: Duration = 3h) -> Story {
  var fleet = Fleet.nearly_observed(["fax", "telex", "pager"])
  _ = fleet.state.services.update("fax", fax => { fax.check_in_seconds = interval.seconds() })
  fresh = Witness { agent: Agent { since: fleet.now }, last_check_in: fleet.now }
  agent = Agent { ..fresh.agent, interval, pace }
  fax = Witness { ..fresh, agent, interval, interval_sent: interval }
  Story { witnesses: [fax, fresh, fresh], fleet, first_interval: interval }
}

// Whatever has happened, a service that nobody needs is retired in the end.
fn Story.finish(edit self) {
  @play(:change_interval(1))  // The longest takes the fewest check-ins.
  for which in Which.all { @lift(which) }
  @tick()
  @wait_until(24h * 400, story => story.witnesses.all(witness => witness.diary.is_settled()))
  for which in Which.all { @play(:remove_expected_uses(which)) }
  @wait_until(24h * 1_000, story => story.witnesses.all(witness => witness.order is :retire))
  for which in Which.all {
    expect @witnesses[Int(which)].order == :retire
    expect @fleet.state.retirements.has((which.name, 1))
  }
}

fn tell(steps: [Step]) {
  var story = Story()
  for step in steps { story.play(step) }
  story.finish()
}

type Steps = List<Step> where it.size <= 30

test "the rules hold in any story" (steps: Steps) {
  set_time_limit(120s)
  tell(steps)
}

test "the rules hold when all three have one caller" {
  tell([:call(:fax, :cron), :call(:telex, :cron), :call(:pager, :cron)])
}

test "a rival waits for a service that stays off after its trial" {
  stuck = Step.fail_to_resume(:fax, 255)
  mishap = each(Step.wait(0), Step.object(:fax), Step.call(:fax, :cron), Step.go_silent(:fax, 255))
  tell([:call(:fax, :cron), :call(:telex, :cron), :wait_for_pause(:fax), stuck, mishap, :wait(20)])
}

test "the rules hold however late a use is reported" {
  set_time_limit(120s)
  var story = Story()
  while story.fleet.status("fax") != "retired" {
    story.play(:wait(2))
    for n in 0..story.witnesses[Int(Which.fax)].switch_offs.size {
      for dating in Dating.all {
        var branch = copy story
        late = Step.report_late(:fax, u8(n), dating)
        for step in [late, :lift(:fax), late] { branch.play(step) }
      }
    }
  }
}

fn Story.play_every_sequence(self, steps: [Step], length: Int) {
  if length == 0 { return }
  for step in steps {
    var branch = copy self
    branch.play(step)
    branch.play_every_sequence(steps, length - 1)
  }
}

// If they share a caller from the start, fax is retired by then. Otherwise it's on trial too.
test "the rules hold however a service comes back during another's last trial" {
  set_time_limit(120s)
  var story = Story()
  story.play(:call(:fax, each(Caller.cron, Caller.billing)))
  story.play(:call(:telex, :cron))
  story.wait_until(24h * 400, told => {
    told.fleet.state.service("telex").phase is :on_trial(trial) and trial.paused >= 831h
  })

  steps: List<Step> = [
    :tick,
    :object(:fax),
    :call(:fax, :cron),
    :fail_to_resume(:fax, 7),
    :lift(:fax),
  ]
  story.play_every_sequence(steps, 5)
}

test "the rules hold however changes of interval, silences and lost answers mix in a trial" {
  set_time_limit(120s)
  var story = Story()
  for step in [Step.change_interval(3), :wait_for_pause(:fax)] { story.play(step) }
  steps: List<Step> = [
    :tick,
    :change_interval(1),
    :change_interval(3),
    :go_silent(:fax, 7),
    :lose_replies(:fax, 4),
  ]
  story.play_every_sequence(steps, 6)
}

test "the rules hold whenever a rival gives up its time, and however it does" {
  set_time_limit(120s)
  var story = Story()
  for which in Which.all { story.play(:send_old_logs(which, :quarterly(2, 20))) }
  story.play(:wait(81))  // Nothing is planned until May 20 has been missed, a week after this.
  for _ in 0..25 {
    story.play(:wait(9))
    for which in Which.all {
      for mishap in [Step.object(which), :call(which, :nobody), :go_silent(which, 60)] {
        var branch = copy story
        for step in [mishap, :wait(3)] { branch.play(step) }
      }
    }
  }
}

// Chance seldom hits the one day that matters. The story starts 122 days before July 1.
test "the rules hold when something goes wrong at the turn of the quarter" {
  mishap = each(
    Step.go_silent(:fax, 6),
    Step.restart_agent(:fax),
    Step.resume_unasked(:fax),
    Step.lose_replies(:fax, 6),
  )
  tell([:wait(122), mishap])
}

test "the rules hold when something goes wrong on a job's day" {
  job = each(Job.weekly(6), Job.monthly(10), Job.quarterly(2, 15))
  mishap = each(Step.go_silent(:fax, 6), Step.restart_agent(:fax), Step.resume_unasked(:fax))
  tell([:send_old_logs(:fax, job), :wait_for_job_in_pause(:fax), mishap])
}

// Both dates are March 10, whose window is March 3 to 17.
test "the rules hold whenever in an expected use's window something goes wrong" {
  set_time_limit(120s)
  var story = Story()
  story.play(each(Step.expect_use(:fax, 8), Step.send_old_logs(:fax, :monthly(10))))
  mishap = each(
    Step.go_silent(:fax, 12),
    Step.go_silent(:fax, 15),
    Step.restart_agent(:fax),
    Step.call(:fax, :cron),
    Step.send_old_logs(:fax, :monthly(10)),
  )

  for tick in 0..8 * 18 {
    var branch = copy story
    for step in [mishap, :wait(u8(19 - tick / 8))] { branch.play(step) }
    story.play(:tick)
  }
}

type FewSteps = List<Step> where it.size <= 8

// A retirement takes too many check-ins at this pace to try in every story.
test "the rules hold in any short story about a 60-second agent" (steps: FewSteps) {
  set_time_limit(120s)
  var story = Story(interval: 60s, pace: 180s)
  story.play(:wait_for_pause(:fax))
  for step in steps { story.play(step) }
  story.play(:wait(255))
}

test "a 60-second agent's service is retired, later if it's silent for over three minutes" {
  set_time_limit(480s)
  (minutes, retired_on) = each((3, "2027-07-28"), (4, "2027-10-28"))
  var story = Story(interval: 60s, pace: 60s)
  story.wait_until(24h * 122, _ => false)
  story.play(:go_silent(:fax, u8(minutes)))
  story.finish()
  retirement = story.fleet.state.retirements.get(("fax", 1)) else panic("it was retired")
  expect "{time.date(retirement.retired_at)}" == retired_on
}

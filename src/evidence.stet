// What was known about a service when it was retired, and the file that sets it out.
import json
import ./expected_use { ExpectedUseSummary }
import ./history { Entry, Event, History, Inconclusive, Pass }
import ./hold { Hold }
import ./plan { PlanSummary, Stage }
import ./usage { CallerSummary }

// The rest of the evidence is the first `history_size` entries of the service's history.
pub data Retirement {
  retired_at: Moment,
  description: Text,
  watched: Duration,
  quiet: Duration,
  callers: List<CallerSummary>,
  history_size: Int,
}

// Whatever a person or an agent wrote is quoted, so that it can't pass for a line of the file.
pub fn Retirement.write_up(self, name: Str, history: History) -> Text {
  var file = """
    Evidence for the retirement of {name}

    Description: {json.quote(@description)}
    Retired: {@retired_at}
    Watched for: {describe_time(@watched)}
    Watched since a use was last reported or a hold lifted: {describe_time(@quiet)}
    These times leave out every silence of the agent. All dates are in UTC.
    """

  file.add("\n\nTrials passed with no use and no objection\n")
  for entry in @trials_passed(name, history) { file.add(describe_entry(entry)) }

  file.add("\nKnown callers\n")
  if @callers.is_empty() { file.add("  No use was ever reported.\n") }
  for caller in @callers { file.add(describe_caller(caller)) }

  file.add("\nHistory\n")
  lines = @latest_history_lines(name, history)
  if lines.size < @history_size {
    left_out = (@history_size - lines.size).with_noun("earlier event", "earlier events")
    file.add("  For lack of room, this leaves out {left_out}. See /services/{name}/history.\n")
  }

  for line in reverse lines { file.add(line) }
  file
}

fn Retirement.trials_passed(self, name: Str, history: History) -> List<Entry> {
  var passes = List<Entry>()
  for row in history.all().under(name).before((name, @history_size)).reversed() {
    if row.value().event is :trial_passed(_) { passes.push(row.value()) }
    if passes.size == Stage.all.size { break }
  }

  passes.reversed()
}

// A file is saved in the change that retires its service, which can only write so much. Everything
// else in it has a limit, but anyone can add to the history.
const max_history_bytes = 8 << 20

// Returns as many as fit, latest first.
fn Retirement.latest_history_lines(self, name: Str, history: History) -> List<Text> {
  claim result.sum(line => line.size) <= max_history_bytes

  var lines = List<Text>(), size = 0
  for row in history.all().under(name).before((name, @history_size)).reversed() {
    line = describe_entry(row.value())
    size += line.size
    if size > max_history_bytes { break }
    lines.push(line)
  }

  lines
}

fn describe_time(time: Duration) -> Text { "{time / 24h}d {time / 1h % 24}h {time / 1m % 60}m" }

fn name_caller(caller: Text?) -> Text {
  if caller is some(name) { json.quote(name) } else { "Unidentified" }
}

fn describe_caller(summary: CallerSummary) -> Text {
  who = name_caller(summary.caller)
  days = summary.days_used.with_noun("day", "days")
  var text = "  {who}: first {summary.first_use}, last {summary.last_use}, {days} on record\n"
  for pattern in summary.patterns {
    text.add("    {pattern.when}, seen {pattern.times_seen} times up to {pattern.last_seen}\n")
  }

  text
}

fn describe_entry(entry: Entry) -> Text { "  {entry.at}  {describe_event(entry.event)}\n" }

fn describe_event(event: Event) -> Text {
  match event {
    :registered => "Registered"
    :agent_key_issued => "Agent's key issued"
    :agent_was_silent(span) => "Not watched from {span.from} to {span.until}"
    :hold_placed(hold) => "Held for {describe_hold(hold)}"
    :hold_lifted(lifting) => "{json.quote(lifting.by.name)} lifted {describe_hold(lifting.hold)}"
    :trial_scheduled(trial) =>
      "Scheduled {describe_stage(trial)} for {trial.starts} to {trial.ends}"
    :trial_started(trial) => "Started {describe_stage(trial)}"
    :trial_passed(pass) => describe_pass(pass)
    :trial_inconclusive(outcome) => describe_setback(outcome)
    :trial_canceled(trial) => "Canceled {describe_stage(trial)}"
    :retired => "Retired"
    :restored => "Restored"
    :expected_use_added(entry) => "Added {describe_expected_use(entry)}"
    :expected_use_removed(removal) =>
      "{json.quote(removal.by.name)} removed {describe_expected_use(removal.expected_use)}"
    :expected_use_came(entry) => "A call came for {describe_expected_use(entry)}"
    :expected_use_missed(entry) => "No call came for {describe_expected_use(entry)}"
    :expected_use_unwatched(entry) =>
      "Watched too little to rule out {describe_expected_use(entry)}"
    :interval_changed(change) => {
      who = json.quote(change.by.name)
      "{who} changed the check-in interval from {change.from_seconds}s to {change.to_seconds}s"
    }
  }
}

fn describe_expected_use(entry: ExpectedUseSummary) -> Text {
  var text = "a use expected on {entry.date}"
  if entry.when is some(when) { text.add(" from {name_caller(entry.caller)}, for {when}") }
  if entry.by is some(person) { text.add(" by {json.quote(person.name)}") }
  if entry.note is some(note) { text.add(": {json.quote(note)}") }
  text
}

fn describe_hold(hold: Hold) -> Text {
  kind = match hold.kind {
    :objection => "an objection"
    :ownership => "a claim of ownership"
    :call => "a call"
  }

  by = if hold.by is some(person) { " by {json.quote(person.name)}" } else { "" }
  "{kind}{by}: {json.quote(hold.note)}"
}

fn describe_stage(trial: PlanSummary) -> Text { "trial {Int(trial.stage) + 1} of {Stage.all.size}" }

fn describe_pass(pass: Pass) -> Text {
  paused = describe_time(Duration.from_seconds(pass.paused_seconds))
  dates = pass.trial.likely_dates.map(date => "{date}").join(", ")
  including = if dates.is_empty() { "" } else { ", including all of {dates}" }
  "Passed {describe_stage(pass.trial)}: paused and watched for {paused}{including}"
}

fn describe_setback(outcome: Inconclusive) -> Text {
  why: Text = match outcome.why {
    :start_missed => "it couldn't start on time"
    :rival_still_paused =>
      "{outcome.waited_for else "a related service"} may still have been paused"
    :likely_date_not_watched => "part of a likely date wasn't both paused and watched"
    :too_little_time_watched => "too little of it was both paused and watched"
  }

  "Gave up {describe_stage(outcome.trial)}, since {why}"
}

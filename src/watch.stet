// Counts the time that an agent has watched its service. All evidence of disuse is counted from
// `vouched_time`, so that silence never adds to it.
import json { Json }

pub data Span is Json { from: Moment, until: Moment }

pub fn Span.overlaps(self, other: Span) -> Bool { @from < other.until and other.from < @until }

// This span's ends may be in either order, since the clock may have been set back.
pub fn Span.time_within(self, other: Span) -> Duration {
  (from, until) = (min(@from, @until), max(@from, @until))
  max(min(until, other.until) - max(from, other.from), 0s)
}

pub type Elapsed = Duration where it >= 0s

pub data Watch {
  last_check_in: Moment? = none,
  watched: Elapsed = 0s,
  quiet: Elapsed = 0s,  // the part of `watched` since a use was last reported
  // The start of a break in the watch, until a check-in shows that it's over.
  broken_since: Moment? = none,
}

// Returns the time since the last check-in if this one vouches for all of it. `since` is the time
// from which the agent says that it has missed nothing, and a gap over `limit` is silence whatever
// the agent says.
pub fn Watch.vouched_time(self, since: Moment?, now: Moment, limit: Duration) -> Duration? {
  claim (result is not none)
    == (@last_check_in is some(last)
      and since is some(start)
      and start <= last <= now
      and now - last <= limit)
  claim if result is some(time) { @last_check_in is some(last) and time == now - last }

  last = try @last_check_in
  start = try since
  if start > last or now < last or now - last > limit { return none }
  now - last
}

// Records a check-in, and returns the break in the watch that it shows to be over, if any.
pub fn Watch.record(edit self, vouched: Duration?, now: Moment) -> Span? {
  last = try replace(edit @last_check_in, some(now))
  time = vouched else {
    if @broken_since is none { @broken_since = last }
    return none
  }

  @watched += time
  @quiet += time
  Span { from: try @broken_since.take(), until: last }
}

// The break in the watch that has lasted until the latest check-in, if any.
pub fn Watch.open_break(self) -> Span? {
  Span { from: try @broken_since, until: try @last_check_in }
}

pub fn Watch.is_silent(self, now: Moment, limit: Duration) -> Bool {
  now - (@last_check_in else return true) > limit
}

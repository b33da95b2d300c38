// When one caller has used one service.
import json { Json }
import time { Date, DayNumber }
import ./patterns
import ./rhythm { Cadence }

// Callers whose names only differ after this are taken for one, which keeps more trials apart.
pub const max_name_bytes = 255

// The name under which uses are kept when the agent couldn't tell who called.
pub const unidentified = ""

pub data Use { caller: Text, at: Moment }

pub fn Use.who(self) -> Str {
  if @caller == unidentified { "an unidentified caller" } else { @caller }
}

pub const max_days = 1_000

// `days` has the latest days with a use, in order. Uses aren't counted, so an agent that gets no
// answer can send them again.
pub data Usage { first: Moment, last: Moment, days: List<DayNumber> = [] }

pub fn day_of(at: Moment) -> DayNumber {
  claim 24h * result <= at - Moment.epoch() < 24h * (result + 1)

  (at.round_down(24h) - Moment.epoch()) / 24h
}

pub fn Usage.add(edit self, at: Moment) {
  @first = min(@first, at)
  @last = max(@last, at)

  day = day_of(at)
  position = @days.partition_point(earlier => earlier < day)
  if @days.get(position) == some(day) { return }
  @days.insert(position, day)
  if @days.size > max_days { _ = @days.remove(0) }
}

pub data PatternSummary { cadence: Cadence, when: Text, times_seen: Int, last_seen: Date }

pub data CallerSummary is Json {
  caller: Text?,
  first_use: Moment,
  last_use: Moment,
  days_used: Int,
  patterns: List<PatternSummary>,
}

pub fn Usage.summary(self, caller: Str) -> CallerSummary {
  CallerSummary {
    caller: if caller == unidentified { none } else { some(caller) },
    first_use: @first,
    last_use: @last,
    days_used: @days.size,
    patterns: patterns.find(@days).patterns.map(pattern => PatternSummary {
      cadence: pattern.rhythm.cadence(),
      when: pattern.rhythm.describe(),
      times_seen: pattern.times_seen,
      last_seen: Date.from_day_number(pattern.last_seen),
    }),
  }
}

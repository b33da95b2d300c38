// A date when a call is expected. Its service waits for as long as the entry is open.
import json { Json }
import time { Date, DayNumber }
import server/store
import ./accounts { successor_role }
import ./hold { Person }
import ./plan { span_of }
import ./rhythm { Rhythm }
import ./usage { day_of, unidentified }
import ./watch { Span }

pub data ExpectedUse { date: DayNumber, source: Source }

pub type Source = colleague(Addition) | pattern(caller: Text, rhythm: Rhythm)

pub data Addition {
  by: Person,
  added_at: Moment,
  // Its note is only kept in that event, so that a check-in never has to write a flood of notes.
  history_position: Int,
  is_unwatched: Bool = false,  // Its window is over, and a person has to decide.
}

// These let check-ins and lists read only the entries that they need. Each key is a service and a
// date, or else a service and a caller.
pub data ExpectedUseIndexes {
  date: store.Index<(Text, Int)>,
  from_colleague: store.Index<(Text, Int)>,
  unsettled: store.Index<(Text, Int)>,
  caller: store.Index<(Text, Text)>,
}

pub ExpectedUseIndexes is store.Indexes<(Text, Text), ExpectedUse> {
  fn add_keys(edit self, key: (Text, Text), entry: ExpectedUse) {
    @date.add((key.0, entry.date))
    if not entry.is_unwatched() { @unsettled.add((key.0, entry.date)) }
    match entry.source {
      :colleague(_) => @from_colleague.add((key.0, entry.date))
      :pattern(caller, _) => @caller.add((key.0, caller))
    }
  }
}

pub const days_either_side = 7

pub fn window_of(date: DayNumber) -> Span {
  (day, margin) = (span_of(date), 24h * days_either_side)
  Span { from: day.from - margin, until: day.until + margin }
}

// Returns a pattern's entry for its first date whose window begins after `now`.
pub fn ExpectedUse.next(caller: Str, rhythm: Rhythm, now: Moment) -> ExpectedUse {
  date = rhythm.next(day_of(now) + days_either_side + 1)
  ExpectedUse { date, source: :pattern(caller, rhythm) }
}

const most_unwatched = 12h

// Whether the agent watched enough of the window to tell that no call came.
pub fn ExpectedUse.was_watched(self, silences: [Span]) -> Bool {
  var window = window_of(@date)
  if @source is :colleague(added) { window.from = max(window.from, added.added_at) }
  silences.all(silence => silence.time_within(span_of(@date)) == 0s)
    and silences.sum(silence => silence.time_within(window)) <= most_unwatched
}

fn ExpectedUse.is_unwatched(self) -> Bool { @source is :colleague(added) and added.is_unwatched }

pub fn ExpectedUse.added_by(self) -> Person? {
  if @source is :colleague(added) { added.by } else { none }
}

pub fn ExpectedUse.may_be_removed_by(self, member_id: Str, role: Int) -> Bool {
  role >= successor_role or @added_by()?.id == member_id
}

// An entry as it's listed, and as the history keeps it.
pub data ExpectedUseSummary is Json {
  id: Text,
  date: Date,
  caller: Text? = none,
  when: Text? = none,
  by: Person? = none,
  note: Text? = none,
  unwatched: Bool? = none,
}

// This leaves out the note.
pub fn ExpectedUse.summary(self, id: Str) -> ExpectedUseSummary {
  date = Date.from_day_number(@date)
  match @source {
    :colleague(added) => ExpectedUseSummary {
      id,
      date,
      by: added.by,
      unwatched: if added.is_unwatched { true } else { none },
    }
    :pattern(caller, rhythm) => ExpectedUseSummary {
      id,
      date,
      caller: if caller == unidentified { none } else { some(caller) },
      when: rhythm.describe(),
    }
  }
}

// A date when a call is expected. Its service waits for as long as the entry is open.
import json { Json }
import time { Date, DayNumber }
import server/store
import ./accounts { successor_role }
import ./hold { Note, Person }
import ./plan { span_of }
import ./watch { Span }

pub data ExpectedUse { date: DayNumber, source: Source }

pub type Source = colleague(Addition)

pub data Addition { by: Person, note: Note, added_at: Moment }

// Each is by service and date, so that check-ins and lists only read the entries that they need.
pub data ExpectedUseIndexes {
  date: store.Index<(Text, Int)>,
  from_colleague: store.Index<(Text, Int)>,
}

pub ExpectedUseIndexes is store.Indexes<(Text, Text), ExpectedUse> {
  fn add_keys(edit self, key: (Text, Text), entry: ExpectedUse) {
    @date.add((key.0, entry.date))
    match entry.source {
      :colleague(_) => @from_colleague.add((key.0, entry.date))
    }
  }
}

pub const days_either_side = 7

pub fn window_of(date: DayNumber) -> Span {
  (day, margin) = (span_of(date), 24h * days_either_side)
  Span { from: day.from - margin, until: day.until + margin }
}

pub fn ExpectedUse.may_be_removed_by(self, member_id: Str, role: Int) -> Bool {
  role >= successor_role or match @source {
    :colleague(added) => added.by.id == member_id
  }
}

// An entry as it's listed, and as the history keeps it.
pub data ExpectedUseSummary is Json { id: Text, date: Date, by: Person? = none, note: Text? = none }

pub fn ExpectedUse.summary(self, id: Str) -> ExpectedUseSummary {
  date = Date.from_day_number(@date)
  match @source {
    :colleague(added) => ExpectedUseSummary { id, date, by: added.by, note: added.note }
  }
}

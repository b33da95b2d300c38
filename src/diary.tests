// A plain model of one service's expected uses, for the stories. It shares only the finding of
// patterns with the server, and adds up each entry's unwatched time as that goes by.
import time { Date }
import ./patterns
import ./rhythm { Rhythm }
import ./state { State }
import ./usage { Use }

// A colleague's has no `job`, which is a caller and a rhythm.
data Awaited {
  date: Date,
  job: (Text, Rhythm)?,
  added_at: Moment,
  unwatched: Duration = 0s,
  is_date_watched: Bool = true,
  needs_a_person: Bool = false,
}

fn Awaited.begins(self) -> Moment { @date.start_of_day() - 24h * 7 }

fn Awaited.ends(self) -> Moment { @begins() + 24h * 15 }

fn next_run(caller: Str, rhythm: Rhythm, now: Moment) -> Awaited {
  var run = Awaited { date: time.date(now), job: (caller, rhythm), added_at: now }
  while run.begins() <= now or not rhythm.falls_on(run.date.day_number()) {
    run.date = time.date(run.date.start_of_day() + 24h)
  }

  run
}

// `events` are those of the latest check-in.
pub type Diary { open: List<Awaited> = [], events: List<Text> = [] }

pub fn Diary.new() -> Diary { Diary {} }

pub fn Diary.is_empty(self) -> Bool { @open.is_empty() }

pub fn Diary.is_settled(self) -> Bool { @open.all(entry => entry.needs_a_person) }

pub fn Diary.add(edit self, date: Date, now: Moment) {
  @open.push(Awaited { date, job: none, added_at: now })
}

pub fn Diary.note_unwatched(edit self, from: Moment, until: Moment) {
  for edit entry in @open {
    start = max(from, entry.added_at)
    entry.unwatched += max(min(until, entry.ends()) - max(start, entry.begins()), 0s)
    if start < until and time.date(start) <= entry.date <= time.date(until - 1us) {
      entry.is_date_watched = false
    }
  }
}

// Returns whether a use came that a colleague expected. `state` is as the check-in left it.
pub fn Diary.check_in(edit self, state: State, name: Str, calls: [Use], now: Moment) -> Bool {
  for call in calls {
    @open.retain(entry => not (entry.job is some((caller, _)) and caller == call.caller))
    usage = state.callers.get((name, call.caller)) else panic("the caller is on record")
    for pattern in patterns.find(usage.days).patterns {
      if pattern.rhythm.cadence() is :monthly | :quarterly {
        @open.push(next_run(call.caller, pattern.rhythm, now))
      }
    }
  }

  @events.clear()
  for entry in replace(edit @open, []) {
    if entry.job is none and calls.any(call => entry.begins() <= call.at < entry.ends()) {
      @events.push("came {entry.date}")
    } else if now < entry.ends() or entry.needs_a_person {
      @open.push(entry)
    } else if entry.is_date_watched and entry.unwatched <= 12h {
      @events.push("missed {entry.date}")
    } else {
      @events.push("unwatched {entry.date}")
      @open.push(match entry.job {
        some((caller, rhythm)) => next_run(caller, rhythm, now)
        none => Awaited { ..entry, needs_a_person: true }
      })
    }
  }

  @events.any(event => event.starts_with("came"))
}

// `events_before` is the size of the service's history before the latest check-in.
pub fn Diary.expect_same(self, state: State, name: Str, events_before: Int) {
  expect state.expected_uses.count_under(name) == @open.size
  if not @is_empty() {
    stored = state.expected_uses.all().under(name).map(row => row.value().summary(""))
    expect stored.map(entry => (entry.date, entry.by is none, entry.unwatched == true)).sorted()
      == @open.map(entry => (entry.date, entry.job is not none, entry.needs_a_person)).sorted()
  }

  var added = List<Text>()
  for position in events_before..state.history.count_under(name) {
    match state.history.get((name, position))?.event {
      some(:expected_use_came(entry)) => added.push("came {entry.date}")
      some(:expected_use_missed(entry)) => added.push("missed {entry.date}")
      some(:expected_use_unwatched(entry)) => added.push("unwatched {entry.date}")
      else => {}
    }
  }

  expect added.sorted() == @events.sorted()
}

// Dates that come round every week, month or quarter. Days are in UTC.
import time { Date, DayNumber }

pub type Cadence = weekly | monthly | quarterly

pub type Weekday = Int where 1 <= it <= 7  // Monday is 1.
pub type MonthOfQuarter = Int where 1 <= it <= 3

// A day that a month doesn't have falls on its last, so 31 is the end of every month.
pub type Rhythm = weekly(Weekday) | monthly(time.Day) | quarterly(MonthOfQuarter, time.Day)

fn month_of_quarter(date: Date) -> MonthOfQuarter { (date.month - 1) % 3 + 1 }

// Returns the one rhythm that a use on this day suggests. A month's last day suggests month ends.
pub fn Rhythm.suggested_by(day: DayNumber, cadence: Cadence) -> Rhythm {
  date = Date.from_day_number(day)
  Rhythm.with_day_of_month(date, if date == date.with_day(31) { 31 } else { date.day }, cadence)
}

// Returns every rhythm that falls on this day. April 30 has both the 30th and the last day.
pub fn Rhythm.all_falling_on(day: DayNumber, cadence: Cadence) -> List<Rhythm> {
  date = Date.from_day_number(day)
  var rhythms = List<Rhythm>()
  for day_of_month in date.day..=31 {
    if date.with_day(day_of_month) != date { break }
    rhythms.push_unique(Rhythm.with_day_of_month(date, day_of_month, cadence))
  }

  rhythms
}

// The date only gives the weekday, or the month of the quarter.
fn Rhythm.with_day_of_month(date: Date, day_of_month: time.Day, cadence: Cadence) -> Rhythm {
  match cadence {
    :weekly => :weekly(date.weekday())
    :monthly => :monthly(day_of_month)
    :quarterly => :quarterly(month_of_quarter(date), day_of_month)
  }
}

pub fn Rhythm.cadence(self) -> Cadence {
  match self {
    :weekly(_) => :weekly
    :monthly(_) => :monthly
    :quarterly(_, _) => :quarterly
  }
}

pub fn Rhythm.falls_on(self, day: DayNumber) -> Bool {
  date = Date.from_day_number(day)
  match self {
    :weekly(weekday) => date.weekday() == weekday
    :monthly(wanted) => date == date.with_day(wanted)
    :quarterly(month, wanted) => month_of_quarter(date) == month and date == date.with_day(wanted)
  }
}

// Returns the first such day, which may be `from` itself.
pub fn Rhythm.next(self, from: DayNumber) -> DayNumber {
  claim result >= from and @falls_on(result)
  claim self is :quarterly(_, _) or result - from <= 30

  var day: DayNumber = from
  while not @falls_on(day) {
    invariant self is :quarterly(_, _) or day - from + @most_days_left(day) <= 30

    proof one_day_nearer(self, day)
    day += 1
  }

  day
}

// How far off a weekly or a monthly rhythm's next day can be.
spec fn Rhythm.most_days_left(self, day: Int) -> Int {
  date = time.date_of_epoch_day(day)
  length = time.month_length(date.year, date.month)
  match self {
    :weekly(weekday) => (weekday - time.weekday_of(date)).floor_mod(7)
    :monthly(wanted) if date.day <= wanted => min(wanted, length) - date.day
    :monthly(wanted) => length - date.day + wanted
    :quarterly(_, _) => 0
  }
}

proof fn one_day_nearer(rhythm: Rhythm, day: DayNumber) {
  require not rhythm.falls_on(day)
  claim if day < 2_932_896 and rhythm is not :quarterly(_, _) {
    rhythm.most_days_left(day + 1) < rhythm.most_days_left(day)
  }

  day_after(day)
}

// A day is followed by the next of its month, or else by the first of a month.
proof fn day_after(day: DayNumber) {
  spec date = time.date_of_epoch_day(day)
  spec next = time.date_of_epoch_day(day + 1)
  claim if day < 2_932_896 {
    time.weekday_of(next) == time.weekday_of(date) % 7 + 1
      and if date.day < time.month_length(date.year, date.month) {
        next.year == date.year and next.month == date.month and next.day == date.day + 1
      } else {
        next.day == 1
      }
  }

  time.date_round_trip_from_day(day)
  time.date_round_trip_from_day(day + 1)
  time.epoch_day_is_monotonic(date, next)
  time.epoch_day_round_trip(date.with_day(date.day + 1))
  time.epoch_day_round_trip(next.with_day(next.day - 1))
}

const weekdays = ["Monday", "Tuesday", "Wednesday", "Thursday", "Friday", "Saturday", "Sunday"]
const ordinals = ["first", "second", "third"]

pub fn Rhythm.describe(self) -> Text {
  match self {
    :weekly(weekday) => "every {weekdays[weekday - 1]}"
    :monthly(day) => "{describe_day(day)} of each month"
    :quarterly(month, day) => "{describe_day(day)} of each quarter's {ordinals[month - 1]} month"
  }
}

fn describe_day(day: time.Day) -> Text {
  if day == 31 { "the last day" } else { "day {day}" }
}

// Dates that come round every week, month or quarter. Days are in UTC.
import time { Date, DayNumber }

pub type Cadence = weekly | monthly | quarterly

pub type Weekday = Int where 1 <= it <= 7  // Monday is 1.
pub type MonthOfQuarter = Int where 1 <= it <= 3

// A day that a month doesn't have falls on its last, so 31 is the end of every month.
pub type Rhythm = weekly(Weekday) | monthly(time.Day) | quarterly(MonthOfQuarter, time.Day)

fn month_of_quarter(date: Date) -> MonthOfQuarter { (date.month - 1) % 3 + 1 }

// Returns the rhythm that a use on this day suggests. A month's last day suggests month ends.
pub fn Rhythm.through(day: DayNumber, cadence: Cadence) -> Rhythm {
  date = Date.from_day_number(day)
  day_of_month = if date == date.with_day(31) { 31 } else { date.day }
  match cadence {
    :weekly => :weekly(date.weekday())
    :monthly => :monthly(day_of_month)
    :quarterly => :quarterly(month_of_quarter(date), day_of_month)
  }
}

pub fn Rhythm.cadence(self) -> Cadence {
  match self {
    :weekly(_) => :weekly
    :monthly(_) => :monthly
    :quarterly(_, _) => :quarterly
  }
}

pub fn Rhythm.falls_on(self, day: DayNumber) -> Bool {
  date = Date.from_day_number(day)
  match self {
    :weekly(weekday) => date.weekday() == weekday
    :monthly(wanted) => date == date.with_day(wanted)
    :quarterly(month, wanted) => month_of_quarter(date) == month and date == date.with_day(wanted)
  }
}

// Returns the first such day, which may be `from` itself.
pub fn Rhythm.next(self, from: DayNumber) -> DayNumber {
  claim result >= from and @falls_on(result)

  var day = from
  while not @falls_on(day) { day += 1 }
  day
}

const weekdays = ["Monday", "Tuesday", "Wednesday", "Thursday", "Friday", "Saturday", "Sunday"]
const ordinals = ["first", "second", "third"]

pub fn Rhythm.describe(self) -> Text {
  match self {
    :weekly(weekday) => "every {weekdays[weekday - 1]}"
    :monthly(day) => "{describe_day(day)} of each month"
    :quarterly(month, day) => "{describe_day(day)} of each quarter's {ordinals[month - 1]} month"
  }
}

fn describe_day(day: time.Day) -> Text {
  if day == 31 { "the last day" } else { "day {day}" }
}

// Helpers that let tests write dates and times as text.
import time { Date, DayNumber }

pub fn day_at(date: Str) -> DayNumber { (Date.parse(date) else panic("a bad date")).day_number() }

pub fn moment_at(text: Str) -> Moment { time.parse(text) else panic("a bad time") }

// Takes a time such as "2027-01-07 09:00".
pub fn at(text: Str) -> Moment { moment_at("{text.replace(" ", "T")}:00Z") }

import ./dates { day_at }

expect Rhythm.weekly(1).next(day_at("2027-03-01")) == day_at("2027-03-01")
expect Rhythm.weekly(7).next(day_at("2027-03-01")) == day_at("2027-03-07")
expect Rhythm.monthly(30).next(day_at("2027-01-31")) == day_at("2027-02-28")
expect Rhythm.monthly(31).next(day_at("2028-02-01")) == day_at("2028-02-29")
expect Rhythm.quarterly(1, 2).next(day_at("2027-10-03")) == day_at("2028-01-02")
expect Rhythm.quarterly(3, 31).next(day_at("2027-04-01")) == day_at("2027-06-30")

expect Rhythm.suggested_by(day_at("2027-02-28"), :monthly).describe()
  == "the last day of each month"

expect Rhythm.suggested_by(day_at("2028-02-28"), :monthly).describe() == "day 28 of each month"
expect Rhythm.suggested_by(day_at("2027-03-07"), :weekly).describe() == "every Sunday"
expect Rhythm.quarterly(2, 15).describe() == "day 15 of each quarter's second month"

test "a day's rhythm falls on it, and again one period later" (day: u16, cadence: Cadence) {
  rhythm = Rhythm.suggested_by(day, cadence)
  expect rhythm.falls_on(day)
  gap = rhythm.next(Int(day) + 1) - day
  expect match cadence {
    :weekly => gap == 7
    :monthly => 28 <= gap <= 31
    :quarterly => 89 <= gap <= 92
  }
}

fn usage_at(hours: [Int]) -> Usage {
  start = Moment.epoch() + 1h * hours[0]
  var usage = Usage { first: start, last: start }
  for hour in hours { usage.add(Moment.epoch() + 1h * hour) }
  usage
}

expect usage_at([48, 23, 24, 0, 47]).days == [0, 1, 2]

test "order and repeats make no difference" (first: u16, others: List<u16>) {
  hours = ([first] + others).map(hour => Int(hour))
  expect usage_at(hours + hours) == usage_at(hours.sorted())
}

test "only the latest days are kept, but so is the first use" {
  usage = usage_at(List.filled_by(1_002, day => day * 24))
  expect usage.days.size == 1_000 and usage.days[0] == 2 and usage.first == Moment.epoch()
}

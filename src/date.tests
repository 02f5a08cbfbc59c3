test "a date is in the years 1 to 9999" {
  expect Date.of(1, 1, 1) == Date { year: 1, month: 1, day: 1 }
  expect Date.of(9999, 12, 31) == Date { year: 9999, month: 12, day: 31 }
  expect Date.of(each(Int.min_value(), -1, 0, 10_000, 65_536 + 2026, Int.max_value()), 1, 1) is none
}

test "a month or a day that's out of range doesn't wrap around" {
  number = each(Int.min_value(), -1, 0, 32, 257, Int.max_value())
  expect Date.of(2026, number, 1) is none
  expect Date.of(2026, 1, number) is none
}

test "each month ends where the calendar says" {
  (year, february) = each((2026, 28), (2024, 29), (2100, 28), (2000, 29))
  for at, days in [31, february, 31, 30, 31, 30, 31, 31, 30, 31, 30, 31] {
    expect Date.of(year, at + 1, days)?.days_in_month() == days
    expect Date.of(year, at + 1, days + 1) is none
  }

  expect Date.of(year, 13, 1) is none
}

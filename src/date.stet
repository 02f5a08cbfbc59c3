// Days of the Gregorian calendar. A record holds millions, so these take 4 bytes and not std's 24.

must not panic

import time

pub type Year = u16 where 1 <= it <= 9999
pub type Month = u8 where 1 <= it <= 12

pub data Date { year: Year, month: Month, day: u8 }
  where 1 <= day <= time.days_in_month(year, month)

Date is Ordered

pub spec fn month_length(year: Int, month: Int) -> Int {
  is_leap = year % 400 == 0 or (year % 4 == 0 and year % 100 != 0)
  match month {
    2 => if is_leap { 29 } else { 28 }
    4 | 6 | 9 | 11 => 30
    else => 31
  }
}

// Returns none unless that's a real date in the years 1 to 9999.
pub fn Date.of(year: Int, month: Int, day: Int) -> Date? {
  claim (result is not none)
    == (1 <= year <= 9999 and 1 <= month <= 12 and 1 <= day <= month_length(year, month))
  claim if result is some(date) {
    date.year == year and date.month == month and date.day == day
  }

  date = try time.Date.of(year, month, day)
  Date { year: try Year.of(date.year), month: u8(date.month), day: u8(date.day) }
}

// Returns how many days the date's month has, as for counting those that were never sent.
export fn Date.days_in_month(self) -> Int {
  claim result == month_length(@year, @month)

  time.days_in_month(@year, @month)
}

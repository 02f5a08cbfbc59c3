// Days of the Gregorian calendar. A record holds millions, so these take 4 bytes and not std's 24.

must not panic

import time

pub type Year = u16 where 1 <= it <= 9999
pub type Month = u8 where 1 <= it <= 12

pub data Date { year: Year, month: Month, day: u8 }
  where 1 <= day <= time.days_in_month(year, month)

Date is Ordered

// Returns none unless that's a real date in the years 1 to 9999.
pub fn Date.of(year: Int, month: Int, day: Int) -> Date? {
  date = try time.Date.of(year, month, day)
  Date { year: try Year.of(date.year), month: u8(date.month), day: u8(date.day) }
}

// Returns how many days the date's month has, as for counting those that were never sent.
export fn Date.days_in_month(self) -> Int { time.days_in_month(@year, @month) }

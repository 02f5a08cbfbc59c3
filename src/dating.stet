// Gives each of a bulletin's rainfall readings its station, date and correction number.

must only panic explicitly

import ./code { Code }
import ./date { Date }
import ./decoder { Observation }
import ./value { Value }

// The tables may give these any kind.
const station_code: Code = 1001
const year_code: Code = 4001
const month_code: Code = 4002
const day_code: Code = 4003
const correction_code: Code = 8192
const rainfall_code: Code = 13_011

pub data StationDay { station: Int, date: Date }

StationDay is Ordered

pub data DatedReading { day: StationDay, correction: Int, value: Value }

// What a bulletin has said so far. A number is none if the last one given was no use.
data Heading {
  station: Int? = none,
  year: Int? = none,
  month: Int? = none,
  day: Int? = none,
  correction: Int? = 0,
}

fn Heading.dated(self, value: Value) -> DatedReading? {
  date = try Date.of(try @year, try @month, try @day)
  DatedReading {
    day: StationDay { station: try @station, date },
    correction: try @correction,
    value,
  }
}

// Returns none unless the value is a whole number of 64 bits, at whatever scale.
fn whole_number(value: Value) -> Int? {
  :amount(amount) = value else return none
  amount.units_at(0) catch _ { return none }
}

fn correction_number(value: Value) -> Int? {
  if value is :missing { 0 } else { whole_number(value) }
}

// Returns the readings that can be dated, and how many of the others aren't missing. Senders pad
// February to 31 days with missing ones.
pub fn date_readings(observations: [Observation]) -> (List<DatedReading>, Size) {
  var heading = Heading {}, readings = List<DatedReading>(), left_out = 0
  for each in observations {
    match each.code {
      dating.station_code => heading.station = whole_number(each.value)
      dating.year_code => heading.year = whole_number(each.value)
      dating.month_code => heading.month = whole_number(each.value)
      dating.day_code => heading.day = whole_number(each.value)
      dating.correction_code => heading.correction = correction_number(each.value)
      dating.rainfall_code => if heading.dated(each.value) is some(reading) {
        readings.push(reading)
      } else if each.value is not :missing {
        left_out += 1
      }
      else => {}
    }
  }

  (readings, left_out)
}

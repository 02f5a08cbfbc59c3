// Gives each of a bulletin's rainfall readings its station, date and correction number.

must only panic explicitly

import ./code { Code }
import ./date { Date, month_length }
import ./decoder { Observation }
import ./value { Value }

// The tables may give these any kind.
const station_code: Code = 1001
const year_code: Code = 4001
const month_code: Code = 4002
const day_code: Code = 4003
const correction_code: Code = 8192
const rainfall_code: Code = 13_011

pub data StationDay { station: Int, date: Date }

StationDay is Ordered

pub data DatedReading { day: StationDay, correction: Int, value: Value }

// The value of the last field with that code, or missing if there's none.
spec fn last_value(fields: [Observation], code: Int) -> Value {
  last = fields.last() else return :missing
  if last.code == code { last.value } else { last_value(fields[..fields.size - 1], code) }
}

// How a reading is dated by the fields before it.
spec fn dated_by(before: [Observation], value: Value) -> DatedReading? {
  station = try whole_number(last_value(before, 1001))
  year = try whole_number(last_value(before, 4001))
  month = try whole_number(last_value(before, 4002))
  day = try whole_number(last_value(before, 4003))
  given = last_value(before, 8192)
  correction = if given is :missing { 0 } else { try whole_number(given) }
  DatedReading {
    day: StationDay { station, date: try Date.of(year, month, day) },
    correction,
    value,
  }
}

pub spec fn dated_in(fields: [Observation]) -> List<DatedReading> {
  last = fields.last() else return []
  before = fields[..fields.size - 1]
  if last.code == 13_011 and dated_by(before, last.value) is some(reading) {
    dated_in(before) + [reading]
  } else {
    dated_in(before)
  }
}

// Whether the fields before a reading give it a correction number other than 0, usable or not.
spec fn is_correction(before: [Observation]) -> Bool {
  match last_value(before, 8192) {
    :missing => false
    :trace => true
    :amount(number) => number.units != 0
  }
}

// Whether all that's wrong with those fields is a day of 29, 30 or 31 that the month doesn't have.
spec fn is_padding(before: [Observation]) -> Bool {
  correction = last_value(before, 8192)
  year = whole_number(last_value(before, 4001)) else return false
  month = whole_number(last_value(before, 4002)) else return false
  day = whole_number(last_value(before, 4003)) else return false
  whole_number(last_value(before, 1001)) is not none
    and (correction is :missing or whole_number(correction) is not none)
    and 1 <= year <= 9999
    and 1 <= month <= 12
    and month_length(year, month) < day <= 31
}

pub spec fn left_out_of(fields: [Observation]) -> Int {
  claim result >= 0

  last = fields.last() else return 0
  before = fields[..fields.size - 1]
  is_left_out = last.code == 13_011 and dated_by(before, last.value) is none
  is_excused = last.value is :missing and (not is_correction(before) or is_padding(before))
  left_out_of(before) + Int(is_left_out and not is_excused)
}

// If a bulletin has nothing to report, each of its corrections is among its dated readings, unless
// it's missing and passes for padding.
pub proof fn no_correction_is_lost_in_silence(fields: [Observation], at: Int) {
  require left_out_of(fields) == 0
  require 0 <= at < fields.size, fields[at].code == 13_011, is_correction(fields[..at])

  claim (fields[at].value is :missing and is_padding(fields[..at]))
    or (dated_by(fields[..at], fields[at].value) is some(reading) and dated_in(fields).has(reading))

  if at < fields.size - 1 {
    no_correction_is_lost_in_silence(fields[..fields.size - 1], at)
  }
}

// The station, date and correction number that a bulletin has given so far. A number is none if the
// last one given was no use.
data LatestNumbers {
  station: Int? = none,
  year: Int? = none,
  month: Int? = none,
  day: Int? = none,
  correction: Int? = 0,
}

fn LatestNumbers.dated(self, value: Value) -> DatedReading? {
  date = try Date.of(try @year, try @month, try @day)
  DatedReading {
    day: StationDay { station: try @station, date },
    correction: try @correction,
    value,
  }
}

// Whether a reading that these numbers can't date has to be reported. A missing one matters only as
// a withdrawal.
fn LatestNumbers.would_lose(self, value: Value) -> Bool {
  value is not :missing or (@correction != 0 and not @is_padded_day())
}

// Senders pad each month to 31 days with missing readings. Every month has a 1st, so if a reading
// could be dated on that, then nothing but its day is wrong.
fn LatestNumbers.is_padded_day(self) -> Bool {
  @day is some(29..=31) and LatestNumbers { ..self, day: 1 }.dated(:missing) is not none
}

// Returns none unless the value is a whole number of 64 bits, at whatever scale.
fn whole_number(value: Value) -> Int? {
  claim if result is some(number) { value is :amount(amount) and amount.equals(number, 0) }
  claim if result is none and value is :amount(amount) {
    every number: Int { not amount.equals(number, 0) }
  }

  :amount(amount) = value else return none
  amount.units_at(0) catch _ { return none }
}

fn correction_number(value: Value) -> Int? {
  if value is :missing { 0 } else { whole_number(value) }
}

// Returns the readings that can be dated, and how many of the others have to be reported.
pub fn date_readings(observations: [Observation]) -> (List<DatedReading>, Size) {
  claim result.0 == dated_in(observations)
  claim result.1 == left_out_of(observations)

  var latest = LatestNumbers {}, readings = List<DatedReading>(), left_out = 0
  for at, each in observations {
    spec before = observations[..at]

    invariant readings == dated_in(before) and left_out == left_out_of(before) and left_out <= at
    invariant latest.station == whole_number(last_value(before, 1001))
    invariant latest.year == whole_number(last_value(before, 4001))
    invariant latest.month == whole_number(last_value(before, 4002))
    invariant latest.day == whole_number(last_value(before, 4003))
    invariant latest.correction == correction_number(last_value(before, 8192))

    match each.code {
      dating.station_code => latest.station = whole_number(each.value)
      dating.year_code => latest.year = whole_number(each.value)
      dating.month_code => latest.month = whole_number(each.value)
      dating.day_code => latest.day = whole_number(each.value)
      dating.correction_code => latest.correction = correction_number(each.value)
      dating.rainfall_code => if latest.dated(each.value) is some(reading) {
        readings.push(reading)
      } else if latest.would_lose(each.value) {
        left_out += 1
      }
      else => {}
    }
  }

  (readings, left_out)
}

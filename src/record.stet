// The daily record, which has one entry for each station and date that any bulletin has given.

must only panic explicitly

import ../rain { decode }
import ./date { Date }
import ./dating { DatedReading, StationDay, date_readings }
import ./problem { Problem }
import ./settling { Rain, Settlement }
import ./tables { Tables }

// The correction number is the highest that was sent for that station and date.
pub data DailyEntry { station: Int, date: Date, rain: Rain, correction: Int }

// It borrows nothing, so it can outlive the tables and the messages.
pub type DailyRecord { days: Map<StationDay, Settlement> }

// Makes an empty record.
export fn DailyRecord.new() -> DailyRecord { DailyRecord { days: Map() } }

// Decodes one whole message as `decode` does, and adds its rainfall to the record. Returns how many
// readings were left out for want of a station, a date or a correction number that can be used,
// not counting missing ones. A message that's refused changes nothing.
export fn DailyRecord.add(edit self, tables: Tables, message: [u8], work_limit: Int) -> Size
    fails Problem {
  (readings, left_out) = date_readings(decode(tables, message, work_limit).observations)
  @add_readings(readings)
  left_out
}

fn DailyRecord.add_readings(edit self, readings: [DatedReading]) {
  for DatedReading { day, correction, value } in readings {
    edit settlement = @days.get_or_insert(day, Settlement(value, correction))
    settlement = settlement.with_reading(value, correction)
  }
}

// Lists every entry, by station number and then date.
export fn DailyRecord.entries(self) -> List<DailyEntry> {
  var entries = @days.map((day, each) => DailyEntry {
    station: day.station,
    date: day.date,
    rain: each.rain,
    correction: each.correction,
  })

  entries.sort_by(entry => (entry.station, entry.date))
  entries
}

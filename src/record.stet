// The daily record, which has one entry for each station and date that any bulletin has given.

must only panic explicitly

part proofs/record

import ../rain { decode }
import ./date { Date }
import ./dating { DatedReading, StationDay, date_readings, dated_in, left_out_of }
import ./problem { Problem }
import ./settling { Rain, Settlement, differ, next_reading_settles, one_way_to_settle }
import ./tables { Tables }

// The correction number is the highest that was sent for that station and date.
pub data DailyEntry { station: Int, date: Date, rain: Rain, correction: Int }

// It borrows nothing, so it can outlive the tables and the messages.
pub type DailyRecord {
  days: Map<StationDay, Settlement>,
  // Every dated reading that has been added.
  sent: ProofOnly<List<DatedReading>>,
}
  claim every each in @sent { @days.has(each.day) }
  claim every day, settlement in @days { settlement.settles(day, @sent) }

spec fn DailyEntry.day(self) -> StationDay { StationDay { station: @station, date: @date } }

spec fn DailyEntry.settlement(self) -> Settlement {
  Settlement { rain: @rain, correction: @correction }
}

spec fn DailyEntry.is_before(self, other: DailyEntry) -> Bool {
  (@station, @date.year, @date.month, @date.day)
    < (other.station, other.date.year, other.date.month, other.date.day)
}

// Makes an empty record.
export fn DailyRecord.new() -> DailyRecord {
  claim result.sent.is_empty()

  DailyRecord { days: Map(), sent: proof_only([]) }
}

// Decodes one whole message as `decode` does, and adds its rainfall to the record. Returns how many
// readings were left out for want of a station, a date or a correction number that can be used. A
// missing one isn't counted if its correction number is 0, missing or not given, or if all that's
// wrong is a day of 29, 30 or 31 that its month doesn't have. A message that's refused changes
// nothing.
export fn DailyRecord.add(edit self, tables: Tables, message: [u8], work_limit: Int) -> Size
    fails Problem {
  claim if decode(tables, message, work_limit) returns bulletin {
    succeeds
      and @sent == old @sent + dated_in(bulletin.observations)
      and result == left_out_of(bulletin.observations)
  }

  claim if decode(tables, message, work_limit) fails problem { fails problem }
  claim if fails { identical(self, old self) }
  claim never panics
  claim terminates

  (readings, left_out) = date_readings(decode(tables, message, work_limit).observations)
  for reading in readings { @add_reading(reading) }

  left_out
}

fn DailyRecord.add_reading(edit self, reading: DatedReading) {
  claim @sent == old @sent + [reading]

  DatedReading { day, correction, value } = reading

  // The other days stay settled as they were.
  prove every other, each in @days {
    if other != day { each.settles(other, @sent + [reading]) }
  }

  if edit @days.get(day) is some(settlement) {
    proof next_reading_settles(settlement, @sent, reading)
    settlement = settlement.with_reading(value, correction)
  } else {
    @days[day] = Settlement(value, correction)
  }

  @sent = proof_only(@sent + [reading])
}

// Lists every entry, by station number and then date.
export fn DailyRecord.entries(self) -> List<DailyEntry> {
  claim result.strictly_sorted((a, b) => a.is_before(b))
  claim every each in @sent {
    any entry in result { entry.day() == each.day }
  }

  claim every entry in result { entry.settlement().settles(entry.day(), @sent) }

  // A day's rain is never made up.
  claim every entry in result {
    if entry.rain is :settled(value) {
      any each in @sent { each.day == entry.day() and each.value == value }
    }
  }

  // Nor is one reading picked over another that has as high a correction number.
  claim every entry in result {
    every each in @sent {
      if entry.rain is :settled(value)
          and each.day == entry.day()
          and each.correction >= entry.correction {
        not differ(value, each.value)
      }
    }
  }

  claim never panics
  claim terminates

  var entries = @days.map((day, each) => DailyEntry {
    station: day.station,
    date: day.date,
    rain: each.rain,
    correction: each.correction,
  })

  entries.sort_by(entry => (entry.station, entry.date))
  entries
}

// If two records were sent the same readings for a station, they have the same entries for it,
// whatever they were sent for others.
pub proof fn stations_are_independent(a: DailyRecord, b: DailyRecord, station: Int) {
  require every each in a.sent {
    if each.day.station == station { b.sent.has(each) }
  }

  require every each in b.sent {
    if each.day.station == station { a.sent.has(each) }
  }

  claim every entry in a.entries() {
    if entry.station == station { b.entries().has(entry) }
  }

  prove every entry in a.entries() {
    if entry.station == station { b.entries().has(entry) }
  } by {
    is_listed(entry, a.sent, b.entries(), b.sent)
  }
}

// The order of the readings, and how often each came, make no difference.
pub proof fn only_the_readings_matter(a: DailyRecord, b: DailyRecord) {
  require every each in a.sent { b.sent.has(each) }
  require every each in b.sent { a.sent.has(each) }

  claim a.entries() == b.entries()

  prove every entry in a.entries() { b.entries().has(entry) } by {
    is_listed(entry, a.sent, b.entries(), b.sent)
  }

  prove every entry in b.entries() { a.entries().has(entry) } by {
    is_listed(entry, b.sent, a.entries(), a.sent)
  }

  same_members_sorted(a.entries(), b.entries(), (x, y) => x.is_before(y))
}

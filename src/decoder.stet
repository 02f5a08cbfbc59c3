// Reads a message's data into observations.

must only panic explicitly

import cursor/bits
import ./code { Code }
import ./expansion { Expansion, Slot }
import ./problem { Problem }
import ./tables { Tables }
import ./value { Value }

// One field of a message. Its name and unit point into the tables.
pub data Observation {
  code: Code,
  name: Str,
  unit: Str,
  value: Value,
  // How many repeats the field is in. A repeat's count is outside that repeat.
  depth: Int = 0,
  // Which time around the innermost of those repeats this is, from 0.
  repetition: Int = 0,
}

pub fn read_fields(tables: Tables, codes: [Code], data: [u8], work_limit: Int) -> List<Observation>
    fails Problem {
  from tables

  var expansion = Expansion.new(tables, codes, work_limit)
  var reader = bits.reader(data), observations = List<Observation>()
  var value = Value.missing
  while expansion.next(value, reader.remaining()) is some(slot) {
    Slot { code, field, depth, repetition } = slot
    stored = reader.unsigned(field.width) catch _ { fail Problem { fault: :data_ends_early, code } }

    value = field.value_of(stored)
    element = tables.element(code) else fail Problem { fault: :unknown_code, code }
    observations.push(Observation {
      code,
      name: element.name,
      unit: element.unit,
      value,
      depth,
      repetition,
    })
  }

  // Data that's left over usually means that the writer had other tables.
  if reader.remaining() >= 8 or reader.align() != 0 { fail Problem { fault: :data_left_over } }
  observations
}

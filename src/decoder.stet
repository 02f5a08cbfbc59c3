// Reads a whole message.

must only panic explicitly

import cursor/bits
import ./code { Code }
import ./expansion { Expansion, Slot }
import ./frame
import ./problem { Problem }
import ./tables { Tables }
import ./value { Value }

// One field of a message. Its name and unit point into the tables.
pub data Observation {
  code: Code,
  name: Str,
  unit: Str,
  value: Value,
  // How many repeats the field is in. A repeat's count is outside that repeat.
  depth: Int = 0,
  // Which time around the innermost of those repeats this is, from 0.
  repetition: Int = 0,
}

// A message's own codes, and the fields that they expand to, in order.
pub data Bulletin { codes: List<Code>, observations: List<Observation> }

// Decodes one whole message. The result can be used until the tables are freed.
//
// Each code takes one step of the work limit whenever it's followed, so that limit bounds both the
// time and the number of observations.
export fn decode(tables: Tables, message: [u8], work_limit: Int) -> Bulletin fails Problem {
  from tables

  // A small message can't fill the caller's memory.
  claim if succeeds { result.observations.size <= max(work_limit, 0) }
  claim if succeeds { result.observations.size <= 8 * message.size }
  claim never panics
  claim terminates

  parts = frame.unwrap(message)
  observations = read_fields(tables, parts.codes, parts.data, work_limit)
  Bulletin { codes: parts.codes, observations }
}

fn read_fields(tables: Tables, codes: [Code], data: [u8], work_limit: Int) -> List<Observation>
    fails Problem {
  from tables

  var expansion = Expansion.new(tables, codes, work_limit)
  var reader = bits.reader(data), observations = List<Observation>()
  var value = Value.missing
  while expansion.next(value, reader.remaining()) is some(slot) {
    Slot { code, field, depth, repetition } = slot
    stored = reader.unsigned(field.width) catch _ { fail Problem { fault: :data_ends_early, code } }

    value = field.value_of(stored)
    element = tables.element(code) else fail Problem { fault: :unknown_code, code }
    observations.push(Observation {
      code,
      name: element.name,
      unit: element.unit,
      value,
      depth,
      repetition,
    })
  }

  // Data that's left over usually means that the writer had other tables.
  if reader.remaining() >= 8 or reader.align() != 0 { fail Problem { fault: :data_left_over } }
  observations
}

// Reads a message's data into observations.

must only panic explicitly

import cursor/bits
import ./code { Code }
import ./expansion { Expansion, Slot }
import ./format { Entry, entries_from, entries_of }
import ./problem { Problem }
import ./tables { Tables }
import ./value { Value }

// One field of a message. Its name and unit point into the tables.
pub data Observation {
  code: Code,
  name: Str,
  unit: Str,
  value: Value,
  // How many repeats the field is in. A repeat's count is outside that repeat.
  depth: Int = 0,
  // Which time around the innermost of those repeats this is, from 0.
  repetition: Int = 0,
}

pub spec fn as_entries(observations: [Observation]) -> List<Entry> {
  observations.map(each => Entry { code: each.code, value: each.value })
}

pub spec fn Observation.is_labeled_from(self, tables: Tables) -> Bool {
  tables.element(@code) is some(element) and @name == element.name and @unit == element.unit
}

pub fn read_fields(tables: Tables, codes: [Code], data: [u8], work_limit: Int) -> List<Observation>
    fails Problem {
  from tables

  spec expected = entries_of(tables, codes, data, work_limit)

  claim if expected fails problem { fails problem }
  claim if expected succeeds { succeeds and as_entries(result) == expected }
  claim if succeeds {
    every each in result { each.is_labeled_from(tables) }
  }

  claim if succeeds {
    result.size <= max(work_limit, 0) and result.size <= 8 * data.size
  }

  var expansion = Expansion.new(tables, codes, work_limit)
  var reader = bits.reader(data), observations = List<Observation>()
  var value = Value.missing
  while expansion.next(value, reader.remaining()) is some(slot) {
    spec rest = entries_from(tables, codes, data, expansion.progress(), value, reader.position)

    invariant expansion.is_for(tables, codes)
    invariant reader.remaining() == 8 * data.size - reader.position
    invariant if rest fails problem { expected fails problem }
    invariant if rest succeeds { expected == as_entries(observations) + rest }
    invariant every each in observations { each.is_labeled_from(tables) }
    invariant observations.size <= reader.position
    invariant observations.size + max(expansion.steps_left, 0) <= max(work_limit, 0)

    Slot { code, field, depth, repetition } = slot
    stored = reader.unsigned(field.width) catch _ { fail Problem { fault: :data_ends_early, code } }

    value = field.value_of(stored)
    element = tables.element(code) else fail Problem { fault: :unknown_code, code }
    observations.push(Observation {
      code,
      name: element.name,
      unit: element.unit,
      value,
      depth,
      repetition,
    })
  }

  // Data that's left over usually means that the writer had other tables.
  left_over = reader.remaining()
  are_spare_bits = left_over < 8 and (reader.unsigned(left_over) catch _ { never }) == 0
  if not are_spare_bits { fail Problem { fault: :data_left_over } }
  observations
}

// Writes a whole message.

must only panic explicitly

import cursor/bits
import ./code { Code }
import ./expansion { Expansion, Slot }
import ./field { Field, Stored, all_ones, width_needed }
import ./frame
import ./problem { Fault, Problem }
import ./tables { Tables }
import ./value { Value }

// A value to write. Its code has to be that of the next field, so that a reading that's left out
// can't shift the others into the wrong fields.
pub data Reading { code: Code, value: Value }

// Writes one message. There has to be a reading for each field that the codes expand to, in order,
// including each count that a repeat takes from the data. An amount can be at any scale, as long as
// its field can hold it exactly.
//
// It takes as many steps of the work limit as decoding the message will.
export fn encode(tables: Tables, codes: [Code], readings: [Reading], work_limit: Int) -> List<u8>
    fails Problem {
  claim never panics
  claim terminates

  frame.wrap(codes, pack(place(tables, codes, readings, work_limit)))
}

// A reading in its field. `stored` is none if the reading is missing.
data Cell { code: Code, field: Field, stored: Stored? }

fn Cell.bits(self) -> Int { @stored else all_ones(@field.width) }

// Returns the reading at its field's scale.
fn Cell.value(self) -> Value { @field.real_value_of(@stored else return :missing) }

// Matches each reading with its field.
fn place(tables: Tables, codes: [Code], readings: [Reading], work_limit: Int) -> List<Cell>
    fails Problem {
  var expansion = Expansion.new(tables, codes, work_limit)
  var cells = List<Cell>(), previous = Value.missing
  for index, reading in readings {
    slot = expansion.next(previous, readings.size - index)
      else fail Problem { fault: :too_many_readings, reading: index }
    cell = fill(slot, reading) catch fault {
      fail Problem { fault, code: slot.code, reading: index }
    }

    cells.push(cell)
    previous = cell.value()
  }

  if expansion.next(previous, 0) is some(slot) {
    fail Problem { fault: :too_few_readings, code: slot.code }
  }

  cells
}

fn fill(slot: Slot, reading: Reading) -> Cell fails Fault {
  if reading.code != slot.code { fail :wrong_code }
  stored = slot.field.stored_for(reading.value)
  if stored is some(number) and width_needed(number) > slot.field.width { fail :too_large }
  Cell { code: slot.code, field: slot.field, stored }
}

fn pack(cells: [Cell]) -> List<u8> {
  var writer = bits.Writer.new()
  for cell in cells {
    // The writer takes at most 32 bits at a time.
    width = cell.field.width
    if width > 32 { writer.put(cell.bits() >> 32, width - 32) }
    writer.put(cell.bits(), min(width, 32))
  }

  writer.finish()
}

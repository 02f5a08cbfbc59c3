// Writes readings as a message's data.

must only panic explicitly

part proofs/encoder

import cursor/bits { number_at }
import ./code { Code }
import ./expansion { Expansion, Slot }
import ./field { Field, Stored, Width, all_ones, is_same, width_needed }
import ./format {
  Entry, Progress, entries_from, entries_of, more_room_changes_nothing, next_field, start,
}
import ./frame { can_hold }
import ./packing { Packer, ends_at }
import ./problem { Fault, Problem }
import ./tables { Tables }
import ./value { Value }
import ./widening { Widenings, declared_width, widenings_read_back }

// A value to write. Its code has to be that of the next field, so that a reading that's left out
// can't shift the others into the wrong fields.
pub data Reading { code: Code, value: Value }

// Whether a reader has found these readings, in order.
pub spec fn are_same(readings: [Reading], entries: [Entry]) -> Bool {
  entries.size == readings.size and every i, entry in entries {
    entry.code == readings[i].code and is_same(readings[i].value, entry.value)
  }
}

// The rule for which readings can be written: there's one for each field that the codes expand to,
// and each can be stored exactly. This gives them in their fields, before the writer widens any.
pub spec fn cells_for(
  tables: Tables,
  codes: [Code],
  readings: [Reading],
  work_limit: Int,
) -> List<Cell> fails Problem {
  cells_from(tables, codes, readings, start(tables, codes, work_limit), :missing)
}

spec fn cells_from(
  tables: Tables,
  codes: [Code],
  readings: [Reading],
  progress: Progress,
  previous: Value,
) -> List<Cell> fails Problem {
  decreases readings.size
  claim if succeeds { result.size == readings.size }

  // A repetition takes at least one reading, so a count can't be more than those that are left.
  found = next_field(tables, progress, previous, readings.size) else {
    if not readings.is_empty() { fail Problem { fault: :too_many_readings } }
    return []
  }

  reading = readings.first() else fail Problem { fault: :too_few_readings }
  if reading.code != found.code { fail Problem { fault: :wrong_code } }
  field = found.widened(codes)
  stored = field.stored_for(reading.value) catch fault { fail Problem { fault } }
  cell = Cell { code: found.code, field, stored }
  [cell] + cells_from(tables, codes, readings[1..], found.after, cell.value())
}

// Whether one frame can hold the codes and the cells, with just the widenings that those need.
pub spec fn fit_in_frame(codes: [Code], cells: [Cell]) -> Bool {
  widenings = widenings_for(cells)
  can_hold(widenings.codes() + codes, (bits_for(cells, widenings) + 7) / 8)
}

spec fn bits_for(cells: [Cell], widenings: Widenings) -> Int {
  cells.sum(cell => widenings.apply(cell.code, cell.field).width)
}

// Returns the codes that have to come before the given ones to widen fields, and the data.
pub fn write_fields(
  tables: Tables,
  codes: [Code],
  readings: [Reading],
  work_limit: Int,
) -> (List<Code>, List<u8>) fails Problem {
  spec expected = cells_for(tables, codes, readings, work_limit)

  claim if expected fails problem { fails refusal and refusal.fault == problem.fault }
  claim if expected succeeds {
    succeeds and can_hold(result.0 + codes, result.1.size) == fit_in_frame(codes, expected)
  }

  claim if succeeds {
    are_same(readings, entries_of(tables, result.0 + codes, result.1, work_limit))
  }

  layout = lay_out(tables, codes, readings, work_limit)
  (pairs, data) = (layout.widenings.codes(), pack(layout.cells))
  proof widened_cells_add_up(layout, expected, expected.size)
  proof layout_reads_back(tables, codes, readings, work_limit, layout, pairs, data)
  (pairs, data)
}

data Layout { widenings: Widenings, cells: List<Cell> }

// Whether it has these cells, with its widenings applied.
spec fn Layout.widens(self, cells: [Cell]) -> Bool {
  @cells.size == cells.size and every i, cell in cells {
    @cells[i] == Cell { ..cell, field: @widenings.apply(cell.code, cell.field) }
  }
}

// Works out the field and the bits of each reading.
fn lay_out(tables: Tables, codes: [Code], readings: [Reading], work_limit: Int) -> Layout
    fails Problem {
  claim if succeeds { result.cells.size == readings.size }
  claim if succeeds {
    every i, cell in result.cells { cell.reads_back_as(readings[i]) }
  }

  spec expected = cells_for(tables, codes, readings, work_limit)

  claim if expected fails problem { fails refusal and refusal.fault == problem.fault }
  claim if expected succeeds { succeeds and result.widens(expected) }
  claim if expected succeeds {
    succeeds and identical(result.widenings, widenings_for(expected))
  }

  claim if succeeds { result.widenings.are_for(tables) }
  claim if succeeds {
    every cell in result.cells { cell.width_needed() <= cell.field.width }
  }

  var cells = place(tables, codes, readings, work_limit)
  widenings = widenings_for(cells)
  for edit cell in cells { cell.field = widenings.apply(cell.code, cell.field) }
  Layout { widenings, cells }
}

// Returns the widenings that make every cell's field wide enough.
fn widenings_for(cells: [Cell]) -> Widenings {
  claim every cell in cells {
    cell.width_needed() <= max(cell.field.width, result.least_width(cell.code))
  }

  // An element is only widened for a cell that needs it, and no further than that needs.
  claim every code: Code {
    if result.has(code) {
      any cell in cells {
        cell.code == code
          and cell.field.width < cell.width_needed()
          and cell.width_needed() == result.least_width(code)
      }
    }
  }

  var widenings = Widenings()
  for cell in cells {
    if cell.width_needed() > cell.field.width { widenings.raise(cell.code, cell.width_needed()) }
  }

  widenings
}

// A reading in its field. `stored` is none if the reading is missing.
pub data Cell { code: Code, field: Field, stored: Stored? }

fn Cell.bits(self) -> Int { @stored else all_ones(@field.width) }

fn Cell.width_needed(self) -> Width { width_needed(@stored else return 1) }

// Returns the reading at its field's scale.
fn Cell.value(self) -> Value { @field.real_value_of(@stored else return :missing) }

spec fn Cell.holds(self, reading: Reading) -> Bool {
  @code == reading.code and is_same(reading.value, @value())
}

// The bits fit the field, they're all ones only for a missing reading, and a reader of that field
// gets the reading back.
spec fn Cell.reads_back_as(self, reading: Reading) -> Bool {
  @code == reading.code
    and 0 <= @bits() < 1 << @field.width
    and (@bits() + 1 == 1 << @field.width) == (reading.value is :missing)
    and is_same(reading.value, @field.value_of(@bits()))
}

// Matches each reading with its field, which may not be wide enough yet.
fn place(tables: Tables, codes: [Code], readings: [Reading], work_limit: Int) -> List<Cell>
    fails Problem {
  claim if succeeds { result.size == readings.size }
  claim if succeeds {
    every i, cell in result {
      cell.holds(readings[i]) and tables.element(cell.code) is not none
    }
  }

  spec expected = cells_for(tables, codes, readings, work_limit)

  claim if expected fails problem { fails refusal and refusal.fault == problem.fault }
  claim if expected succeeds { succeeds and result == expected }

  var expansion = Expansion.new(tables, codes, work_limit)
  var cells = List<Cell>(), previous = Value.missing
  for index, reading in readings {
    spec rest = cells_from(tables, codes, readings[index..], expansion.progress(), previous)

    invariant expansion.is_for(tables, codes) and cells.size == index
    invariant if rest fails problem { expected fails problem }
    invariant if rest succeeds { expected == cells + rest }
    invariant every i, cell in cells {
      cell.holds(readings[i]) and tables.element(cell.code) is not none
    }

    slot = expansion.next(previous, readings.size - index)
      else fail Problem { fault: :too_many_readings, reading: index }
    cell = fill(slot, reading) catch fault {
      fail Problem { fault, code: slot.code, reading: index }
    }

    cells.push(cell)
    previous = cell.value()
  }

  if expansion.next(previous, 0) is some(slot) {
    fail Problem { fault: :too_few_readings, code: slot.code }
  }

  cells
}

fn fill(slot: Slot, reading: Reading) -> Cell fails Fault {
  claim if succeeds { result.holds(reading) }

  if reading.code != slot.code { fail :wrong_code }
  Cell { code: slot.code, field: slot.field, stored: slot.field.stored_for(reading.value) }
}

fn pack(cells: [Cell]) -> List<u8> {
  proved require every cell in cells { 0 <= cell.bits() < 1 << cell.field.width }

  claim are_packed(cells, result)

  var packer = Packer()
  for done, cell in cells {
    invariant packer.size() == start_of(cells, done)
    invariant every i in 0..done {
      packer.has(start_of(cells, i), cells[i].field.width, cells[i].bits())
    }

    packer.put(cell.bits(), cell.field.width)
  }

  packer.finish()
}

// The data is each cell's bits in turn, and then zeros up to a whole byte.
spec fn are_packed(cells: [Cell], data: [u8]) -> Bool {
  ends_at(data, start_of(cells, cells.size)) and every i, cell in cells {
    number_at(data, start_of(cells, i), cell.field.width) == cell.bits()
  }
}

spec fn start_of(cells: [Cell], index: Int) -> Int {
  require 0 <= index <= cells.size

  cells[..index].sum(cell => cell.field.width)
}

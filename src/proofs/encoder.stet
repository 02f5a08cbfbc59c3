// Why the reader's rules find the readings in what the writer makes. Both follow the same codes
// with the same counts, so they come to the same fields.

part of encoder

proof fn layout_reads_back(
  tables: Tables,
  codes: [Code],
  readings: [Reading],
  work_limit: Int,
  layout: Layout,
  pairs: [Code],
  data: [u8],
) {
  require cells_for(tables, codes, readings, work_limit) returns cells and layout.widens(cells)
  require layout.cells.size == readings.size,
    every i, cell in layout.cells { cell.reads_back_as(readings[i]) }
  require layout.widenings.are_for(tables), layout.widenings.are_written_as(pairs)
  require are_packed(layout.cells, data)
  require every cell in layout.cells { cell.width_needed() <= cell.field.width }

  claim are_same(readings, entries_of(tables, pairs + codes, data, work_limit))

  widenings_read_back(tables, layout.widenings, pairs, codes)
  progress = start(tables, codes, work_limit)

  // The reader starts where the writer did, since it passes over the pairs.
  prove start(tables, pairs + codes, work_limit) == progress

  cells = cells_for(tables, codes, readings, work_limit)
  rest_reads_back(
    tables,
    codes,
    pairs + codes,
    readings,
    cells,
    layout,
    data,
    progress,
    :missing,
    0,
  )
}

// The same, from any reading on.
proof fn rest_reads_back(
  tables: Tables,
  codes: [Code],
  all_codes: [Code],
  readings: [Reading],
  cells: [Cell],
  layout: Layout,
  data: [u8],
  progress: Progress,
  previous: Value,
  index: Int,
) {
  require 0 <= index <= readings.size, cells.size == readings.size
  require cells_from(tables, codes, readings[index..], progress, previous) returns rest
    and rest == cells[index..]
  require layout.widens(cells), are_packed(layout.cells, data)
  require every cell in layout.cells { cell.width_needed() <= cell.field.width }
  require every code: Code {
    declared_width(all_codes, code)
      == max(layout.widenings.least_width(code), declared_width(codes, code))
  }

  decreases readings.size - index

  spec at = start_of(layout.cells, index)

  claim entries_from(tables, all_codes, data, progress, previous, at)
    == cells[index..].map(cell => Entry { code: cell.code, value: cell.value() })

  each_cell_takes_a_bit(layout.cells, index)
  more_room_changes_nothing(tables, progress, previous, readings.size - index, 8 * data.size - at)
  if next_field(tables, progress, previous, readings.size - index) is some(found) {
    cell = cells[index]
    wide = layout.cells[index]
    prove cells[index..][0] == cell and cells[index..][1..] == cells[index + 1..]
    prove readings[index..][1..] == readings[index + 1..]
    prove cell.code == found.code and cell.field == found.widened(codes)
    prove wide.field == found.widened(all_codes)
    prove start_of(layout.cells, index + 1) == at + wide.field.width
    each_cell_takes_a_bit(layout.cells, index + 1)
    prove wide.field.value_of(wide.bits()) == cell.value()
    rest_reads_back(
      tables,
      codes,
      all_codes,
      readings,
      cells,
      layout,
      data,
      found.after,
      cell.value(),
      index + 1,
    )
  }
}

// So the reader has at least as much room for a count as the writer had.
proof fn each_cell_takes_a_bit(cells: [Cell], index: Int) {
  require 0 <= index <= cells.size
  claim start_of(cells, cells.size) - start_of(cells, index) >= cells.size - index
}

proof fn widened_cells_add_up(layout: Layout, cells: [Cell], count: Int) {
  require layout.widens(cells), 0 <= count <= cells.size
  claim start_of(layout.cells, count) == bits_for(cells[..count], layout.widenings)

  if count > 0 { widened_cells_add_up(layout, cells, count - 1) }
}

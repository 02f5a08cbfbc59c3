// The tables that say what each code stands for. They're CSV, with one entry on each line:
//
//   code,kind,name,unit,scale,reference,width
//
// Blank lines, and those that begin with #, are skipped.

must not panic

import csv
import ./code { Code, family, parse_code }
import ./field { Field, Kind, Scale, Width }
import ./problem { Fault, Problem }

pub data Element { name: Text, unit: Text, field: Field }

// Tables that have been checked. Nothing changes them, so several threads can share them.
pub type Tables { elements: Map<Code, Element> }

// Reads tables from the contents of a file. They keep no reference to it.
export fn Tables.parse(contents: [u8]) -> Tables fails Problem {
  var tables = Tables { elements: Map() }
  lines = (contents.strip_prefix("\u{feff}") else contents).split('\n').list()
  for index, untrimmed in lines {
    line = untrimmed.trim()
    if line.is_empty() or line.starts_with("#") { continue }
    tables.add_entry(line) catch problem { fail Problem { ..problem, line: index + 1 } }
  }

  tables
}

pub fn Tables.element(self, code: Code) -> read Element? { @elements.get(code) }

fn Tables.add_entry(edit self, line: [u8]) fails Problem {
  cells = split_cells(line) catch fault { fail Problem { fault } }
  [first, ..] = cells else fail Problem { fault: :bad_row }
  code = parse_code(first) else fail Problem { fault: :bad_code }
  @define(code, cells[1..]) catch fault { fail Problem { fault, code } }
}

fn split_cells(line: [u8]) -> List<Text> fails Fault {
  rows = csv.rows(line.utf8() else fail :not_utf8, ',') catch _ { fail :bad_row }
  [cells] = rows else fail :bad_row
  cells.map(cell => Text(cell.trim()))
}

fn Tables.define(edit self, code: Code, cells: [Text]) fails Fault {
  if @elements.has(code) { fail :defined_twice }
  if family(code) != 0 { fail :bad_code }
  @elements[code] = parse_element(cells)
}

fn parse_element(cells: [Text]) -> Element fails Fault {
  [kind_name, name, unit, scale, reference, width] = cells else fail :bad_row
  kind = Kind.from_name(kind_name) else fail :bad_row
  field = parse_field(kind, scale, reference, width) else fail :bad_element
  Element { name, unit, field }
}

fn parse_field(kind: Kind, scale: Str, reference: Str, width: Str) -> Field? {
  field = Field {
    kind,
    scale: try Scale.of(try i8.of(try scale.to_int())),
    reference: try i32.of(try reference.to_int()),
    width: try Width.of(try width.to_int()),
  }

  is_allowed = match kind {
    :measure => true
    :rainfall => field.reference == 0
    :identifier => field.scale == 0
    :count => field.scale == 0 and field.reference == 0
  }

  if is_allowed { field } else { none }
}

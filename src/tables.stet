// The tables that say what each code stands for. They're CSV, with one entry on each line:
//
//   code,kind,name,unit,scale,reference,width
//   code,sequence,name,the codes that it stands for, with spaces between them
//
// Blank lines, and those that begin with #, are skipped.

must only panic explicitly

import csv
import graph
import ./code { Code, meaning, parse_code }
import ./field { Field, Kind, Scale, Width }
import ./problem { Fault, Problem }

pub data Element { name: Text, unit: Text, field: Field }

type Sequence { codes: List<Code>, line: Size }

// Tables that have been checked. Nothing changes them, so several threads can share them.
pub type Tables { elements: Map<Code, Element>, sequences: Map<Code, Sequence> }

// Reads tables from the contents of a file. They keep no reference to it.
export fn Tables.parse(contents: [u8]) -> Tables fails Problem {
  var tables = Tables { elements: Map(), sequences: Map() }
  lines = (contents.strip_prefix("\u{feff}") else contents).split('\n').list()
  for index, untrimmed in lines {
    line = untrimmed.trim()
    if line.is_empty() or line.starts_with("#") { continue }
    tables.add_entry(line, index + 1) catch problem { fail Problem { ..problem, line: index + 1 } }
  }

  tables.check_sequences()
  tables
}

pub fn Tables.element(self, code: Code) -> read Element? { @elements.get(code) }

pub fn Tables.sequence(self, code: Code) -> [Code]? { (try @sequences.get(code)).codes }

// Refuses a list that has a code which these tables can't expand.
pub fn Tables.check(self, codes: [Code]) fails Problem {
  for code in codes {
    if not @defines(code) { fail Problem { fault: :unknown_code, code } }
  }
}

fn Tables.defines(self, code: Code) -> Bool { @elements.has(code) or @sequences.has(code) }

// Every sequence is checked now, even one that no message will use.
fn Tables.check_sequences(self) fails Problem {
  for code in @innermost_first() {
    sequence = @sequences.get(code) else panic("only sequences were sorted")
    @check(sequence.codes) catch problem { fail Problem { ..problem, line: sequence.line } }
  }
}

// Returns the sequences' codes, each after all of those that it contains.
fn Tables.innermost_first(self) -> List<Code> fails Problem {
  var edges = List<(Code, Code)>()
  for outer, sequence in @sequences {
    for inner in sequence.codes {
      if @sequences.has(inner) { edges.push((outer, inner)) }
    }
  }

  match graph.dependency_order(@sequences.keys(), edges) {
    :sorted(codes) => codes
    :cycle(codes) => fail Problem { fault: :circular, code: codes.min() }
  }
}

fn Tables.add_entry(edit self, line: [u8], line_number: Size) fails Problem {
  cells = split_cells(line) catch fault { fail Problem { fault } }
  [first, ..] = cells else fail Problem { fault: :bad_row }
  code = parse_code(first) else fail Problem { fault: :bad_code }
  @define(code, cells[1..], line_number) catch fault { fail Problem { fault, code } }
}

fn split_cells(line: [u8]) -> List<Text> fails Fault {
  rows = csv.rows(line.utf8() else fail :not_utf8, ',') catch _ { fail :bad_row }
  [cells] = rows else fail :bad_row
  cells.map(cell => Text(cell.trim()))
}

fn Tables.define(edit self, code: Code, cells: [Text], line: Size) fails Fault {
  if @defines(code) { fail :defined_twice }
  match meaning(code) {
    some(:element) => @elements[code] = parse_element(cells)
    some(:sequence) => @sequences[code] = Sequence { codes: parse_sequence(cells), line }
    else => fail :bad_code
  }
}

// The name is only for people who read the tables.
fn parse_sequence(cells: [Text]) -> List<Code> fails Fault {
  ["sequence", _name, members] = cells else fail :bad_row
  members.words().map(word => parse_code(word) else fail Fault.bad_code)
}

fn parse_element(cells: [Text]) -> Element fails Fault {
  [kind_name, name, unit, scale, reference, width] = cells else fail :bad_row
  kind = Kind.from_name(kind_name) else fail :bad_row
  field = parse_field(kind, scale, reference, width) else fail :bad_element
  Element { name, unit, field }
}

fn parse_field(kind: Kind, scale: Str, reference: Str, width: Str) -> Field? {
  field = Field {
    kind,
    scale: try Scale.of(try i8.of(try scale.to_int())),
    reference: try i32.of(try reference.to_int()),
    width: try Width.of(try width.to_int()),
  }

  is_allowed = match kind {
    :measure => true
    :rainfall => field.reference == 0
    :identifier => field.scale == 0
    :count => field.scale == 0 and field.reference == 0
  }

  if is_allowed { field } else { none }
}

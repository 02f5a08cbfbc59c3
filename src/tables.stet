// The tables that say what each code stands for. They're CSV, with one entry on each line:
//
//   code,kind,name,unit,scale,reference,width
//   code,sequence,name,the codes that it stands for, with spaces between them
//
// rows.stet splits that text into rows and cells, and code_lists.stet checks the lists of codes.

must only panic explicitly

part code_lists

import ./code { Code, Repeat, meaning, parse_code }
import ./field { Field, Kind, Scale, Width }
import ./nesting { Sequence, innermost_first, is_circular }
import ./problem { Fault, Problem }
import ./rows { is_between_lines }

pub data Element { name: Text, unit: Text, field: Field }

// Tables that have been checked. Nothing changes them, so several threads can share them.
pub type Tables {
  elements: Map<Code, Element>,
  sequences: Map<Code, Sequence>,
  sequences_with_fields: Set<Code> = Set(),
}

// Reads tables from the contents of a file. They keep no reference to it. Every line needs its
// ending, even the last.
export fn Tables.parse(contents: [u8]) -> Tables fails Problem {
  // No sequence contains itself, however indirectly.
  claim if succeeds { not is_circular(result.sequences) }

  // Tables that are cut inside a line are never accepted.
  claim if succeeds { is_between_lines(contents) }

  // C would take a zero byte for the end of a name or a unit.
  claim if succeeds { not contents.has(0) }
  claim never panics
  claim terminates

  var tables = Tables { elements: Map(), sequences: Map() }
  var rest = rows.without_first_mark(contents), line = 0
  while not rest.is_empty() {
    spec done = contents[..contents.size - rest.size]

    invariant rest.size <= contents.size and rest == contents[contents.size - rest.size..]
    invariant is_between_lines(done) and not done.has(0)

    line += 1
    (found, after) = rows.next_row(rest) catch fault { fail Problem { fault, line } }
    if found is some(row) { tables.add_row(row, line) }
    rest = after
  }

  tables.check_sequences_and_note_fields()
  tables
}

pub fn Tables.element(self, code: Code) -> read Element? { @elements.get(code) }

pub fn Tables.sequence(self, code: Code) -> [Code]? { (try @sequences.get(code)).codes }

fn Tables.defines(self, code: Code) -> Bool { @elements.has(code) or @sequences.has(code) }

fn Tables.add_row(edit self, row: [u8], line: Size) fails Problem {
  cells = rows.cells_of(row) catch fault { fail Problem { fault, line } }
  [first, ..] = cells else fail Problem { fault: :bad_row, line }
  code = parse_code(first) else fail Problem { fault: :bad_code, line }
  @define(code, cells[1..], line) catch fault { fail Problem { fault, code, line } }
}

fn Tables.define(edit self, code: Code, cells: [Text], line: Size) fails Fault {
  if @defines(code) { fail :defined_twice }
  match meaning(code) {
    some(:element) => @elements[code] = parse_element(cells)
    some(:sequence) => @sequences[code] = Sequence { codes: parse_sequence(cells), line }
    else => fail :bad_code
  }
}

// The name is only for people who read the tables.
fn parse_sequence(cells: [Text]) -> List<Code> fails Fault {
  ["sequence", _name, members] = cells else fail :bad_row
  members.words().map(word => parse_code(word) else fail Fault.bad_code)
}

fn parse_element(cells: [Text]) -> Element fails Fault {
  [kind_name, name, unit, scale, reference, width] = cells else fail :bad_row
  kind = Kind.from_name(kind_name) else fail :bad_row
  field = parse_field(kind, scale, reference, width) else fail :bad_element
  Element { name, unit, field }
}

fn parse_field(kind: Kind, scale: Str, reference: Str, width: Str) -> Field? {
  field = Field {
    kind,
    scale: try Scale.of(try i8.of(try scale.to_int())),
    reference: try i32.of(try reference.to_int()),
    width: try Width.of(try width.to_int()),
  }

  is_allowed = match kind {
    :measure => true
    :rainfall => field.reference == 0
    :identifier => field.scale == 0
    :count => field.scale == 0 and field.reference == 0
  }

  if is_allowed { field } else { none }
}

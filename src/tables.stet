// The tables that say what each code stands for. They're CSV, with one entry on each line:
//
//   code,kind,name,unit,scale,reference,width
//   code,sequence,name,the codes that it stands for, with spaces between them
//
// Blank lines, and those that begin with #, are skipped.

must only panic explicitly

import csv
import ./code { Code, Repeat, meaning, parse_code }
import ./field { Field, Kind, Scale, Width }
import ./nesting { Sequence, innermost_first, is_circular }
import ./problem { Fault, Problem }

const byte_order_mark = "\u{feff}"

// Every line needs its LF, CR LF or CR, since without one it may have been cut short.
const line_endings = ascii_set("\r\n")

// An element's row has this many, and a sequence's has fewer.
const max_cells = 7

pub data Element { name: Text, unit: Text, field: Field }

// The codes that follow a repeat: its count's if that's in the data, those it repeats, and the
// rest.
pub data Group { count_code: Code?, codes: [Code], rest: [Code] }

// Tables that have been checked. Nothing changes them, so several threads can share them.
pub type Tables {
  elements: Map<Code, Element>,
  sequences: Map<Code, Sequence>,
  sequences_with_fields: Set<Code> = Set(),
}

// Whether no line has begun, or the last has its ending.
spec fn is_between_lines(text: [u8]) -> Bool {
  text.is_empty() or text == "\u{feff}".bytes or text[text.size - 1] is '\n' | '\r'
}

// Reads tables from the contents of a file. They keep no reference to it. Every line needs its
// ending, even the last.
export fn Tables.parse(contents: [u8]) -> Tables fails Problem {
  // No sequence contains itself, however indirectly.
  claim if succeeds { not is_circular(result.sequences) }

  // Tables that are cut inside a line are never accepted.
  claim if succeeds { is_between_lines(contents) }

  // C would take a zero byte for the end of a name or a unit.
  claim if succeeds { not contents.has(0) }
  claim never panics
  claim terminates

  var tables = Tables { elements: Map(), sequences: Map() }
  var rest = contents.strip_prefix(byte_order_mark) else contents, number = 0
  while not rest.is_empty() {
    spec done = contents[..contents.size - rest.size]

    invariant rest.size <= contents.size and rest == contents[contents.size - rest.size..]
    invariant is_between_lines(done) and not done.has(0)

    number += 1
    end = rest.find_in(line_endings) else fail Problem { fault: :no_line_ending, line: number }
    tables.add_line(rest[..end], number) catch problem { fail Problem { ..problem, line: number } }
    rest = rest[end..].strip_prefix("\r\n") else rest[end + 1..]
  }

  tables.check_sequences()
  tables
}

pub fn Tables.element(self, code: Code) -> read Element? { @elements.get(code) }

pub fn Tables.sequence(self, code: Code) -> [Code]? { (try @sequences.get(code)).codes }

// Finds a repeat's group at the start of the codes that follow it.
pub fn Tables.group(self, repeat: Repeat, following: [Code]) -> Group fails Fault {
  from following

  start = if repeat.times == 0 { 1 } else { 0 }
  codes = following.slice(start, start + repeat.span) else fail :group_cut_short
  rest = following[start + repeat.span..]
  if start == 0 { return Group { count_code: none, codes, rest } }

  if @element(following[0])?.field.kind != :count { fail :count_code_expected }
  Group { count_code: following[0], codes, rest }
}

// Refuses a list that these tables can't expand, even if the fault is in a group that would be
// repeated no times.
pub fn Tables.check(self, codes: [Code]) fails Problem {
  for code in codes {
    match meaning(code) {
      some(:repeat(_) | :change(_)) => {}
      some(:widen(_)) => fail Problem { fault: :bad_widening, code }
      none | some(:element | :sequence) => if not @defines(code) {
        fail Problem { fault: :unknown_code, code }
      }
    }
  }

  @check_groups(codes)
}

fn Tables.check_groups(self, codes: [Code]) fails Problem {
  // For each group that's open, how many codes come after it.
  var open = List<Size>()

  // The last field that was found. Nested groups share it, and don't each search the same codes.
  var field_at = 0
  for at, code in codes {
    while open.last() == codes.size - at { _ = open.pop() }
    some(:repeat(repeat)) = meaning(code) else continue
    group = @group(repeat, codes[at + 1..]) catch fault { fail Problem { fault, code } }
    if group.rest.size < (open.last() else 0) { fail Problem { fault: :group_cut_short, code } }

    // Each repetition then takes data, so a count can be judged by the data that's left.
    end = codes.size - group.rest.size
    start = end - group.codes.size
    if not (start <= field_at < end) {
      found = @find_field(group.codes) else fail Problem { fault: :group_without_fields, code }
      field_at = start + found
    }

    open.push(group.rest.size)
  }
}

fn Tables.find_field(self, codes: [Code]) -> Int? {
  codes.find_where(code => @elements.has(code) or @sequences_with_fields.has(code))
}

fn Tables.defines(self, code: Code) -> Bool { @elements.has(code) or @sequences.has(code) }

// Every sequence is checked now, even one that no message will use.
fn Tables.check_sequences(edit self) fails Problem {
  claim identical(@sequences, old @sequences)
  claim (fails Problem { fault: :circular, .. }) == is_circular(@sequences)

  order = innermost_first(@sequences) catch circle {
    fail Problem { fault: :circular, code: circle.codes.min() }
  }

  for code in order {
    sequence = @sequences[code]
    @check(sequence.codes) catch problem { fail Problem { ..problem, line: sequence.line } }
    if @find_field(sequence.codes) is not none { @sequences_with_fields.add(code) }
  }
}

fn Tables.add_line(edit self, line: [u8], line_number: Size) fails Problem {
  if line.has(0) { fail Problem { fault: :zero_byte } }
  row = line.trim()
  if row.is_empty() or row.starts_with("#") { return }

  // csv would skip this mark, taking the row for the start of a file.
  if row.starts_with(byte_order_mark) { fail Problem { fault: :stray_mark } }

  cells = split_cells(row) catch fault { fail Problem { fault } }
  [first, ..] = cells else fail Problem { fault: :bad_row }
  code = parse_code(first) else fail Problem { fault: :bad_code }
  @define(code, cells[1..], line_number) catch fault { fail Problem { fault, code } }
}

// Each cell takes memory, so this stops at the first that's one too many. csv's own limit wouldn't
// give the row's code, for the complaint.
fn split_cells(row: [u8]) -> List<Text> fails Fault {
  text = row.utf8() else fail :not_utf8
  rows = csv.rows(first_cells(text, max_cells + 1), ',') catch _ { fail :bad_row }
  [cells] = rows else fail :bad_row
  cells.map(cell => Text(cell.trim()))
}

fn first_cells(row: Str, count: Int) -> Str {
  var is_quoted = false, cells = 0
  for at, byte in row.bytes {
    if byte == '"' { is_quoted = not is_quoted }
    if byte != ',' or is_quoted { continue }
    cells += 1
    if cells == count { return row[..at] }
  }

  row
}

fn Tables.define(edit self, code: Code, cells: [Text], line: Size) fails Fault {
  if @defines(code) { fail :defined_twice }
  match meaning(code) {
    some(:element) => @elements[code] = parse_element(cells)
    some(:sequence) => @sequences[code] = Sequence { codes: parse_sequence(cells), line }
    else => fail :bad_code
  }
}

// The name is only for people who read the tables.
fn parse_sequence(cells: [Text]) -> List<Code> fails Fault {
  ["sequence", _name, members] = cells else fail :bad_row
  members.words().map(word => parse_code(word) else fail Fault.bad_code)
}

fn parse_element(cells: [Text]) -> Element fails Fault {
  [kind_name, name, unit, scale, reference, width] = cells else fail :bad_row
  kind = Kind.from_name(kind_name) else fail :bad_row
  field = parse_field(kind, scale, reference, width) else fail :bad_element
  Element { name, unit, field }
}

fn parse_field(kind: Kind, scale: Str, reference: Str, width: Str) -> Field? {
  field = Field {
    kind,
    scale: try Scale.of(try i8.of(try scale.to_int())),
    reference: try i32.of(try reference.to_int()),
    width: try Width.of(try width.to_int()),
  }

  is_allowed = match kind {
    :measure => true
    :rainfall => field.reference == 0
    :identifier => field.scale == 0
    :count => field.scale == 0 and field.reference == 0
  }

  if is_allowed { field } else { none }
}

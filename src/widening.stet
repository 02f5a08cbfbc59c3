// Makes room for extreme readings.
//
// A message's codes can begin with pairs of 210YYY and an element's code. That element's fields are
// then at least YYY bits wide throughout the message. 201YYY won't do for this, since the field may
// be deep in a sequence, where the writer can't put an instruction.

must only panic explicitly

part proofs/widening

import ./code { Code, meaning, widening_code }
import ./field { Field, Width }
import ./problem { Problem }
import ./tables { Tables }

spec fn starts_with_pair(codes: [Code]) -> Bool {
  codes.size >= 2 and 210_000 <= codes[0] <= 210_255
}

// The width that the pairs at the start of the codes ask for, or 1 if none is for that element.
pub spec fn declared_width(codes: [Code], element: Code) -> Int {
  claim result >= 1

  if not starts_with_pair(codes) { return 1 }
  max(if codes[1] == element { codes[0] % 1000 } else { 1 }, declared_width(codes[2..], element))
}

// The codes after those pairs, each of which needs a possible width and a known element.
pub spec fn after_widenings(tables: Tables, codes: [Code]) -> [Code] fails Problem {
  claim if succeeds { result.size <= codes.size }

  if not starts_with_pair(codes) { return codes }
  if not 1 <= codes[0] % 1000 <= 56 { fail Problem { fault: :bad_widening, code: codes[0] } }
  if tables.element(codes[1]) is none { fail Problem { fault: :unknown_code, code: codes[1] } }
  after_widenings(tables, codes[2..])
}

pub type Widenings { least_widths: Map<Code, Width> }

pub fn Widenings.new() -> Widenings { Widenings { least_widths: Map() } }

// Returns the widenings that the codes begin with, and the codes after them.
pub fn Widenings.read(tables: Tables, codes: [Code]) -> (Widenings, [Code]) fails Problem {
  from codes

  spec expected = after_widenings(tables, codes)

  claim if expected fails problem { fails problem }
  claim if expected succeeds { succeeds and result.1 == expected }
  claim if succeeds {
    every code: Code { result.0.least_width(code) == declared_width(codes, code) }
  }

  var widenings = Widenings(), rest = codes
  while rest.size >= 2 and meaning(rest[0]) is some(:widen(bits)) {
    invariant if expected fails problem { after_widenings(tables, rest) fails problem }
    invariant if expected succeeds { after_widenings(tables, rest) == expected }
    invariant every code: Code {
      max(widenings.least_width(code), declared_width(rest, code)) == declared_width(codes, code)
    }

    width = Width.of(bits) else fail Problem { fault: :bad_widening, code: rest[0] }
    if tables.element(rest[1]) is none { fail Problem { fault: :unknown_code, code: rest[1] } }
    widenings.raise(rest[1], width)
    rest = rest[2..]
  }

  (widenings, rest)
}

pub fn Widenings.codes(self) -> List<Code> {
  claim @are_written_as(result)

  var codes = List<Code>()
  for code, width in @least_widths { codes.extend([widening_code(width), code]) }
  codes
}

// Whether the codes are a pair for each widening, and nothing else.
pub spec fn Widenings.are_written_as(self, codes: [Code]) -> Bool {
  codes.size == 2 * @least_widths.size and every i in 0..@least_widths.size {
    codes[2 * i] == 210_000 + @least_widths.value_at(i)
      and codes[2 * i + 1] == @least_widths.key_at(i)
  }
}

pub spec fn Widenings.has(self, code: Code) -> Bool { @least_widths.has(code) }

pub spec fn Widenings.are_for(self, tables: Tables) -> Bool {
  every code: Code {
    if @has(code) { tables.element(code) is not none }
  }
}

// Putting widenings before any codes adds their widths to those that the codes declare, and changes
// nothing else.
pub proof fn widenings_read_back(
  tables: Tables,
  widenings: Widenings,
  pairs: [Code],
  codes: [Code],
) {
  require widenings.are_written_as(pairs), after_widenings(tables, codes) succeeds
  require widenings.are_for(tables)

  claim after_widenings(tables, pairs + codes) == after_widenings(tables, codes)
  claim every code: Code {
    declared_width(pairs + codes, code)
      == max(widenings.least_width(code), declared_width(codes, code))
  }

  last_pairs_read_back(tables, widenings, pairs, codes, 0)
}

pub fn Widenings.least_width(self, code: Code) -> Width { @least_widths.get(code) else 1 }

pub fn Widenings.raise(edit self, code: Code, width: Width) {
  claim @least_width(code) == max((old self).least_width(code), width)
  claim every other: Code { @has(other) == (other == code or (old self).has(other)) }
  claim every other: Code {
    other == code or @least_width(other) == (old self).least_width(other)
  }

  @least_widths[code] = max(@least_width(code), width)
}

pub fn Widenings.apply(self, code: Code, field: Field) -> Field {
  Field { ..field, width: max(field.width, @least_width(code)) }
}

// Makes room for extreme readings.
//
// A message's codes can begin with pairs of 210YYY and an element's code. That element's fields are
// then at least YYY bits wide throughout the message. 201YYY won't do for this, since the field may
// be deep in a sequence, where the writer can't put an instruction.

must only panic explicitly

import ./code { Code, meaning, widening_code }
import ./field { Field, Width }
import ./problem { Problem }
import ./tables { Tables }

pub type Widenings { least_widths: Map<Code, Width> }

pub fn Widenings.new() -> Widenings { Widenings { least_widths: Map() } }

// Returns the widenings that the codes begin with, and the codes after them.
pub fn Widenings.read(tables: Tables, codes: [Code]) -> (Widenings, [Code]) fails Problem {
  from codes

  var widenings = Widenings(), rest = codes
  while rest.size >= 2 and meaning(rest[0]) is some(:widen(bits)) {
    width = Width.of(bits) else fail Problem { fault: :bad_widening, code: rest[0] }
    if tables.element(rest[1]) is none { fail Problem { fault: :unknown_code, code: rest[1] } }
    widenings.raise(rest[1], width)
    rest = rest[2..]
  }

  (widenings, rest)
}

pub fn Widenings.codes(self) -> List<Code> {
  var codes = List<Code>()
  for code, width in @least_widths { codes.extend([widening_code(width), code]) }
  codes
}

pub fn Widenings.least_width(self, code: Code) -> Width { @least_widths.get(code) else 1 }

pub fn Widenings.raise(edit self, code: Code, width: Width) {
  claim @least_width(code) == max((old self).least_width(code), width)
  claim every other: Code {
    other == code or @least_width(other) == (old self).least_width(other)
  }

  @least_widths[code] = max(@least_width(code), width)
}

pub fn Widenings.apply(self, code: Code, field: Field) -> Field {
  Field { ..field, width: max(field.width, @least_width(code)) }
}

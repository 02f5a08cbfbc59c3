// Field codes. People write one as the six digits FXXYYY, and a message holds it in 16 bits: two
// for F, six for XX and eight for YYY.

must not panic

import ./field { Width }
import ./precision { Change }

// The six digits as a decimal number, so that 013011 is 13011.
pub type Code = u32

// A repeat covers the next `span` codes. If `times` is 0, the count is in the data, and the code of
// its field comes before those.
pub data Repeat { span: Size, times: u8 }

pub type Meaning = element | repeat(Repeat) | change(Change) | widen(u8) | sequence

// Returns none for a code that this format doesn't have.
pub fn meaning(code: Code) -> Meaning? {
  // The format's rules call this too, so it's held to README.md's table of codes.
  claim match result {
    some(:element) => code < 100_000
    some(:repeat(repeat)) =>
      repeat.span < 100 and code == 100_000 + 1000 * repeat.span + repeat.times
    some(:change(:width(y))) => code == 201_000 + y
    some(:change(:scale(y))) => code == 202_000 + y
    some(:change(:decimals(y))) => code == 207_000 + y
    some(:widen(y)) => code == 210_000 + y
    some(:sequence) => 300_000 <= code < 400_000
    none => code >= 400_000
      or (100_000 <= code < 300_000 and code % 1000 > 255)
      or (200_000 <= code < 300_000 and code / 1000 is not 201 | 202 | 207 | 210)
  }

  match family(code) {
    0 => :element
    1 => :repeat(Repeat { span: x_part(code), times: try y_part(code) })
    2 => instruction(x_part(code), try y_part(code))
    3 => :sequence
    else => none
  }
}

table instruction(x: Int, y: u8) -> Meaning? {
  1  | _ => :change(:width(y))
  2  | _ => :change(:scale(y))
  7  | _ => :change(:decimals(y))
  10 | _ => :widen(y)
  _  | _ => none
}

pub fn widening_code(width: Width) -> Code {
  claim meaning(result) is some(:widen(bits)) and bits == width

  210_000 + u32(width)
}

fn family(code: Code) -> Int { code / 100_000 }
fn x_part(code: Code) -> Int { code / 1000 % 100 }
fn y_part(code: Code) -> u8? { u8.of(code % 1000) }

// Returns the code's 16 bits, or none if one of its parts is too large.
pub fn to_bits(code: Code) -> u16? {
  claim if result is some(bits) { from_bits(bits) == code }
  claim (result is not none) == (code < 400_000 and code / 1000 % 100 <= 63 and code % 1000 <= 255)

  if family(code) > 3 or x_part(code) > 63 { return none }
  u16(family(code) * 16_384 + x_part(code) * 256 + try y_part(code))
}

pub fn from_bits(bits: u16) -> Code {
  u32(bits / 16_384) * 100_000 + u32(bits / 256 % 64) * 1000 + u32(bits % 256)
}

// Reads a code that's written with all six of its digits.
export fn parse_code(text: [u8]) -> Code? {
  if text.size != 6 { return none }
  code = try u32.of(try text.to_u64())
  if to_bits(code) is none { none } else { code }
}

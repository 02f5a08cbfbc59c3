// Compares the library with a plain reader, on random tables and messages.

import random
import ./src/value { Amount, Value }

// ## The plain reader
// It's recursive, reads one bit at a time, and calls nothing of the library's.

data PlainElement { kind: Text, scale: Int, reference: Int, width: Int }
data PlainTables { elements: Map<Int, PlainElement>, sequences: Map<Int, List<Int>> }
data Seen { code: Int, value: Value, depth: Int, repetition: Int }
type Refused {}

type PlainReader {
  bits: List<Int>,
  position: Int = 0,
  steps: Int = 0,
  // The operand of each kind of change that's in force, by the XX of its code.
  changes: Map<Int, Int> = Map(),
  least_widths: Map<Int, Int> = Map(),
  seen: List<Seen> = [],
}

fn PlainReader.read_all(edit self, tables: PlainTables, codes: [Int]) {
  if codes.size >= 2 and codes[0] / 1000 == 210 {
    @least_widths[codes[1]] = max(codes[0] % 1000, @least_widths.get(codes[1]) else 0)
    @read_all(tables, codes[2..])
  } else {
    @follow(tables, codes, 0, 0)
  }
}

fn PlainReader.follow(edit self, tables: PlainTables, codes: [Int], depth: Int, repetition: Int) {
  var at = 0
  while at < codes.size {
    code = codes[at]
    (x, y) = (code / 1000 % 100, code % 1000)
    at += 1
    @steps += 1
    match code / 100_000 {
      0 => _ = @read_field(tables, code, depth, repetition)
      1 => {
        var times = y
        if y == 0 {
          :amount(count) = @read_field(tables, codes[at], depth, repetition) else fail Refused {}
          times = count.units
          at += 1
          @steps += 1
        }

        for time in 0..times { @follow(tables, codes[at..at + x], depth + 1, time) }
        at += x
      }
      2 => if y == 0 { _ = @changes.swap_remove(x) } else { @changes[x] = y }
      else => @follow(tables, tables.sequences.get(code) else fail Refused {}, depth, repetition)
    }
  }
}

fn PlainReader.read_field(
  edit self,
  tables: PlainTables,
  code: Int,
  depth: Int,
  repetition: Int,
) -> Value {
  element = tables.elements.get(code) else fail Refused {}
  var scale = element.scale, reference = element.reference, width = element.width
  if element.kind == "rainfall" or element.kind == "measure" {
    decimals = @changes.get(7) else 0
    width += (@changes.get(1) else 128) - 128 + [0, 4, 7, 10][decimals]
    scale += (@changes.get(2) else 128) - 128 + decimals
    reference *= 10.pow(decimals)
    if not 1 <= width <= 56 { fail Refused {} }
  }

  width = max(width, @least_widths.get(code) else 0)
  bits = @bits.slice(@position, @position + width) else fail Refused {}
  var number = 0
  for bit in bits { number = 2 * number + bit }

  value: Value = if not bits.has(0) {
    :missing
  } else if element.kind != "rainfall" {
    :amount(Amount { units: number + reference, scale: i8(scale) })
  } else if number == 0 {
    :trace
  } else {
    :amount(Amount { units: number - 1, scale: i8(scale) })
  }

  @position += width
  @seen.push(Seen { code, value, depth, repetition })
  value
}

fn plain_message(codes: [Int], bits: [Int]) -> List<u8> {
  var body = List<u8>()
  for code in codes {
    body.extend([u8(code / 100_000 * 64 + code / 1000 % 100), u8(code % 1000)])
  }

  for eight in bits.chunks(8) {
    var byte = 0
    for at, bit in eight { byte += bit << (7 - at) }
    body.push(u8(byte))
  }

  covered = concat(["RAIN", u32(18 + body.size).be_bytes(), u16(codes.size).be_bytes(), body])
  concat([covered, plain_checksum(covered).be_bytes(), "7777"])
}

fn plain_checksum(bytes: [u8]) -> u32 {
  var register: u32 = 0xffff_ffff
  for byte in bytes {
    register ^= byte
    for _ in 0..8 {
      register = (register >> 1) ^ (if register % 2 == 1 { 0xedb8_8320 } else { 0 })
    }
  }

  ~register
}

expect plain_checksum("123456789") == 0xcbf4_3926

// ## Random tables and messages
// Element 0 is the count, and a sequence contains only those with lower numbers.

const element_count = 6
const sequence_count = 4

fn random_tables(edit rng: random.Rng) -> PlainTables {
  var tables = PlainTables { elements: Map(), sequences: Map() }
  for code, kind in ["count", "identifier", "rainfall", "rainfall", "measure", "measure"] {
    tables.elements[code] = PlainElement {
      kind,
      scale: if code >= 2 { rng.below(5) - 2 } else { 0 },
      reference: if kind == "measure" { rng.below(2000) - 1000 } else { 0 },
      width: if code == 0 {
        3
      } else if rng.below(8) == 0 {
        1 + rng.below(56)
      } else {
        3 + rng.below(8)
      },
    }
  }

  for n in 0..sequence_count { tables.sequences[300_000 + n] = random_codes(edit rng, n, 1) }
  tables
}

// The list always has a field, so that it can be repeated.
fn random_codes(edit rng: random.Rng, sequences: Int, nesting: Int) -> List<Int> {
  var codes = List<Int>()
  items = 1 + rng.below(3)
  field_at = rng.below(items)
  for item in 0..items {
    match if item == field_at { 0 } else { rng.below(8) } {
      1 => codes.push(201_000 + [0, 126, 130, 133][rng.below(4)])
      2 => codes.push(202_000 + [0, 127, 129][rng.below(3)])
      3 => codes.push(207_000 + rng.below(4))
      4 | 5 if sequences > 0 => codes.push(300_000 + rng.below(sequences))
      6 | 7 if nesting > 0 => {
        group = random_codes(edit rng, sequences, nesting - 1)
        times = if rng.below(2) == 0 { 0 } else { 1 + rng.below(3) }
        codes.push(100_000 + 1000 * group.size + times)
        if times == 0 { codes.push(0) }
        codes.append(group)
      }
      else => codes.push(rng.below(element_count))
    }
  }

  codes
}

fn random_widenings(edit rng: random.Rng) -> List<Int> {
  var codes = List<Int>()
  for code in 0..element_count {
    if rng.below(3) == 0 {
      codes.extend([210_001 + rng.below(if code == 0 { 4 } else { 56 }), code])
    }
  }

  codes
}

// Long runs make missing values, traces and the numbers next to them common.
fn random_bits(edit rng: random.Rng) -> List<Int> {
  var bits = List<Int>(), bit = 0
  while bits.size < 3000 {
    bits.grow_by(1 + rng.below(if rng.below(6) == 0 { 12 } else { 2 }), bit)
    bit = 1 - bit
  }

  bits
}

fn PlainTables.load(self) -> Tables {
  var text = ""
  for code, each in @elements {
    text.add("{code.zero_pad(6)},{each.kind},,,{each.scale},{each.reference},{each.width}\n")
  }

  for code, codes in @sequences {
    text.add("{code},sequence,,{codes.map(each => each.zero_pad(6)).join(" ")}\n")
  }

  Tables.parse(text)
}

fn seen_in(tables: Tables, message: [u8], work_limit: Int) -> List<Seen> {
  decode(tables, message, work_limit).observations.map(each => Seen {
    code: each.code,
    value: each.value,
    depth: each.depth,
    repetition: each.repetition,
  })
}

// ## The comparison

fn compare_on_random_message(edit rng: random.Rng) -> Bool {
  plain_tables = random_tables(edit rng)
  tables = plain_tables.load()
  template = random_codes(edit rng, sequence_count, 2) + random_codes(edit rng, sequence_count, 2)
  codes = random_widenings(edit rng) + template

  var plain = PlainReader { bits: random_bits(edit rng).first_items(3000) }
  plain.read_all(plain_tables, codes) catch _ {
    expect seen_in(tables, plain_message(codes, plain.bits), 1_000_000) fails Problem {
      fault: :bad_count | :bad_change | :repeat_beyond_data | :data_ends_early,
      ..,
    }

    return false
  }

  // The reader agrees, and needs just as many steps.
  message = plain_message(codes, plain.bits[..plain.position])
  expect seen_in(tables, message, plain.steps) == plain.seen
  expect seen_in(tables, message, plain.steps - 1) fails Problem {
    fault: :work_limit_reached | :repeat_beyond_work_limit,
    ..,
  }

  // Given the same codes, the writer makes the same bytes.
  readings = plain.seen.map(each => Reading { code: u32(each.code), value: each.value })
  expect encode(tables, codes.map(code => u32(code)), readings, plain.steps) == message

  // Without the widenings, it has to find its own.
  widened = encode(tables, template.map(code => u32(code)), readings, plain.steps)
  expect seen_in(tables, widened, plain.steps) == plain.seen
  true
}

test "the reader and the writer agree with a plain reader" (seed: u32) {
  var rng = random.new(seed)
  _ = compare_on_random_message(edit rng)
}

test "they agree on 500 more messages, most of which are valid" {
  var rng = random.new(1), valid = 0
  for _ in 0..500 { valid += Int(compare_on_random_message(edit rng)) }
  expect valid > 300
}

import codec
import ../rain { decode, encode }
import ./encoder { Reading }
import ./samples { amount }
import ./tables { Tables }

// ## Marks and sizes

fn sample() -> List<u8> { wrap([301_001, 13_011], [0xab]) }

test "the frame, worked by hand" {
  covered = concat(["RAIN", [0, 0, 0, 23], [0, 2], [0xc1, 1, 13, 11], [0xab]])
  expect sample() == concat([covered, [0x33, 0x67, 0xb0, 0xa1], "7777"])

  message = sample()
  frame = unwrap(message)
  expect frame.codes == [301_001, 13_011] and frame.data == [0xab]
}

test "a message's size is found when another follows it" {
  two = sample() + sample()
  expect message_size(two) == 23
  expect unwrap(two) fails Problem { fault: :bad_size, .. }
}

test "a message that's cut short anywhere is refused" {
  message = sample()
  for size in 0..message.size {
    expect message_size(message[..size]) fails Problem { fault: :truncated, .. }
  }
}

fn fault_with_byte(at: Int, byte: u8) -> problem.Fault? {
  var message = sample()
  message[at] = byte
  _ = unwrap(message) catch refusal { return refusal.fault }
  none
}

test fault_with_byte {
  0, 'B'  => :not_a_message
  7, 0    => :bad_size
  7, 22   => :bad_size
  7, 24   => :truncated
  9, 3    => :bad_size
  22, '8' => :bad_size
  9, 1    => :bad_checksum
  10, 0   => :bad_checksum
  14, 0   => :bad_checksum
  15, 0   => :bad_checksum
  18, 0   => :bad_checksum
}

test "a message's size is found even if its checksum is wrong" {
  var message = sample()
  message[each(10..19)] ^= 1
  expect message_size(message) == 23
}

test "the smallest message has 18 bytes" {
  expect message_size(wrap([], [])) == 18

  size = each(14..18)
  smaller = concat(["RAIN", u32(size).be_bytes(), List.filled(size - 12, u8(0)), "7777"])
  expect message_size(smaller) fails Problem { fault: :bad_size, .. }
}

test "only codes that the frame can hold are written" {
  expect wrap([64_000], []) fails Problem { fault: :bad_code, .. }
  expect wrap(List.filled(65_535, u32(13_011)), []).size == 18 + 2 * 65_535
  expect wrap(List.filled(65_536, u32(13_011)), []) fails Problem { fault: :too_many_codes, .. }
}

// ## The checksum, as `encode` and `decode` use it

const demo_tables: [u8] = embed "../demo/tables.csv"

fn tenths(code: Code, units: Int) -> Reading { Reading { code, value: amount(units, 1) } }

// Station 83781 had 12.5 mm.
fn one_station(tables: Tables) -> List<u8> {
  encode(tables, [1001, 13_011], [tenths(1001, 837_810), tenths(13_011, 125)], 1000)
}

fn dry_days(tables: Tables, days: u8) -> List<u8> {
  codes: List<Code> = if days == 1 { [13_011] } else { [101_000 + u32(days), 13_011] }
  encode(tables, codes, List.filled(days, tenths(13_011, 0)), 1000)
}

test "the checksum covers all that's before it, widenings included" {
  tables = Tables.parse(demo_tables)
  expect codec.hex(one_station(tables)) == "5241494e0000001a000201010d0ba3a283f01381267037373737"

  wettest = [tenths(1001, 837_810), tenths(13_011, 6828)]
  expect codec.hex(encode(tables, [1001, 13_011], wettest, 1000))
    == "5241494e0000001e00048a0d0d0b01010d0ba3a2eab48981206137373737"
  expect codec.hex(encode(tables, [], [], 0)) == "5241494e000000120000aac689bb37373737"
}

test "a code isn't followed until the checksum is found to be right" {
  tables = Tables.parse(demo_tables)
  var message = wrap([1002], [])
  expect decode(tables, message, 1000) fails Problem { fault: :unknown_code, .. }
  message[12] ^= 1
  expect decode(tables, message, 1000) fails Problem { fault: :bad_checksum, .. }
}

test "a flipped bit doesn't turn 12.5 mm into 217.3" {
  tables = Tables.parse(demo_tables)
  var message = one_station(tables)
  message[16] ^= 0x40
  expect decode(tables, message, 1000) fails Problem { fault: :bad_checksum, .. }
}

test "the message after one that's cut short isn't read as its rain" {
  tables = Tables.parse(demo_tables)
  (month, day) = (dry_days(tables, 28), dry_days(tables, 1))
  expect decode(tables, month[..month.size - day.size] + day, 1000) fails Problem {
    fault: :bad_checksum,
    ..,
  }
}

test "a message with any one bit changed is refused" {
  tables = Tables.parse(demo_tables)
  var message = one_station(tables)
  message[each(0..message.size)] ^= u8(1) << each(0..8)
  expect decode(tables, message, 1000) fails Problem { .. }
}

test "a message that's cut short is refused, even if another ends just where it would have" {
  tables = Tables.parse(demo_tables)
  for days in 2..=62 {
    long = dry_days(tables, u8(days))
    for fewer in 1..days {
      short = dry_days(tables, u8(fewer))
      expect decode(tables, long[..long.size - short.size] + short, 1000) fails Problem { .. }
    }
  }
}

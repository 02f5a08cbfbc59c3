// The parts of a message that can be read without the tables. Numbers are big-endian.
//
//   4 bytes   "RAIN"
//   4 bytes   the size of the whole message
//   2 bytes   how many codes it has
//   2 each    the codes
//   the rest  the fields, highest bit first, and then zeros up to a whole byte
//   4 bytes   the CRC-32 of every byte before it
//   4 bytes   "7777"

must not panic

import crc { crc32, crc32_of }
import ./checksums { Checksums }
import ./code { Code, from_bits, to_bits }
import ./problem { Problem }

const start_mark = "RAIN"
const end_mark = "7777"
const header_size = 10
const trailer_size = 8
const min_size = header_size + trailer_size

pub data Frame { codes: List<Code>, data: [u8] }

// Whether the bytes are one whole frame, as it's drawn above.
pub spec fn is_framed(message: [u8]) -> Bool {
  has_marks_and_sizes(message)
    and big_endian(message[message.size - 8..message.size - 4])
      == crc32_of(0, message[..message.size - 8])
}

// The same, whatever the checksum is.
pub spec fn has_marks_and_sizes(message: [u8]) -> Bool {
  message.size >= 18
    and message[..4] == "RAIN".bytes
    and big_endian(message[4..8]) == message.size
    and 18 + 2 * big_endian(message[8..10]) <= message.size
    and message[message.size - 4..] == "7777".bytes
}

pub spec fn codes_in(message: [u8]) -> List<Code> {
  require is_framed(message)

  range_list(0, big_endian(message[8..10])).map(i => code_at(message, 10 + 2 * i))
}

pub spec fn data_in(message: [u8]) -> [u8] {
  require is_framed(message)

  message[10 + 2 * big_endian(message[8..10])..message.size - 8]
}

// F is the top two bits of the first byte, XX is its other six, and YYY is the second byte.
spec fn code_at(message: [u8], at: Int) -> Code {
  (first, second) = (message.get(at) else 0, message.get(at + 1) else 0)
  100_000 * u32(first / 64) + 1000 * u32(first % 64) + second
}

// Returns the size of the message that the bytes begin with. It doesn't look at the checksum, so
// the size may be wrong if the message is damaged. To read a file past damage, use `find_messages`.
export fn message_size(bytes: [u8]) -> Size fails Problem {
  claim if succeeds { min_size <= result <= bytes.size }
  claim if succeeds { result == big_endian(bytes[4..8]) }
  claim every size in 0..=bytes.size {
    if has_marks_and_sizes(bytes[..size]) { succeeds and result == size }
  }

  if not start_mark.bytes.starts_with(bytes.first_items(4)) {
    fail Problem { fault: :not_a_message }
  }

  size = Int(bytes.be32(4) else fail Problem { fault: :truncated })
  if size > bytes.size { fail Problem { fault: :truncated } }
  if size < min_size or not bytes[..size].ends_with(end_mark) { fail Problem { fault: :bad_size } }
  size
}

// Returns the size of the whole message that starts there in the file, if one does.
pub fn whole_size_at(checksums: Checksums, start: Size) -> Size? {
  require start <= checksums.file.size

  claim if result is some(size) {
    start + size <= checksums.file.size and is_framed(checksums.file[start..start + size])
  }

  claim every end in start..=checksums.file.size {
    if is_framed(checksums.file[start..end]) { result is some(size) and start + size == end }
  }

  file = checksums.file
  size = message_size(file[start..]) catch _ { return none }
  code_count = Int(file.load_be16(start + 8))
  if min_size + 2 * code_count > size { return none }

  data_end = start + size - trailer_size
  if file.load_be32(data_end) != checksums.between(start, data_end) { return none }
  size
}

// With the checksum's vector code inside it, all of `decode` is also built for newer processors,
// and reads fields faster. That's why this is inline.
pub inline fn unwrap(message: [u8]) -> Frame fails Problem {
  claim succeeds == is_framed(message)
  claim if fails problem {
    (problem.fault is :bad_checksum) == has_marks_and_sizes(message)
  }

  claim if succeeds {
    result.codes == codes_in(message) and result.data == data_in(message)
  }

  claim if succeeds { result.data.size < message.size }

  if message_size(message) != message.size { fail Problem { fault: :bad_size } }
  code_count = Int(message.load_be16(8))
  data_start = header_size + 2 * code_count
  data_end = message.size - trailer_size
  data = message.slice(data_start, data_end) else fail Problem { fault: :bad_size }
  if message.load_be32(data_end) != crc32(0, message[..data_end]) {
    fail Problem { fault: :bad_checksum }
  }

  var codes = List<Code>()
  for i in 0..code_count {
    invariant codes.size == i and every j in 0..i { codes[j] == code_at(message, 10 + 2 * j) }

    codes.push(from_bits(message.load_be16(header_size + 2 * i)))
  }

  Frame { codes, data }
}

pub spec fn can_hold(codes: [Code], data_size: Int) -> Bool {
  codes.size <= 65_535
    and 18 + 2 * codes.size + data_size < 1 << 32
    and every code in codes { to_bits(code) is not none }
}

pub fn wrap(codes: [Code], data: [u8]) -> List<u8> fails Problem {
  claim if succeeds {
    is_framed(result) and codes_in(result) == codes and data_in(result) == data
  }

  claim succeeds == can_hold(codes, data.size)

  code_count = u16.of(codes.size) else fail Problem { fault: :too_many_codes }
  size = u32.of(min_size + 2 * codes.size + data.size) else fail Problem { fault: :too_much_data }

  var message = copy start_mark.bytes
  message.put_be32(size)
  message.put_be16(code_count)
  spec header = message
  for done, code in codes {
    invariant message.size == 10 + 2 * done and message[..10] == header
    invariant every i in 0..done {
      codes[i] == code_at(message, 10 + 2 * i) and to_bits(codes[i]) is not none
    }

    message.put_be16(to_bits(code) else fail Problem { fault: :bad_code, code })
  }

  message.extend(data)
  message.put_be32(crc32(0, message))
  message.extend(end_mark)
  message
}

pub proof fn checksum_shows_change(message: [u8], at: Int, byte: u8) {
  require is_framed(message), 0 <= at < message.size, byte != message[at]

  claim not is_framed(message.with_item_at(at, byte))

  // A change from `end` on is to the checksum itself, or to the end mark.
  end = message.size - 8
  if at < end { crc.crc32_shows_change(0, message[..end], at, byte) }
}

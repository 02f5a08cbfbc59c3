// The parts of a message that can be read without the tables. Numbers are big-endian.
//
//   4 bytes   "RAIN"
//   4 bytes   the size of the whole message
//   2 bytes   how many codes it has
//   2 each    the codes
//   the rest  the fields, highest bit first, padded with zeros to a whole byte
//   4 bytes   "7777"

must not panic

import ./code { Code, from_bits, to_bits }
import ./problem { Problem }

const start_mark = "RAIN"
const end_mark = "7777"
const header_size = 10
const min_size = header_size + 4

pub data Frame { codes: List<Code>, data: [u8] }

// Returns the size of the message that the bytes begin with, so that a file can hold several.
export fn message_size(bytes: [u8]) -> Size fails Problem {
  claim if succeeds { min_size <= result <= bytes.size }

  if not start_mark.bytes.starts_with(bytes.first_items(4)) {
    fail Problem { fault: :not_a_message }
  }

  size = Int(bytes.be32(4) else fail Problem { fault: :truncated })
  if size > bytes.size { fail Problem { fault: :truncated } }
  if size < min_size or not bytes[..size].ends_with(end_mark) { fail Problem { fault: :bad_size } }
  size
}

pub fn unwrap(message: [u8]) -> Frame fails Problem {
  claim if succeeds { result.data.size < message.size }

  if message_size(message) != message.size { fail Problem { fault: :bad_size } }
  code_count = Int(message.load_be16(8))
  data_start = header_size + 2 * code_count
  data = message.slice(data_start, message.size - 4) else fail Problem { fault: :bad_size }

  var codes = List<Code>()
  for at in header_size..data_start by 2 { codes.push(from_bits(message.load_be16(at))) }
  Frame { codes, data }
}

pub fn wrap(codes: [Code], data: [u8]) -> List<u8> fails Problem {
  code_count = u16.of(codes.size) else fail Problem { fault: :too_many_codes }
  size = u32.of(min_size + 2 * codes.size + data.size) else fail Problem { fault: :too_much_data }

  var message = copy start_mark.bytes
  message.put_be32(size)
  message.put_be16(code_count)
  for code in codes {
    message.put_be16(to_bits(code) else fail Problem { fault: :bad_code, code })
  }

  message.extend(data)
  message.extend(end_mark)
  message
}

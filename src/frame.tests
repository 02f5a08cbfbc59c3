fn sample() -> List<u8> { wrap([301_001, 13_011], [0xab]) }

test "the frame, worked by hand" {
  covered = concat(["RAIN", [0, 0, 0, 23], [0, 2], [0xc1, 1, 13, 11], [0xab]])
  expect sample() == concat([covered, [0x33, 0x67, 0xb0, 0xa1], "7777"])

  message = sample()
  frame = unwrap(message)
  expect frame.codes == [301_001, 13_011] and frame.data == [0xab]
}

test "a message's size is found when another follows it" {
  two = sample() + sample()
  expect message_size(two) == 23
  expect unwrap(two) fails Problem { fault: :bad_size, .. }
}

test "a message that's cut short anywhere is refused" {
  message = sample()
  for size in 0..message.size {
    expect message_size(message[..size]) fails Problem { fault: :truncated, .. }
  }
}

fn fault_with_byte(at: Int, byte: u8) -> problem.Fault? {
  var message = sample()
  message[at] = byte
  _ = unwrap(message) catch refusal { return refusal.fault }
  none
}

test fault_with_byte {
  0, 'B'  => :not_a_message
  7, 0    => :bad_size
  7, 22   => :bad_size
  7, 24   => :truncated
  9, 3    => :bad_size
  22, '8' => :bad_size
  9, 1    => :bad_checksum
  10, 0   => :bad_checksum
  14, 0   => :bad_checksum
  15, 0   => :bad_checksum
  18, 0   => :bad_checksum
}

test "a message's size is found even if its checksum is wrong" {
  var message = sample()
  message[each(10..19)] ^= 1
  expect message_size(message) == 23
}

test "the smallest message has 18 bytes" {
  expect message_size(wrap([], [])) == 18

  size = each(14..18)
  smaller = concat(["RAIN", u32(size).be_bytes(), List.filled(size - 12, u8(0)), "7777"])
  expect message_size(smaller) fails Problem { fault: :bad_size, .. }
}

test "only codes that the frame can hold are written" {
  expect wrap([64_000], []) fails Problem { fault: :bad_code, .. }
  expect wrap(List.filled(65_535, u32(13_011)), []).size == 18 + 2 * 65_535
  expect wrap(List.filled(65_536, u32(13_011)), []) fails Problem { fault: :too_many_codes, .. }
}

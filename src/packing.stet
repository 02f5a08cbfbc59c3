// Packs numbers into bytes, highest bit first.
//
// It doesn't use cursor/bits's writer, which claims nothing about the bytes that it makes.

must only panic explicitly

part proofs/packing

import cursor/bits { bit_at, number_at }
import ./field { Width }

// The last `pending` bits that were put aren't in `bytes` yet, and are the lowest of `word`.
pub type Packer { bytes: List<u8>, word: u64, pending: Int } where 0 <= pending < 8

pub fn Packer.new() -> Packer {
  claim result.size() == 0

  Packer { bytes: [], word: 0, pending: 0 }
}

// How many bits have been put.
pub spec fn Packer.size(self) -> Int { 8 * @bytes.size + @pending }

// Whether the bits from `at` on are those of the number.
pub spec fn Packer.has(self, at: Int, width: Width, number: Int) -> Bool {
  0 <= at
    and at + width <= @size()
    and 0 <= number < 1 << width
    and every k in 0..width { @bit(at + k) == Int(has_bit(u64(number), width - 1 - k)) }
}

spec fn Packer.bit(self, at: Int) -> Int {
  if 8 * @bytes.size <= at < @size() {
    Int(has_bit(@word, @size() - 1 - at))
  } else {
    bit_at(@bytes, at)
  }
}

pub fn Packer.put(edit self, number: Int, width: Width) {
  proved require 0 <= number < 1 << width

  claim @size() == (old self).size() + width
  claim @has((old self).size(), width, number)
  claim every at: Int, other_width: Width, other: Int {
    if (old self).has(at, other_width, other) { @has(at, other_width, other) }
  }

  word = (@word <<% width) | u64.wrap(number)
  proof shifts_in(@word, u64(number), width)
  var pending = @pending + width
  while pending >= 8 {
    // Each bit is in the bytes or pending, and none is in both.
    invariant 8 * @bytes.size + pending == (old self).size() + width

    pending -= 8
    proof pushes_bits(@bytes, word, pending)
    @bytes.push(u8.wrap(word >> pending))
  }

  @word = word
  @pending = pending
}

// Fills the last byte with zeros.
pub fn Packer.finish(take self) -> List<u8> {
  claim ends_at(result, @size())
  claim every at: Int, width: Width, number: Int {
    if @has(at, width, number) { number_at(result, at, width) == number }
  }

  spec whole = self
  Packer { bytes: whole_bytes, word, pending } = take self
  var bytes = whole_bytes
  if pending > 0 {
    proof pads_bits(bytes, word, pending)
    bytes.push(u8.wrap(word <<% (8 - pending)))
  }

  proof zeros_make_zero(bytes, whole.size(), 8 * bytes.size - whole.size())
  prove every at: Int, width: Width, number: Int {
    if whole.has(at, width, number) { number_at(bytes, at, width) == number }
  } by {
    bits_make_number(bytes, at, width, number)
  }

  bytes
}

// Whether all that's left after that many bits is the zeros that fill their last byte.
pub spec fn ends_at(data: [u8], at: Int) -> Bool {
  0 <= 8 * data.size - at < 8 and number_at(data, at, 8 * data.size - at) == 0
}

// What shifts do to single bits, and how those add up to numbers.

part of packing

proof fn shifts_in(word: u64, number: u64, width: Width) {
  require number < 1 << width

  claim every k in 0..64 {
    has_bit((word <<% width) | number, k)
      == if k < width { has_bit(number, k) } else { has_bit(word, k - width) }
  } by bits
}

proof fn pushes_bits(bytes: [u8], word: u64, shift: Int) {
  require 0 <= shift <= 56

  spec longer = bytes + [u8.wrap(word >> shift)]
  claim every at in 0..8 * bytes.size { bit_at(longer, at) == bit_at(bytes, at) }
  claim every at in 8 * bytes.size..8 * bytes.size + 8 {
    bit_at(longer, at) == Int(has_bit(word, shift + 8 * bytes.size + 7 - at))
  }

  prove every k in 0..8 {
    Int(u8.wrap(word >> shift) >> k) % 2 == Int(has_bit(word, shift + k))
  } by bits
}

proof fn pads_bits(bytes: [u8], word: u64, pending: Int) {
  require 0 < pending < 8

  spec longer = bytes + [u8.wrap(word <<% (8 - pending))]
  claim every at in 0..8 * bytes.size { bit_at(longer, at) == bit_at(bytes, at) }
  claim every at in 8 * bytes.size..8 * bytes.size + 8 {
    bit_at(longer, at)
      == Int(at < 8 * bytes.size + pending and has_bit(word, 8 * bytes.size + pending - 1 - at))
  }
}

proof fn bits_make_number(data: [u8], at: Int, width: Width, number: Int) {
  require 0 <= number < 1 << width
  require every k in 0..width {
    bit_at(data, at + k) == Int(has_bit(u64(number), width - 1 - k))
  }

  claim number_at(data, at, width) == number

  prove every n in 0..=width { number_at(data, at, n) == u64(number) >> (width - n) } by {
    if n > 0 { halves(u64(number), width - n) }
  }
}

proof fn halves(number: u64, k: Int) {
  require 0 <= k < 63
  claim number >> k == 2 * (number >> (k + 1)) + Int(has_bit(number, k)) by bits
}

proof fn zeros_make_zero(data: [u8], at: Int, width: Int) {
  require every k in at..at + width { bit_at(data, k) == 0 }
  claim number_at(data, at, width) == 0
}

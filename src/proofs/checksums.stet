part of checksums

// What `multiply` has after that many of a's bits.
spec fn product_of(a: u32, b: u32, bits: Int) -> u32 {
  require 0 <= bits <= 32

  if bits == 0 { return 0 }
  term = if ((a >> (bits - 1)) & 1) == 1 { b } else { 0 }
  Crc.shift_one_bit(product_of(a, b, bits - 1), polynomial) ^ term
}

// To multiply by x^n is to shift n times.
proof fn product_shifts(a: u32, n: Int, bits: Int) {
  require 0 <= n, 0 <= bits <= 32

  claim product_of(a, shifted(one, n), bits) == shifted(lowest_terms(a, bits), n)

  crc.shift_bits_zero(polynomial, n)
  if bits > 0 {
    product_shifts(a, n, bits - 1)
    (now, before) = (lowest_terms(a, bits), lowest_terms(a, bits - 1))
    prove now <<% 1 == before and ((now & one) == one) == (((a >> (bits - 1)) & 1) == 1) by bits
    crc.top_bit_splits(now, polynomial)
    crc.shift_bits_xor(now & one, shifted(before, 1), polynomial, n)
    crc.shift_bits_add(before, polynomial, 1, n)
  }
}

// The polynomial that a's lowest bits make by themselves.
spec fn lowest_terms(a: u32, bits: Int) -> u32 {
  require 0 <= bits <= 32

  u32.wrap(u64(a) << (32 - bits))
}

// A checksum can be carried on from any point.
proof fn goes_on(file: [u8], start: Int, middle: Int, end: Int) {
  require 0 <= start <= middle <= end <= file.size

  claim crc32_of(crc32_of(0, file[start..middle]), file[middle..end])
    == crc32_of(0, file[start..end])
}

// Whatever the bytes are, they only shift the difference between two registers.
proof fn difference_shifts(a: u32, b: u32, bytes: [u8], n: Int) {
  require 0 <= n <= bytes.size

  claim Crc.register_after(a, polynomial, bytes, n) ^ Crc.register_after(b, polynomial, bytes, n)
    == shifted(a ^ b, 8 * n)

  if n > 0 {
    difference_shifts(a, b, bytes, n - 1)
    (from_a, from_b) = (
      Crc.register_after(a, polynomial, bytes, n - 1),
      Crc.register_after(b, polynomial, bytes, n - 1),
    )
    byte = u32(bytes[n - 1])

    // Shifting is linear, so the byte that both registers take cancels out of their difference.
    crc.shift_bits_xor(from_a ^ byte, from_b ^ byte, polynomial, 8)
    crc.shift_bits_add(a ^ b, polynomial, 8 * (n - 1), 8)
  }
}

proof fn zeros_shift(register: u32, zeros: [u8], n: Int) {
  require 0 <= n <= zeros.size, every byte in zeros { byte == 0 }

  claim Crc.register_after(register, polynomial, zeros, n) == shifted(register, 8 * n)

  if n > 0 {
    zeros_shift(register, zeros, n - 1)
    crc.shift_bits_add(register, polynomial, 8 * (n - 1), 8)
  }
}

// The checksums of the file up to `from` and up to `to` can stand in for the bytes between them.
proof fn skips_middle(file: [u8], start: Int, from: Int, to: Int, end: Int) {
  require 0 <= start <= from <= to <= end <= file.size

  spec difference = crc32_of(0, file[start..from]) ^ crc32_of(0, file[..from])

  claim crc32_of(crc32_of(0, file[..to]) ^ shifted(difference, 8 * (to - from)), file[to..end])
    == crc32_of(0, file[start..end])

  (head, prefix) = (crc32_of(0, file[start..from]), crc32_of(0, file[..from]))
  goes_on(file, 0, from, to)
  goes_on(file, start, from, to)
  difference_shifts(~head, ~prefix, file[from..to], to - from)
  prove ~head ^ ~prefix == difference by bits
  (x, y) = (
    Crc.register_after(~head, polynomial, file[from..to], to - from),
    Crc.register_after(~prefix, polynomial, file[from..to], to - from),
  )
  prove ~y ^ (x ^ y) == ~x by bits
}

// Gives the CRC-32 of any part of a file, in a time that doesn't depend on the part's size.
//
// A damaged file can have a false start every few bytes, each with a size that reaches a far end
// mark. Reading each of those through to test its checksum would take hours for a large file.

must only panic explicitly

part proofs/checksums

import crc { Crc, crc32, crc32_of }

const block_size = 1024
const zero_block: [u8; block_size] = [0; block_size]

// A CRC is a polynomial modulo this one, with its constant term in the highest bit.
const polynomial: u32 = 0xedb8_8320
const one: u32 = 0x8000_0000

pub type Checksums {
  pub readonly file: [u8],
  // Item n is the CRC-32 of the file's first n blocks.
  prefixes: List<u32>,
  // If two CRCs go on over the same n blocks, their difference is multiplied by item n.
  factors: List<u32>,
}
  claim @prefixes.size == @file.size / block_size + 1 and @factors.size == @prefixes.size
  claim every n in 0..@prefixes.size { @prefixes[n] == crc32_of(0, @file[..n * block_size]) }
  claim every n in 0..@factors.size { @factors[n] == shifted(one, 8 * n * block_size) }

// Multiplies by x that many times, as that many zero bits do to a CRC's register.
spec fn shifted(value: u32, bits: Int) -> u32 { Crc.shift_bits(value, polynomial, bits) }

pub fn Checksums.new(file: [u8]) -> Checksums {
  claim result.file == file

  var prefixes: List<u32> = [0], factors: List<u32> = [one]
  for n in 0..file.size / block_size {
    proof zeros_shift(factors[n], zero_block, block_size)
    proof crc.shift_bits_add(one, polynomial, 8 * n * block_size, 8 * block_size)
    prefixes.push(crc32(prefixes[n], file[n * block_size..(n + 1) * block_size]))
    factors.push(~crc32(~factors[n], zero_block))
  }

  Checksums { file, prefixes, factors }
}

// Returns the CRC-32 of file[start..end]. It reads only the bytes outside that part's whole blocks.
pub fn Checksums.between(self, start: Size, end: Size) -> u32 {
  require start <= end <= @file.size

  claim result == crc32_of(0, @file[start..end])

  (first, last) = (start.ceil_div(block_size), end / block_size)
  if first >= last { return crc32(0, @file[start..end]) }

  before_blocks = crc32(0, @file[start..first * block_size])
  difference = multiply(before_blocks ^ @prefixes[first], @factors[last - first])
  proof product_shifts(before_blocks ^ @prefixes[first], 8 * (last - first) * block_size, 32)
  proof skips_middle(@file, start, first * block_size, last * block_size, end)
  crc32(@prefixes[last] ^ difference, @file[last * block_size..end])
}

// Multiplies two polynomials by Horner's rule, modulo the CRC's own.
fn multiply(a: u32, b: u32) -> u32 {
  claim result == product_of(a, b, 32)

  var product = u32(0)
  for bit in 0..32 {
    invariant product == product_of(a, b, bit)

    times_x = (product >> 1) ^ (polynomial * (product & 1))
    product = times_x ^ (b * ((a >> bit) & 1))
  }

  product
}

// Gives the CRC-32 of any part of a file, in a time that doesn't depend on the part's size.
//
// A damaged file can have a false start every few bytes, each with a size that reaches a far end
// mark. Reading each of those through to test its checksum would take hours for a large file.

must only panic explicitly

import crc { crc32 }

const block_size = 1024
const zero_block: [u8; block_size] = [0; block_size]

// A CRC is a polynomial modulo this one, with its constant term in the highest bit.
const polynomial: u32 = 0xedb8_8320
const one: u32 = 0x8000_0000

pub type Checksums {
  pub readonly file: [u8],
  // Item n is the CRC-32 of the file's first n blocks.
  prefixes: List<u32>,
  // If two CRCs go on over the same n blocks, their difference is multiplied by item n.
  factors: List<u32>,
}

pub fn Checksums.new(file: [u8]) -> Checksums {
  var prefixes: List<u32> = [0], factors: List<u32> = [one]
  for n in 0..file.size / block_size {
    prefixes.push(crc32(prefixes[n], file[n * block_size..(n + 1) * block_size]))
    factors.push(~crc32(~factors[n], zero_block))
  }

  Checksums { file, prefixes, factors }
}

// Returns the CRC-32 of file[start..end]. It reads only the bytes outside that part's whole blocks.
pub fn Checksums.between(self, start: Size, end: Size) -> u32 {
  require start <= end <= @file.size

  (first, last) = (start.ceil_div(block_size), end / block_size)
  if first >= last { return crc32(0, @file[start..end]) }

  before_blocks = crc32(0, @file[start..first * block_size])
  difference = multiply(before_blocks ^ @prefixes[first], @factors[last - first])
  crc32(@prefixes[last] ^ difference, @file[last * block_size..end])
}

// Multiplies two polynomials by Horner's rule, modulo the CRC's own.
fn multiply(a: u32, b: u32) -> u32 {
  var product = u32(0)
  for bit in 0..32 {
    times_x = (product >> 1) ^ (polynomial * (product & 1))
    product = times_x ^ (b * ((a >> bit) & 1))
  }

  product
}

fn noise(size: Int) -> List<u8> { List.filled_by(size, i => u8.wrap(i * i / 7 + i)) }

test "the check value of CRC-32" {
  expect Checksums("..123456789.").between(2, 11) == 0xcbf4_3926
}

test "a part can start and end on either side of any block's edge" {
  file = noise(4 * block_size)
  checksums = Checksums(file)
  edges = [0, 1, 2, 3, 4].flat_map(n => [n * block_size - 1, n * block_size, n * block_size + 1])
  for start in edges {
    for end in edges {
      if 0 <= start <= end <= file.size {
        expect checksums.between(start, end) == crc32(0, file[start..end])
      }
    }
  }
}

test "any part has the checksum that reading it through gives" (start: u16, size: u16, rest: u8) {
  end = Int(start) + size
  file = noise(end + rest)
  expect Checksums(file).between(start, end) == crc32(0, file[start..end])
}

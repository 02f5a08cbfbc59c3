test "bits are packed highest first, and the last byte is filled with zeros" {
  var packer = Packer()
  packer.put(0b101, 3)
  packer.put(0b1_0000_0011, 9)
  expect packer.finish() == [0b1011_0000, 0b0011_0000]
  expect Packer().finish() == []
}

test "the widest field can follow any number of bits" {
  before = each(1..=8)
  var packer = Packer()
  packer.put(1 << (before - 1), before)
  packer.put((1 << 55) + 1, 56)

  data = packer.finish()
  var reader = bits.reader(data)
  expect reader.unsigned(before) == 1 << (before - 1)
  expect reader.unsigned(56) == (1 << 55) + 1
  expect reader.remaining() == 8 - before and reader.align() == 0
}

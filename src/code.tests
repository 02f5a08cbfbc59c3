test parse_code {
  "013011"  => 13_011
  "363255"  => 363_255
  "13011"   => none
  "0013011" => none
  "+13011"  => none
  "400000"  => none
  "064000"  => none
  "000256"  => none
}

test "every 16 bits are a code" {
  expect to_bits(301_011) == 0b11_000001_00001011
  for bits in 0..=65_535 { expect to_bits(from_bits(u16(bits))) == u16(bits) }
}

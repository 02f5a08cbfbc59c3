import ./samples { amount, count, long_count, message, rain, sample_tables, station, temperature }

const dry: (Code, Value) = (rain, amount(0, 0))

fn written(codes: [Code], pairs: [(Code, Value)], work_limit: Int = 1000) -> List<u8> {
  readings = pairs.map(((code, value)) => Reading { code, value })
  encode(sample_tables(), codes, readings, work_limit)
}

test "a report is written through its sequences, from amounts at any exact scale" {
  readings = [(station, amount(105, 0)), (temperature, amount(2530, 2)), (rain, amount(12, 0))]
  expect written([301_001], readings) == message([301_001], "000101 1010001101 01111001")
}

test "missing rainfall, a trace and zero are written as three values" {
  expect written([101_003, rain], [(rain, :missing), (rain, :trace), dry])
    == message([101_003, rain], "11111111 00000000 00000001")
}

test "a field can be wider than 32 bits" {
  expect written([long_count], [(long_count, amount((1 << 55) + (1 << 32) + 5, 0))])
    == message([long_count], "100000000000000000000001 00000000000000000000000000000101")
}

test "a fine reading is never rounded, and needs a change of precision" {
  expect written([rain], [(rain, amount(4, 2))]) fails Problem { fault: :too_precise, .. }
  expect written([301_005], [(rain, amount(4, 2))]) == message([301_005], "000000000101")
}

test "the readings have to match the fields" {
  expect written([rain, station], [dry, dry]) fails Problem {
    fault: :wrong_code,
    code: 1001,
    reading: 1,
    ..,
  }

  expect written([rain], [dry, dry]) fails Problem { fault: :too_many_readings, reading: 1, .. }
  expect written([rain, station], [dry]) fails Problem { fault: :too_few_readings, code: 1001, .. }
}

test "a count has to be one that a reader would accept" {
  expect written([301_003], [(count, :missing)]) fails Problem { fault: :bad_count, .. }
  expect written([301_003], [(count, amount(-1, 0))]) fails Problem { fault: :too_small, .. }
  expect written([301_003], [(count, amount(15, 1)), dry]) fails Problem { fault: :too_precise, .. }
  expect written([301_003], [(count, amount(2, 0)), dry]) fails Problem {
    fault: :repeat_beyond_data,
    ..,
  }

  expect written([301_003], [(count, amount(2, 0)), dry, dry], work_limit: 4) fails Problem {
    fault: :repeat_beyond_work_limit,
    ..,
  }
}

test "a count can be given at another scale" {
  expect written([301_003], [(count, amount(10, 1)), dry]) == message([301_003], "0001 00000001")
}

test "a reading that would be all ones is refused" {
  expect written([rain], [(rain, amount(254, 1))]) fails Problem { fault: :too_large, .. }
}

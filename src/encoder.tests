import /rain as library { encode }
import ./samples { amount, count, long_count, message, rain, sample_tables, station, temperature }

const dry: (Code, Value) = (rain, amount(0, 0))

fn written(codes: [Code], pairs: [(Code, Value)], work_limit: Int = 1000) -> List<u8> {
  readings = pairs.map(((code, value)) => Reading { code, value })
  encode(sample_tables(), codes, readings, work_limit)
}

test "a report is written through its sequences, from amounts at any exact scale" {
  readings = [(station, amount(105, 0)), (temperature, amount(2530, 2)), (rain, amount(12, 0))]
  expect written([301_001], readings) == message([301_001], "000101 1010001101 01111001")
}

test "missing rainfall, a trace and zero are written as three values" {
  expect written([101_003, rain], [(rain, :missing), (rain, :trace), dry])
    == message([101_003, rain], "11111111 00000000 00000001")
}

test "a field can be wider than 32 bits" {
  expect written([long_count], [(long_count, amount((1 << 55) + (1 << 32) + 5, 0))])
    == message([long_count], "100000000000000000000001 00000000000000000000000000000101")
}

test "a fine reading is never rounded, and needs a change of precision" {
  expect written([rain], [(rain, amount(4, 2))]) fails Problem { fault: :too_precise, .. }
  expect written([301_005], [(rain, amount(4, 2))]) == message([301_005], "000000000101")
}

test "the readings have to match the fields" {
  expect written([rain, station], [dry, dry]) fails Problem {
    fault: :wrong_code,
    code: 1001,
    reading: 1,
    ..,
  }

  expect written([rain], [dry, dry]) fails Problem { fault: :too_many_readings, reading: 1, .. }
  expect written([rain, station], [dry]) fails Problem { fault: :too_few_readings, code: 1001, .. }
}

test "a count has to be one that a reader would accept" {
  expect written([301_003], [(count, :missing)]) fails Problem { fault: :bad_count, .. }
  expect written([301_003], [(count, amount(-1, 0))]) fails Problem { fault: :too_small, .. }
  expect written([301_003], [(count, amount(15, 1)), dry]) fails Problem { fault: :too_precise, .. }
  expect written([301_003], [(count, amount(2, 0)), dry]) fails Problem {
    fault: :repeat_beyond_data,
    ..,
  }

  expect written([301_003], [(count, amount(2, 0)), dry, dry], work_limit: 4) fails Problem {
    fault: :repeat_beyond_work_limit,
    ..,
  }
}

test "a repeat can use every reading that's left, and no more" {
  expect written([rain, 101_002, rain], [dry, dry, dry])
    == message([rain, 101_002, rain], "00000001".repeat(3))
  expect written([rain, 101_003, rain], [dry, dry, dry]) fails Problem {
    fault: :repeat_beyond_data,
    code: 101_003,
    ..,
  }

  // Here the readings run out just before the repeat.
  expect written([301_003], [(count, amount(1, 0))]) fails Problem {
    fault: :repeat_beyond_data,
    code: 101_000,
    ..,
  }
}

test "a count can be given at another scale" {
  expect written([301_003], [(count, amount(10, 1)), dry]) == message([301_003], "0001 00000001")
}

test "a reading that would be all ones widens its field" {
  expect written([rain], [(rain, amount(253, 1))]) == message([rain], "11111110")
  expect written([rain], [(rain, amount(254, 1))]) == message([210_009, rain, rain], "011111111")
}

test "an element is widened wherever it is, for its largest reading, and no other is" {
  readings = [
    (count, amount(4, 0)),
    (rain, Value.missing),
    (rain, amount(1500, 1)),
    (rain, amount(300, 1)),
    (rain, Value.trace),
    (station, amount(101, 0)),
  ]

  expect written([301_003, station], readings) == message(
    [210_011, rain, 301_003, station],
    "0100 11111111111 10111011101 00100101101 00000000000 000001",
  )
}

test "a count is widened like any other field" {
  readings = [(count, amount(15, 0))] + List.filled(15, dry)
  expect written([301_003], readings)
    == message([210_005, count, 301_003], "01111" + "00000001".repeat(15))
}

test "a widening leaves alone a field that a change has made wider" {
  expect written([rain, 301_005], [(rain, amount(254, 1)), dry])
    == message([210_009, rain, rain, 301_005], "011111111 000000000001")
}

test "the codes of a message that was widened can be used again" {
  codes: List<Code> = [210_009, rain, rain]
  expect written(codes, [(rain, amount(254, 1))]) == message(codes, "011111111")
  expect written(codes, [(rain, amount(510, 1))]) == message([210_010, rain] + codes, "0111111111")
}

test "a field is widened as far as 56 bits" {
  expect written([rain], [(rain, amount((1 << 56) - 3, 1))])
    == message([210_056, rain, rain], "1".repeat(55) + "0")
  expect written([rain], [(rain, amount((1 << 56) - 2, 1))]) fails Problem { fault: :too_large, .. }
}

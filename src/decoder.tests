import /rain as library { decode }
import ./samples {
  amount, count, flag, long_count, message, rain, sample_tables, sample_text, station, temperature,
}

fn values_in(codes: [Code], binary: Str, work_limit: Int = 1000) -> List<Value> {
  tables = sample_tables()
  decode(tables, message(codes, binary), work_limit).observations.map(each => each.value)
}

test "nested sequences expand into labeled observations" {
  tables = sample_tables()
  bulletin = decode(tables, message([301_001], "000101 1010001101 01111110"), 1000)
  expect bulletin.codes == [301_001]
  expect bulletin.observations == [
    Observation { code: station, name: "Station", unit: "", value: amount(105, 0) },
    Observation { code: temperature, name: "Temperature", unit: "°C", value: amount(253, 1) },
    Observation { code: rain, name: "Rainfall", unit: "mm", value: amount(125, 1) },
  ]
}

test "missing rainfall, a trace and zero are read as three values" {
  expect values_in([rain, rain, rain], "11111111 00000000 00000001")
    == [:missing, :trace, amount(0, 1)]
}

test "a message can be empty" { expect values_in([], "", work_limit: 0) == [] }

test "the data has to end where the fields do" {
  expect values_in([station, rain], "000101 00") fails Problem {
    fault: :data_ends_early,
    code: 13_011,
    ..,
  }

  expect values_in([station], "000101 01") fails Problem { fault: :data_left_over, .. }
  expect values_in([rain], "00000001 00000000") fails Problem { fault: :data_left_over, .. }
}

test "a code that isn't in the tables is refused" {
  expect values_in([each(13_012, 301_009, 263_000)], "") fails Problem { fault: :unknown_code, .. }
}

test "each field and sequence takes one step" {
  data = "000101 1010001101 01111110"
  expect values_in([301_001], data, work_limit: 5).size == 3
  expect values_in([301_001], data, work_limit: each(4, 0, Int.min_value())) fails Problem {
    fault: :work_limit_reached,
    ..,
  }
}

test "sequences that double 100 times without reading data stop at the work limit" {
  var text = "302100,sequence,Empty,\n"
  for n in 302_000..302_100 { text.add("{n},sequence,Twice,{n + 1} {n + 1}\n") }
  tables = Tables.parse(text)
  expect decode(tables, message([302_000], ""), 10_000) fails Problem {
    fault: :work_limit_reached,
    ..,
  }
}

test "a group is repeated as often as its code or its count says" {
  expect values_in([101_002, rain], "00000010 00000011") == [amount(1, 1), amount(2, 1)]
  expect values_in([101_000, count, rain], "0001 00000000") == [amount(1, 0), :trace]
  expect values_in([101_000, count, rain, station], "0000 000001") == [amount(0, 0), amount(101, 0)]
}

test "an observation says where it is among nested repeats" {
  tables = sample_tables()
  data = "0010  000001 0010 00000001 00000001  000010 0001 00000001  00000001"
  bulletin = decode(tables, message([102_000, count, station, 301_003, rain], data), 1000)
  expect bulletin.observations.map(each => (each.code, each.depth, each.repetition)) == [
    (count, 0, 0),
    (station, 1, 0),
    (count, 1, 0),
    (rain, 2, 0),
    (rain, 2, 1),
    (station, 1, 1),
    (count, 1, 1),
    (rain, 2, 0),
    (rain, 0, 0),
  ]
}

test "a count beyond the remaining data is refused" {
  huge = "1".repeat(55) + "0"
  expect values_in([101_000, long_count, rain], huge + "00000001", Int.max_value()) fails Problem {
    fault: :repeat_beyond_data,
    code: 101_000,
    ..,
  }

  expect values_in([101_255, rain], "00000001") fails Problem { fault: :repeat_beyond_data, .. }

  // Here there are more bits than repetitions, but too few for the fields.
  expect values_in([101_000, count, rain], "0010 00000001") fails Problem {
    fault: :data_ends_early,
    ..,
  }
}

test "a repeat can use every bit that's left" {
  expect values_in([101_008, flag], "00000000").size == 8
  expect values_in([rain, 101_008, flag], "00000001 00000000").size == 1 + 8
  expect values_in([101_000, count, flag], "1100 0000 00000000").size == 1 + 12
}

test "a count that's one more than the bits left is refused at once" {
  expect values_in([rain, 101_009, flag], "00000001 00000000") fails Problem {
    fault: :repeat_beyond_data,
    code: 101_009,
    ..,
  }

  expect values_in([count, 101_000, count, flag], "0000 1001 00000000") fails Problem {
    fault: :repeat_beyond_data,
    code: 101_000,
    ..,
  }
}

test "a count beyond the work limit is refused" {
  data = "0011 00000001 00000001 00000001"
  expect values_in([101_000, count, rain], data, work_limit: 5).size == 4
  expect values_in([101_000, count, rain], data, work_limit: 4) fails Problem {
    fault: :repeat_beyond_work_limit,
    code: 101_000,
    ..,
  }
}

test "a missing count is refused" {
  expect values_in([101_000, count, rain], "1111") fails Problem { fault: :bad_count, .. }
}

test "a change of width lasts until it's replaced or canceled" {
  codes = [201_130, rain, rain, 201_124, rain, 201_000, rain]
  expect values_in(codes, "0011111111 1111111111 1111 00000000")
    == [amount(254, 1), :missing, :missing, :trace]
}

test "a change of scale leaves the width and the reference alone" {
  expect values_in([202_129, rain, temperature, 202_000, rain], "00000101 0000000001 00000101")
    == [amount(4, 2), amount(-399, 2), amount(4, 1)]
}

test "more decimals keep a field's range, and its trace and zero" {
  expect values_in([207_001, temperature, rain, rain], "00000000000001 000000000000 000000000001")
    == [amount(-3999, 2), :trace, amount(0, 2)]
  expect values_in([301_005, rain], "000000000101 00000101") == [amount(4, 2), amount(4, 1)]
}

test "changes of different kinds add up" {
  expect values_in([207_002, 201_118, 202_127, rain], "00011") == [amount(2, 2)]
}

test "identifiers and counts aren't changed" {
  expect values_in([201_129, 202_129, station, 301_003], "000001 0001 000000010")
    == [amount(101, 0), amount(1, 0), amount(1, 2)]
}

test "a change in a group reaches the next repetition, unless the group is skipped" {
  expect values_in([102_002, rain, 201_124], "00000010 0010") == [amount(1, 1), amount(1, 1)]
  expect values_in([102_000, count, rain, 201_124, rain], "0000 00000010")
    == [amount(0, 0), amount(1, 1)]
}

test "a change that leaves no usable field is refused" {
  change: Code = each(201_120, 201_177, 202_146, 202_108, 207_015, 207_255)
  expect values_in([change, rain], "") fails Problem { fault: :bad_change, code: 13_011, .. }
}

test "more decimals than a field's reference has room for are refused" {
  tables = Tables.parse("012101,measure,Far below zero,,0,-2000000000,10\n")
  bulletin = decode(tables, message([207_007, temperature], "0".repeat(34)), 1000)
  expect bulletin.observations[0].value == amount(-20_000_000_000_000_000, 7)
  expect decode(tables, message([207_008, temperature], "0".repeat(37)), 1000) fails Problem {
    fault: :bad_change,
    code: 12_101,
    ..,
  }
}

test "a widened element has a wider missing marker, and the widest widening counts" {
  expect values_in([210_009, rain, 210_004, rain, rain, rain], "011111111 111111111")
    == [amount(254, 1), :missing]
}

test "a widening doesn't rescue a field that a change has left with no bits" {
  expect values_in([210_008, rain, 201_120, rain], "00000001") fails Problem {
    fault: :bad_change,
    ..,
  }
}

test "a widening has to come first, with a width and an element" {
  expect values_in([rain, 210_009, rain], "") fails Problem { fault: :bad_widening, .. }
  expect values_in([210_009], "") fails Problem { fault: :bad_widening, .. }
  expect values_in([each(210_000, 210_057), rain], "") fails Problem { fault: :bad_widening, .. }
  expect values_in([210_009, 301_001], "") fails Problem { fault: :unknown_code, .. }
}

import ./samples { amount }

// Takes each reading with its correction number. They have to give the same in reverse, and twice.
fn settle(readings: List<(Value, Int)>) -> Settlement {
  settlement = in_order(readings)
  expect in_order(readings.reversed()) == settlement
  expect in_order(readings + readings) == settlement
  settlement
}

fn in_order(readings: [(Value, Int)]) -> Settlement {
  var settlement = Settlement(readings[0].0, readings[0].1)
  for (value, correction) in readings[1..] {
    settlement = settlement.with_reading(value, correction)
  }

  settlement
}

fn rain_of(values: List<Value>) -> Rain { settle(values.map(value => (value, 0))).rain }

test "only the highest correction counts, even if it's negative" {
  expect settle([(amount(6828, 1), 0), (amount(682, 1), 1)]) == Settlement(amount(682, 1), 1)
  expect settle([(:trace, -1), (amount(5, 0), Int.min_value())]) == Settlement(:trace, -1)
}

test "a missing reading withdraws a false one only with a higher correction" {
  expect settle([(amount(4, 2), 0), (:missing, 1)]) == Settlement(:missing, 1)
  expect settle([(amount(4, 2), 1), (:missing, 1)]) == Settlement(amount(4, 2), 1)
}

test "numbers agree by exact value, and the finest is kept" {
  expect rain_of([amount(125, 1), amount(12_500, 3), amount(1250, 2)])
    == :settled(amount(12_500, 3))
  expect rain_of([amount(0, -18), :missing, amount(0, 18)]) == :settled(amount(0, 18))
  expect rain_of([:trace, :missing, :trace]) == :settled(:trace)
}

test "readings that differ are disputed, however many agree" {
  expect rain_of([:trace, amount(0, 1)]) == :disputed
  expect rain_of([amount(125, 1), amount(125, 2)]) == :disputed
  expect rain_of([amount(125, 1), amount(1251, 2), amount(125, 1), :missing]) == :disputed

  // At the finer scale, the first would wrap around to zero.
  expect rain_of([amount(1 << 46, 0), amount(0, 18)]) == :disputed
}

test "a higher correction settles a dispute" {
  expect settle([(:trace, 0), (amount(0, 1), 0), (amount(0, 1), 1)]) == Settlement(amount(0, 1), 1)
}

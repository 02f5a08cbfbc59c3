import ./samples { amount }

test "an amount changes scale only if it stays exact" {
  expect Amount { units: 125, scale: 1 }.units_at(3) == 12_500
  expect Amount { units: -1200, scale: 2 }.units_at(0) == -12
  expect Amount { units: 300, scale: 0 }.units_at(-2) == 3
  expect Amount { units: 0, scale: -128 }.units_at(127) == 0
  expect Amount { units: 4, scale: 2 }.units_at(1) fails :loses_digits
  expect Amount { units: -4, scale: 2 }.units_at(1) fails :loses_digits
  expect Amount { units: 1, scale: 0 }.units_at(18) == 1_000_000_000_000_000_000
  expect Amount { units: 1, scale: 0 }.units_at(19) fails :overflows
}

test "a value's text has all of its decimals" {
  expect amount(1250, 2).text() == "12.50"
  expect amount(-5, 3).text() == "-0.005"
  expect amount(0, 1).text() == "0.0"
  expect amount(-3, -2).text() == "-300"
  expect amount(0, -2).text() == "0"
  expect amount(Int.min_value(), 1).text() == "-922337203685477580.8"
}

test "missing, trace and zero are read as three values" {
  expect Value.parse("missing") == :missing
  expect Value.parse("trace") == :trace
  expect Value.parse("0.0") == amount(0, 1)
}

test "other text isn't a value" {
  text = each("", "-", ".", "1.", ".5", "-.5", "+1", "1.-5", "1,5", "1.2.3", " 1", "1e3", "Trace")
  expect Value.parse(text) is none
}

test "a number with too many digits isn't a value" {
  expect Value.parse("9223372036854775808") is none
  expect Value.parse("1" + "0".repeat(128 + 19)) is none
  expect Value.parse("0." + "0".repeat(128)) is none
}

test "a large number at a negative scale reads back" {
  expect Value.parse(amount(16, -18).text()) == amount(16, -18)
}

test "a value's text reads back" (value: Value) {
  if value is :amount(number) and number.scale < 0 { return }  // Its text has scale 0.
  expect Value.parse(value.text()) == value
}

test "a number at a negative scale reads back, at scale 0 if it fits there" (units: Int) {
  for scale in -128..=0 {
    number = Amount { units, scale: i8(scale) }
    some(:amount(found)) = Value.parse(Value.amount(number).text()) else panic("it was refused")
    expect found.units_at(number.scale) == units
    expect (found.scale == 0) == (number.units_at(0) succeeds)
  }
}

fn measure(scale: Scale, reference: Reference, width: Width) -> Field {
  Field { kind: :measure, scale, reference, width }
}

test "more decimals are refused if the reference would be out of range" {
  sign = each(-1, 1)
  field = measure(0, sign * 2_000_000_000, 10)
  expect Changes { decimals: 7 }.apply(field) == measure(7, sign * 20_000_000_000_000_000, 34)
  expect Changes { decimals: 8 }.apply(field) is none
}

test "a changed field has 1 to 56 bits" {
  expect Changes { width: -9 }.apply(measure(0, 0, 10)) == measure(0, 0, 1)
  expect Changes { width: 46 }.apply(measure(0, 0, 10)) == measure(0, 0, 56)
  expect Changes { width: each(-10, 47) }.apply(measure(0, 0, 10)) is none
}

test "a changed field has a scale from -18 to 18" {
  expect Changes { scale: -19 }.apply(measure(1, 0, 10)) == measure(-18, 0, 10)
  expect Changes { scale: 17 }.apply(measure(1, 0, 10)) == measure(18, 0, 10)
  expect Changes { scale: each(-20, 18) }.apply(measure(1, 0, 10)) is none
}

test "the limits apply once all of the changes are added up" {
  expect Changes { width: -10, scale: -1, decimals: 1 }.apply(measure(18, 3, 56))
    == measure(18, 30, 50)
}

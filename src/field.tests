import ./samples { amount }

const rainfall = Field { kind: :rainfall, scale: 1, reference: 0, width: 4 }
const temperature = Field { kind: :measure, scale: 1, reference: -400, width: 10 }

test "missing rainfall, a trace and zero have different bits" {
  expect rainfall.value_of(0b1111) == :missing and rainfall.stored_for(:missing) is none
  expect rainfall.value_of(0b0000) == :trace and rainfall.stored_for(:trace) == 0
  expect rainfall.value_of(0b0001) == amount(0, 1) and rainfall.stored_for(amount(0, 0)) == 1
}

test "a measure is counted from its reference" {
  expect temperature.value_of(0) == amount(-400, 1)
  expect temperature.value_of(653) == amount(253, 1)
  expect temperature.stored_for(amount(2530, 2)) == 653
  expect temperature.stored_for(amount(-40, 0)) == 0
}

test "a reading that can't be stored exactly is refused" {
  expect rainfall.stored_for(amount(4, 2)) fails :too_precise
  expect rainfall.stored_for(amount(-1, 1)) fails :too_small  // Its bits would mean a trace.
  expect rainfall.stored_for(amount(Int.min_value(), 0)) fails :too_small
  expect rainfall.stored_for(amount(Int.max_value(), 0)) fails :too_large
  expect rainfall.stored_for(amount((1 << 56) - 2, 1)) fails :too_large
  expect temperature.stored_for(amount(-401, 1)) fails :too_small
  expect temperature.stored_for(:trace) fails :trace_not_allowed
}

test width_needed {
  0             => 1
  1             => 2
  14            => 4
  15            => 5
  (1 << 56) - 2 => 56
}

// How one value is stored in one bit field.
//
// A field whose bits are all ones is missing. In a rainfall field, 0 is a trace and n + 1 is n
// units. In any other, n is n + reference units.

must not panic

import ./problem { Fault }
import ./value { Amount, Value }

export const max_width = 56

pub type Width = Int where 1 <= it <= max_width
pub type Scale = i8 where -18 <= it <= 18
pub type Reference = Int where -(1 << max_width) <= it <= 1 << max_width

// The number that stands for a real value. The widest field can hold it without being all ones.
pub type Stored = Int where 0 <= it < (1 << max_width) - 1

pub type Kind = rainfall | measure | identifier | count

// A rainfall field doesn't use its reference.
pub data Field { kind: Kind, scale: Scale, reference: Reference, width: Width }

pub fn all_ones(width: Width) -> Int { (1 << width) - 1 }

// Whether the field can hold that many units without being widened.
pub spec fn Field.has_room_for(self, units: Int) -> Bool {
  if @kind is :rainfall {
    0 <= units <= (1 << @width) - 3
  } else {
    0 <= units - @reference <= (1 << @width) - 2
  }
}

// Returns the value that a field's bits stand for.
pub fn Field.value_of(self, bits: Int) -> Value {
  require 0 <= bits <= all_ones(@width)

  claim (result is :missing) == (bits + 1 == 1 << @width)
  claim (result is :trace) == (@kind is :rainfall and bits == 0)
  claim if @kind is :rainfall and result is :amount(rain) { rain.units >= 0 }
  claim if result is :amount(amount) {
    amount.scale == @scale
      and amount.units == if @kind is :rainfall { bits - 1 } else { bits + @reference }
      and @has_room_for(amount.units)
  }

  if bits == all_ones(@width) { :missing } else { @real_value_of(bits) }
}

pub fn Field.real_value_of(self, stored: Stored) -> Value {
  if @kind is :rainfall and stored == 0 { return :trace }
  :amount(Amount { units: stored + @units_at_zero(), scale: @scale })
}

// Returns the number to store for a value, or none if it's missing. The number may need more bits
// than the field has now.
pub fn Field.stored_for(self, value: Value) -> Stored? fails Fault {
  claim if succeeds { (result is none) == (value is :missing) }
  claim if succeeds and result is some(stored) { is_same(value, @real_value_of(stored)) }

  // A value is only refused if no number stands for it.
  claim if fails {
    every stored: Stored { not is_same(value, @real_value_of(stored)) }
  }

  // Missing can always be written, and so can a trace of rain and any real rainfall at its scale.
  claim if value is :missing or (value is :trace and @kind is :rainfall) { succeeds }
  claim if value is :amount(rain) and @kind is :rainfall and rain.scale == @scale {
    succeeds == (0 <= rain.units < (1 << max_width) - 2)
  }

  match value {
    :missing => none
    :trace => if @kind is :rainfall { 0 } else { fail :trace_not_allowed }
    :amount(amount) => @stored_for_amount(amount)
  }
}

fn Field.stored_for_amount(self, amount: Amount) -> Stored fails Fault {
  units = amount.units_at(@scale) catch inexact {
    if inexact is :loses_digits { fail :too_precise }
    if amount.units < 0 { fail :too_small }
    fail :too_large
  }

  least = if @kind is :rainfall { 0 } else { @reference }
  if units < least { fail :too_small }
  if units >= @units_at_zero() + all_ones(max_width) { fail :too_large }
  units - @units_at_zero()
}

// Rainfall starts one unit below zero, to leave room for the trace.
fn Field.units_at_zero(self) -> Reference {
  if @kind is :rainfall { -1 } else { @reference }
}

// Returns the fewest bits that hold the number without being all ones.
pub fn width_needed(stored: Stored) -> Width {
  claim stored < (1 << result) - 1
  claim stored >= (1 << (result - 1)) - 1

  u64(stored + 1).bit_width()
}

// Whether a value that was read is the one that was written, though perhaps at another scale.
pub spec fn is_same(written: Value, found: Value) -> Bool {
  match written {
    :missing => found is :missing
    :trace => found is :trace
    :amount(given) => found is :amount(got) and given.equals(got.units, got.scale)
  }
}

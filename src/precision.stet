// Temporary changes to the width and precision of later fields.

must not panic

import ./field { Field, Reference, Scale, Width }
import ./value { ten_to, ten_to_grows }

// An instruction replaces the last one of its kind, and 0 cancels that. The kinds add up.
pub type Change =
  // 201YYY adds YYY - 128 bits.
  | width(u8)
  // 202YYY adds YYY - 128 to the scale. As in BUFR, the reference keeps its number of units.
  | scale(u8)
  // 207YYY adds YYY decimals, and scales the reference and the width to keep the field's range.
  | decimals(u8)

// The changes that are in force.
pub data Changes { width: i8 = 0, scale: i8 = 0, decimals: u8 = 0 }

pub fn Changes.set(edit self, change: Change) {
  claim match change {
    :width(y) => self == Changes { ..old self, width: @width } and is_difference(y, @width)
    :scale(y) => self == Changes { ..old self, scale: @scale } and is_difference(y, @scale)
    :decimals(y) => self == Changes { ..old self, decimals: y }
  }

  match change {
    :width(operand) => @width = difference(operand)
    :scale(operand) => @scale = difference(operand)
    :decimals(operand) => @decimals = operand
  }
}

spec fn is_difference(operand: Int, added: Int) -> Bool {
  if operand == 0 { added == 0 } else { added == operand - 128 }
}

fn difference(operand: u8) -> i8 {
  if operand == 0 { 0 } else { i8(Int(operand) - 128) }
}

// Returns the field as it's changed, or none if its width, scale or reference is then out of range.
pub fn Changes.apply(self, field: Field) -> Field? {
  // Once the changes are canceled, a field is what the tables say. Identifiers and counts always
  // are.
  claim if self == Changes {} or field.kind is :identifier | :count { result == field }
  claim if result is some(changed) { changed.kind == field.kind }

  // Any other field is changed exactly, or else refused.
  spec width = field.width + @width + (10 * @decimals + 2) / 3
  spec scale = field.scale + @scale + @decimals
  spec reference = field.reference * ten_to(@decimals)

  claim if field.kind is :rainfall | :measure {
    (result is not none)
      == (1 <= width <= 56 and -18 <= scale <= 18 and -(1 << 56) <= reference <= 1 << 56)
  }

  claim if field.kind is :rainfall | :measure and result is some(changed) {
    changed.width == width and changed.scale == scale and changed.reference == reference
  }

  if field.kind is :identifier | :count { return field }

  var scaled = field.reference
  for done in 0..@decimals {
    invariant scaled == field.reference * ten_to(done)

    proof ten_to_grows(done + 1, @decimals)
    scaled = try Reference.of(scaled * 10)
  }

  // A decimal takes a little under 10/3 bits.
  bits_for_decimals = (10 * Int(@decimals) + 2) / 3
  Field {
    kind: field.kind,
    scale: try Scale.of(try i8.of(Int(field.scale) + @scale + @decimals)),
    reference: scaled,
    width: try Width.of(field.width + @width + bits_for_decimals),
  }
}

// 207YYY keeps a field's range: each number that the field could hold, it can still hold.
pub proof fn decimals_keep_range(field: Field, decimals: u8, units: Int) {
  require field.kind is :rainfall | :measure, field.has_room_for(units)

  claim if Changes { decimals }.apply(field) is some(finer) {
    finer.scale == field.scale + decimals and finer.has_room_for(units * ten_to(decimals))
  }

  decimals_fit_in_bits(decimals)
}

proof fn decimals_fit_in_bits(decimals: Int) {
  require decimals >= 0
  claim ten_to(decimals) <= 1 << ((10 * decimals + 2) / 3)

  // Three decimals fit in ten bits.
  if decimals >= 3 {
    decimals_fit_in_bits(decimals - 3)
    bits = (10 * (decimals - 3) + 2) / 3
    prove (10 * decimals + 2) / 3 == bits + 10
    prove 1 << (bits + 10) == 1024 * (1 << bits)
    prove ten_to(decimals) == 1000 * ten_to(decimals - 3) by { unfold ten_to(decimals) 3 }
  }
}

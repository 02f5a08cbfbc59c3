// Temporary changes to the width and precision of later fields.

must not panic

import ./field { Field, Reference, Scale, Width }

// An instruction replaces the last one of its kind, and 0 cancels that. The kinds add up.
pub type Change =
  // 201YYY adds YYY - 128 bits.
  | width(u8)
  // 202YYY adds YYY - 128 to the scale. As in BUFR, the reference keeps its number of units.
  | scale(u8)
  // 207YYY adds YYY decimals, and scales the reference and the width to keep the field's range.
  | decimals(u8)

// The changes that are in force.
pub data Changes { width: i8 = 0, scale: i8 = 0, decimals: u8 = 0 }

pub fn Changes.set(edit self, change: Change) {
  match change {
    :width(operand) => @width = difference(operand)
    :scale(operand) => @scale = difference(operand)
    :decimals(operand) => @decimals = operand
  }
}

fn difference(operand: u8) -> i8 {
  if operand == 0 { 0 } else { i8(Int(operand) - 128) }
}

// Returns the field as it's changed, or none if its width, scale or reference is then out of range.
pub fn Changes.apply(self, field: Field) -> Field? {
  // Once the changes are canceled, a field is what the tables say. Identifiers and counts always
  // are.
  claim if self == Changes {} or field.kind is :identifier | :count { result == field }
  claim if result is some(changed) { changed.kind == field.kind }

  if field.kind is :identifier | :count { return field }

  var reference = field.reference
  for _ in 0..@decimals { reference = try Reference.of(reference * 10) }

  // A decimal takes a little under 10/3 bits.
  bits_for_decimals = (10 * Int(@decimals) + 2) / 3
  Field {
    kind: field.kind,
    scale: try Scale.of(try i8.of(Int(field.scale) + @scale + @decimals)),
    reference,
    width: try Width.of(field.width + @width + bits_for_decimals),
  }
}

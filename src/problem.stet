// The reasons for refusing a table, a message or a reading.

must not panic

pub table Fault     | reason: Str {
  // Readings
  trace_not_allowed | "only rainfall can be a trace"
  too_precise       | "the reading has more decimals than its field"
  too_small         | "the reading is below the least value of its field"
  too_large         | "the reading wouldn't fit in the widest field"
}

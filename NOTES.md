# Notes

## Open questions
- **SPEC.md gives no byte layout, table layout or list of instructions.** They are defined here,
  close to BUFR, but this isn't BUFR. If the team already has bulletins or tables, compare them with
  this format before relying on it.
- **Should a reading with more decimals than its field be rounded?** It's refused, since rounding
  could turn 0.04 mm into a dry day. The caller can ask for more precision in its codes.
- **Should a message name its tables, or carry a checksum?** It does neither. So both sides have to
  use the same tables, and a flipped bit in the data can give a wrong reading.

## Rules that must always hold
1. Missing rainfall, a trace of rain and zero are never mistaken for one another.
2. A real value is never written as the all-ones missing marker. Its field is widened instead.
3. A number comes back exactly as it was written. Nothing is rounded, wrapped or cut down to fit.
4. Tables in which a sequence contains itself, however indirectly, are refused.
5. A repeat count beyond the remaining data or the work limit is refused.
6. No message or table, however damaged, crashes or hangs the batch job.

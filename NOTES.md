# Notes

## Open questions
None.

## Rules that must always hold
1. Missing rainfall, a trace of rain and zero are never mistaken for one another.
2. A real value is never written as the all-ones missing marker. Its field is widened instead.
3. A number comes back exactly as it was written. Nothing is rounded, wrapped or cut down to fit.
4. Tables in which a sequence contains itself, however indirectly, are refused.
5. A repeat count beyond the remaining data or the work limit is refused.
6. No message or table, however damaged, crashes or hangs the batch job.
7. A message with any one bit changed, anywhere, is refused.
8. One station's odd reading never changes or removes another station's row.
9. The daily record depends only on which bulletins were added. Their order, and how often each comes,
   never change it.
10. A day's rain is always a reading that was sent for that station and date, exactly. Where the
    readings that count differ, none is chosen.
11. One station's readings never change another station's entries in the record, or its rows.
12. Headings and damage never cost a whole message, wherever they are in the file.
13. Every byte of a file is in just one whole message, heading or reported stretch of damage.
14. A file of nothing but whole messages is read as just those messages, with no damage.
15. Tables that are cut inside a line are never accepted.
16. A reading with a correction number other than 0 is never left out in silence, unless it's missing
    and passes for padding.

## Other rules
- A trace is refused in any field but rainfall, and negative rainfall is refused.
- A reading with more decimals than its field is refused, and never rounded.
- Widening only adds room at the top. A reading below its field's reference is refused, as is one
  that would need more than 56 bits.
- The writer widens only the elements that need it, by as few bits as will do. Counts and identifiers
  are widened too. Widenings that the caller's codes already have are kept, and take no steps.
- A repeat's count is an observation, and the writer needs a reading for it. A count that's all ones
  is missing, so it's refused.
- A count that's more than the bits or steps left is refused at once, and the padding counts as bits.
  A smaller one that still can't be met is refused when the data or the steps run out, with the fault
  for that.
- A repeat has to cover at least one field, and has to end within its own list and any outer repeat.
  Its XX counts a sequence as one code, and includes an inner repeat's codes.
- A widening doesn't rescue a field that the changes in force have put out of range.
- A change of precision carries on past the end of a sequence or a repetition, but not into the next
  message. Changes of different kinds add up.
- One bad entry makes the whole tables fail, even if no message uses it. One bad code or field makes
  the whole message fail, and so does data after the last field, or padding that isn't zero.
- Tables are plain text. A row that's padded with empty cells is refused, as is a blank between a
  cell's quotes and a comma. Blanks at either end of a row are accepted, even next to a quote.
- A line of the tables with a zero byte is refused for that, even if it's a comment.
- Tables of 20 MB, whatever they hold, are read or refused in under 150 MB and about a second. None are
  refused for their size.
- In tables and reports, a line ends with LF, CR LF or CR, even inside quotes or a comment.
- Every line of the tables or a report needs its ending, even a comment or a line of blanks. Either may
  be empty, with or without a byte order mark. A last line with no ending is refused for that, whatever
  it holds, unless an earlier line is refused first.
- One byte order mark is skipped at the very start of the tables or a report, and nowhere else. In the
  tables, any other is ordinary text inside a name, a unit or a comment, and is refused anywhere else.
- A number in text has a decimal point, and never a comma.
- rainjob's work limit is 1,000,000 steps for each message, unless WORK_LIMIT sets another. There's
  none for a whole file.
- `rainjob write` stops at the first bad bulletin, or line with a zero byte or no ending, and doesn't
  write the bulletin in progress. It then exits with 1.
- `show`, `stats`, `days` and `months` read every whole message, which is one whose marks, sizes and
  checksum are right. They take the one that starts earliest, and go on from its end. If the tables or
  the work limit refuse it, it's reported and skipped, and nothing inside it is read.
- An unbroken stretch of other bytes is a heading if it has at most 200, all of them printable ASCII, CR
  or LF, and ends with CR or LF. That's passed over in silence. Any other stretch is damage, and that
  includes a heading or a second broken message that touches it.
- Standard error names each stretch of damage once, with its starting byte, its length, and the reason
  that `rain_decode` would give for those bytes alone. Positions count from the start of the file.
  Everything else is still printed, and the exit is 1.
- `rainjob show` indents at most 20 repeats, and cuts a name or a unit short after 200 bytes.
- `rainjob stats` adds each 013011 to the last 001001 before it in the same bulletin. With none,
  or a missing one, it goes in the row `missing`. A station that's a trace has the row `trace`.
- A station loses its row if it has negative rainfall, or a total that can't be kept exactly in
  thousandths. One finer reading is enough, even if another would make up the difference. A station
  number that isn't a whole number of 64 bits gets no row either, with or without rainfall. Standard
  error names each such station once, with the first reason. The other rows are printed, and the exit
  is 1.
- The daily record dates each 013011 by the last 001001, 004001, 004002, 004003 and 008192 before it in
  the same bulletin. Each lasts until the next of its own code, so a correction number carries on past
  a new station. With no correction number, or a missing one, it's 0.
- A reading is left out unless those five are whole numbers of 64 bits, at whatever scale, and give a
  Gregorian date in the years 1 to 9999. So a trace in any of them leaves it out, but a negative station
  or correction doesn't.
- A reading that's left out is counted, unless it's missing and either its correction number is 0, missing
  or not given, or it's padding. It's padding if all that's wrong is a day of 29, 30 or 31 that its month
  doesn't have, so not if its correction number is a trace or a fraction.
- Only the readings with a day's highest correction number count. If all are missing, so is the day.
  Otherwise those that aren't have to agree by exact value, and the one at the finest scale is kept. If
  any two differ, as a trace and zero do, the day is disputed.
- In `rainjob days` and `months`, damage and skipped messages add nothing to the record. The two
  name each disputed day once, even in a month that loses its row, and each message with readings
  left out, every time that it comes. They print all other rows, and exit with 1 if anything was named.
- `rainjob months` counts a day that was never sent as missing, and totals as `stats` does, taking a
  disputed day as missing. Settled rain that would cost a station its row in `stats` costs it only that
  month's, with the reason of the earliest such day. `days` prints that rain like any other.

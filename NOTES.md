# Notes

## Open questions
None.

## Rules that must always hold
1. Missing rainfall, a trace of rain and zero are never mistaken for one another.
2. A real value is never written as the all-ones missing marker. Its field is widened instead.
3. A number comes back exactly as it was written. Nothing is rounded, wrapped or cut down to fit.
4. Tables in which a sequence contains itself, however indirectly, are refused.
5. Tables that are cut inside a line are never accepted.
6. A repeat count beyond the remaining data or the work limit is refused.
7. No message or table, however damaged, crashes or hangs the batch job.
8. A message with any one bit changed, anywhere, is refused.
9. Headings and damage never cost a whole message, wherever they are in the file.
10. Every byte of a file is in just one whole message, heading or reported stretch of damage. A file of
    nothing but whole messages is read as just those messages.
11. One station's readings, however odd, never change or remove another station's entries in the
    record, or its rows.
12. The daily record depends only on which bulletins were added. Their order, and how often each comes,
    never change it.
13. A day's rain is always a reading that was sent for that station and date, exactly. Where the
    readings that count differ, none is chosen.
14. A reading with a correction number other than 0 is never left out in silence, unless it's missing
    and passes for padding.

## Other rules
These are the ones that neither SPEC.md nor README.md gives.

### The text of tables and reports
- A line ends with LF, CR LF or CR, even inside quotes or a comment, and even a comment or a line of blanks
  needs its ending. An empty file has no lines, with or without a byte order mark, so it's accepted.
- The first bad line is the one that's named. Whatever else is wrong with it, it's refused first for
  having no ending, and then for a zero byte.
- In the tables, a byte order mark that isn't at the very start is ordinary text inside a name, a unit or a
  comment, and is refused anywhere else.
- A number never has a comma.
- A row of the tables that's padded with empty cells is refused, as is a blank between a cell's quotes
  and a comma. Blanks at either end of a row are accepted, even next to a quote.
- One bad entry makes the whole tables fail, even if no message uses it.
- Tables are never refused for their size. README.md's limits for 20 MB hold whatever is in them.

### Messages
- One bad code or field makes the whole message fail. So does data after the last field, or a last byte
  whose spare bits aren't zero.
- A repeat has to cover at least one field, and has to end within its own list and any outer repeat.
  Its XX counts a sequence as one code, and includes an inner repeat's codes.
- A repeat's count is an observation. One that's all ones is missing, so it's refused.
- When a count is compared with the bits that are left, those include the last byte's spare bits. A count
  that passes but still can't be met is refused when the data or the steps run out, with the fault for that.
- A change of precision carries on past the end of a sequence or a repetition, but not into the next
  message.
- The writer widens only the elements that need it, by as few bits as will do. Counts and identifiers
  are widened too. Widenings that the caller's codes already have are kept, and take no steps.
- Widening only adds room at the top, so a reading below its field's reference is refused. That includes
  negative rain in a field of the kind `rainfall`.

### The batch job
- `write` stops at the first bad bulletin or line, and doesn't write the bulletin in progress.
- Nothing inside a whole message that's skipped is read, not even another message.
- `show` indents at most 20 repeats, and cuts a name or a unit short after 200 bytes.
- `stats` adds each 013011 to the last 001001 before it in the same bulletin. With none, or a missing
  one, it goes in the row `missing`. A station that's a trace has the row `trace`.
- The rows of `stats` are in the order of their stations' numbers, and then come `trace` and `missing`.
- In `stats`, a station loses its row if it has negative rainfall, or a total that can't be kept exactly
  in thousandths. One finer reading is enough, even if another would make up the difference. A station
  number that isn't a whole number of 64 bits gets no row either, with or without rainfall. Standard
  error names each such station once, with the first reason. The other rows are printed, and the exit
  is 1.
- `months` totals as `stats` does, taking a disputed day as missing. A month that loses its row is named
  with the reason of its earliest such day. `days` prints that rain like any other.
- `days` and `months` name each disputed day once, even in a month that loses its row. They name a
  message with readings left out every time that it comes.

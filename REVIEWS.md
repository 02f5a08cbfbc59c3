# Reviews

## 2027-01-09, at 888b6d5
It found one small bug, and no wrong reading, lost message, crash or slow case outside the known
limits. A is the demo report's first message, B its second, and C the correction in TICKET.md's cases.
All use the demo tables.

### What was tried
- `show`, `stats`, `days` and `months` against a separate model, on 3,000 random files with headings,
  cuts, flipped bits, resends, messages inside messages, ties, corrections and odd dates. A third ran
  under sanitizers. Rows, exits and the positions on standard error all agreed.
- `write` against a separate writer, byte for byte, on 8,000 random tables and lists of codes, with
  widenings, at the exact work limit. What was written was read back, piped from `show` into `write`,
  and refused with one step less.
- Odd tables and numbers, and from C, empty arguments and extreme work limits, units and scales.
- 50 MB of false starts at seven spacings, 500,000 cut messages, 500,000 stations in several orders,
  and the deepest tables. None of those took 2 seconds.

### Bugs
1. **A byte order mark in the middle of the tables is skipped.** This is minor: no reading is wrong.
   - Input: `{ cat demo/tables.csv; printf '\357\273\277013012,rainfall,R,mm,1,0,12\n'; } > t.csv`,
     as from joining two files, and then `rainjob show t.csv /dev/null`.
   - Right answer: line 17 is refused, with exit 1. NOTES.md says that one mark is skipped at the very
     start of the tables, "and nowhere else".
   - What it did: it accepts the tables, with exit 0, and 013012 can be used. It also accepts two marks
     before a first row. The same mark before a comment on line 17 is refused.

### For the owner to decide
Each of these follows the rules as they're written, but could hurt a user.
1. **Short text in place of bulletins looks like a good file.** C's own report (109 bytes), or
   `404 Not Found` and LF, is taken for a heading. `days` prints no rows, says nothing and exits with 0.
   After A and B, that report leaves 682.8 mm uncorrected in the same way. Should a file with a heading
   and no message be reported?
2. **A transfer that breaks off early loses its message in silence.** With A and then just a heading,
   the exit is 0. So it is with A, the first one to four bytes of B, CR LF and C, and when only B's last
   four bytes come between a heading and CR LF. Should a heading need a message after it?
3. **One station's correction number carries on to the next.** Take a bulletin for 2026-02-19 with
   83781, correction 1 and 5 mm, and then 83784 and 682.8 mm with no number of its own. Add C, and
   83784's day is `disputed`. Had 83781's number been 0, it would be 68.2. Should a new station reset
   the number?
4. **Other tables give wrong rain, with exit 0.** With 013011's scale at 2, C reads as 6.82 mm.
5. **`stats` counts a resent day twice, with exit 0.** C twice gives 136.4 mm.
6. **The checksum can be fooled.** Twenty-eight dry days, cut to 42 bytes and followed by a message of
   22, read as 1272.2 mm with exit 0 once the last four of those 42 were chosen to suit. The second
   message was lost. By chance, that's one such cut in four billion.
7. **A message inside a damaged one is read.** C, as the data of a message that was cut short, gave its
   row. The damage around it was reported.
8. **The work limit is for each message.** With hostile tables, 100 messages of 20 bytes took 2.3
   seconds to refuse, so a megabyte of them would take about twenty minutes.
9. **Some headings are damage.** The SOH and ETX bytes that wrap a WMO bulletin are reported, with exit
   1, though every message is read. And a cut message after a heading is reported as "the bytes don't
   begin with RAIN", which hides the cut.

## 2027-01-09, at 5b93efe
A second review of the same code, which looked where the first didn't. It found two very small bugs,
and no wrong reading, lost message, crash or slow case outside the known limits. The first review's bug
and questions are still open. A, B and C are as above.

### What was tried
- `rain_decode` from C against a separate model, on 20,000 random tables and 188,000 messages that the
  writer didn't make. Values, names, depths, repetitions and the line of a bad sequence all agreed.
- `rain_find_messages` on messages with 0 to 5,199 bytes of data at varied offsets, with zlib's
  checksums, and 20,000 numbers to and from text. In all of the above, the input was read-only and
  touched a guard page. A smaller run under valgrind had no bad access or leak.
- Eight threads with 96 KB stacks, sharing tables and listing one record, also under helgrind. The header
  as C99 and C++, and README.md's first commands in a fresh clone.
- Messages of 2 GiB and of 4 GiB less a byte, and A and B after 5 GiB of damage. Positions were right,
  and none took 8 seconds. Ten million observations took 766 MB, which is as README.md says.
- Tables of 10 to 35 MB in several shapes, a circle of 16,384 sequences, the edge of 65,535 codes with and
  without a widening, and a million stations numbered to collide in a hash table. None took over about
  a second.
- The demo tables and report cut at every byte, odd quoting, UTF-16 and Latin-1, swapped arguments,
  folders, pipes, a full or closed output, bulletins inside tar or gzip, and corrections with mistakes.

### Bugs
Both are minor: no reading is wrong.
1. **`show` cuts a name or a unit short at a zero byte,** with no sign that it did.
   - Input: `printf '013011,rainfall,Rain\0fall,m\0m,1,0,12\n' > t.csv`. Write the report
     `bulletin 013011`, `013011 1` with those tables, and `show` the message.
   - Right answer: the whole labels, since NOTES.md has them cut only after 200 bytes. Or else the tables
     are refused, since it says that they're plain text.
   - What it did: it prints `013011 1.0  # Rain (m)`, with exit 0.
2. **A blank next to a cell's quotes is accepted at either end of a row.**
   - Input: `printf '013011,rainfall,Rain,mm,1,0,"12" \n' > t.csv`, and then
     `rainjob show t.csv /dev/null`. A row that begins with a blank and `"013011"` does the same.
   - Right answer: line 1 is refused, with exit 1. NOTES.md says that a blank next to a cell's quotes is
     refused, as it is in the middle of a row. It may be that sentence that should change.
   - What it did: it accepts the tables, with exit 0.

### For the owner to decide
Each of these follows the rules as they're written, but could hurt a user.
1. **A correction that's padded with `missing` erases good days.** After A, send correction 1 for 83784,
   with 2026-02-18 as `missing` and the 19th as 68.2. The 18th's 12.5 mm is withdrawn, with exit 0. A
   sender who corrects one day on a form for the whole month would erase the other days. Should a
   withdrawal be named on standard error?
2. **Tables that are cut inside their last number give wrong rain.** Take the demo's row for 001001, and
   then `013011,rainfall,Rain,mm,1,0,12` without its last digit and line ending. `write` accepts them,
   and writes `bulletin 001001 013011` with 83784 and 30.0 mm. With the demo tables, `stats` reads that
   as 240.7 mm. Both exit with 0. Should the tables' last line need its ending, as a report's does?
3. **A withdrawal that can't be dated is lost in silence.** After A, send C with `missing` for both its
   rain and its year. The false 682.8 mm stays, with exit 0. Should a missing reading that's left out
   be counted when it has a correction number?
4. **A two-digit year makes a day of its own.** After A, send C with year 26. `days` adds a row for
   `0026-02-19` and leaves 682.8 mm uncorrected, with exit 0. Should years before 100 be left out?
5. **Two equal readings for a day in one bulletin count as one.** 5 mm and 5 mm, as from a gauge that's
   read twice a day, give a total of 5.000 in `months`, with exit 0. Unequal ones are named as disputed.

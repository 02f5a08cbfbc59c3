# Reviews

## 2027-01-09, at 888b6d5
It found one small bug, and no wrong reading, lost message, crash or slow case outside the known
limits. A is the demo report's first message, B its second, and C the correction in TICKET.md's cases.
All use the demo tables.

### What was tried
- `show`, `stats`, `days` and `months` against a separate model, on 3,000 random files with headings,
  cuts, flipped bits, resends, messages inside messages, ties, corrections and odd dates. A third ran
  under sanitizers. Rows, exits and the positions on standard error all agreed.
- `write` against a separate writer, byte for byte, on 8,000 random tables and lists of codes, with
  widenings, at the exact work limit. What was written was read back, piped from `show` into `write`,
  and refused with one step less.
- Odd tables and numbers, and from C, empty arguments and extreme work limits, units and scales.
- 50 MB of false starts at seven spacings, 500,000 cut messages, 500,000 stations in several orders,
  and the deepest tables. None of those took 2 seconds.

### Bugs
1. **A byte order mark in the middle of the tables is skipped.** This is minor: no reading is wrong.
   - Input: `{ cat demo/tables.csv; printf '\357\273\277013012,rainfall,R,mm,1,0,12\n'; } > t.csv`,
     as from joining two files, and then `rainjob show t.csv /dev/null`.
   - Right answer: line 17 is refused, with exit 1. NOTES.md says that one mark is skipped at the very
     start of the tables, "and nowhere else".
   - What it did: it accepts the tables, with exit 0, and 013012 can be used. It also accepts two marks
     before a first row. The same mark before a comment on line 17 is refused.

### For the owner to decide
Each of these follows the rules as they're written, but could hurt a user.
1. **Short text in place of bulletins looks like a good file.** C's own report (109 bytes), or
   `404 Not Found` and LF, is taken for a heading. `days` prints no rows, says nothing and exits with 0.
   After A and B, that report leaves 682.8 mm uncorrected in the same way. Should a file with a heading
   and no message be reported?
2. **A transfer that breaks off early loses its message in silence.** With A and then just a heading,
   the exit is 0. So it is with A, the first one to four bytes of B, CR LF and C, and when only B's last
   four bytes come between a heading and CR LF. Should a heading need a message after it?
3. **One station's correction number carries on to the next.** Take a bulletin for 2026-02-19 with
   83781, correction 1 and 5 mm, and then 83784 and 682.8 mm with no number of its own. Add C, and
   83784's day is `disputed`. Had 83781's number been 0, it would be 68.2. Should a new station reset
   the number?
4. **Other tables give wrong rain, with exit 0.** With 013011's scale at 2, C reads as 6.82 mm.
5. **`stats` counts a resent day twice, with exit 0.** C twice gives 136.4 mm.
6. **The checksum can be fooled.** Twenty-eight dry days, cut to 42 bytes and followed by a message of
   22, read as 1272.2 mm with exit 0 once the last four of those 42 were chosen to suit. The second
   message was lost. By chance, that's one such cut in four billion.
7. **A message inside a damaged one is read.** C, as the data of a message that was cut short, gave its
   row. The damage around it was reported.
8. **The work limit is for each message.** With hostile tables, 100 messages of 20 bytes took 2.3
   seconds to refuse, so a megabyte of them would take about twenty minutes.
9. **Some headings are damage.** The SOH and ETX bytes that wrap a WMO bulletin are reported, with exit
   1, though every message is read. And a cut message after a heading is reported as "the bytes don't
   begin with RAIN", which hides the cut.

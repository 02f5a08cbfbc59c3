# rain
A library for C programs that reads and writes table-driven rainfall bulletins, in a simplified
relative of BUFR. A message begins with codes, which expand through your tables into bit fields,
repeated groups and changes of precision. The library decodes a whole message into labeled
observations, and writes new ones, widening a field when an extreme reading needs it. It also keeps a
daily record, in which resent, late and corrected bulletins come to one entry for each station and date,
and finds the whole messages in a file that has headings or damage.

## Try it
    stet release rain.stet --lib c -o dist/c
    cc -O2 -iquote dist/c hosts/c/rainjob.c dist/c/librain.a -pthread -o dist/rainjob

    dist/rainjob write demo/tables.csv demo/february.txt > dist/february.rain
    dist/rainjob show demo/tables.csv dist/february.rain
    dist/rainjob stats demo/tables.csv dist/february.rain

rainjob is a small batch job that keeps the files and the statistics. The last command prints:

    station,wet,dry,trace,missing,total,most
    82331,1,0,0,0,0.040,0.040
    83781,0,1,1,1,trace,trace
    83784,2,0,0,0,695.300,682.800

`days` and `months` take the same arguments as `stats`, and print the daily record and its totals:

    station,date,rain,correction
    82331,2026-02-19,0.04,0
    83781,2026-02-17,0.0,0
    ...

    station,month,wet,dry,trace,missing,disputed,total,most
    82331,2026-02,1,0,0,27,0,0.040,0.040
    83781,2026-02,0,1,1,26,0,trace,trace
    83784,2026-02,2,0,0,26,0,695.300,682.800

## Calling it from C
Start from [hosts/c/example.c](hosts/c/example.c), which builds in the same way.
[hosts/c/example_record.c](hosts/c/example_record.c) keeps a daily record, and
[hosts/c/example_search.c](hosts/c/example_search.c) searches a file. dist/c/rain.h has the details.

| Call | What it does |
|-|-|
| `rain_Tables_parse` | Reads and checks tables. Threads can share the result |
| `rain_decode` | Turns one message into its codes and observations |
| `rain_encode` | Turns codes and readings into one message |
| `rain_find_messages` | Lists a file's whole messages and its damage, with each one's start and size |
| `rain_message_size` | Finds where the message at the start of some bytes ends. It ignores the checksum |
| `rain_DailyRecord_new` | Makes an empty daily record. While one thread adds to it, no other may use it |
| `rain_DailyRecord_add` | Decodes one message into the record, and says how many readings were left out |
| `rain_DailyRecord_entries` | Lists the record's entries, by station number and then date |
| `rain_Problem_message` | Says in words why one of those calls failed |
| `rain_Value_text`, `rain_Value_parse`, `rain_parse_code` | Convert to and from text, with no floats |
| `rain_Amount_units_at` | Gives an amount at another scale, or fails if that wouldn't be exact |
| `rain_Date_days_in_month` | Says how many days an entry's month has |

- A value is `missing`, a `trace`, or an `amount` of units / 10^scale. Any other `kind` aborts.
- A code is a decimal number, so 013011 is `13011`. C would read a leading zero as octal.
- Free each result with its `rain_drop_` function. Observations' names point into the tables.
- Each code takes one step of the **work limit** whenever it's followed. Decoding takes about 80
  bytes for each observation, so choose a limit that you have the memory for. Running out aborts.

## Headings and damage
`show`, `stats`, `days` and `months` read every **whole** message, which is one whose marks, sizes and
checksum are right. They take the one that starts earliest in the file, and go on from its end. If the
tables or the work limit refuse it, it's reported and skipped.

Each unbroken stretch of other bytes, before, between or after those messages, is one of two things.
- It's a **heading** if it has at most 200 bytes, all of them printable ASCII (32 to 126), CR or LF,
  and ends with CR or LF. A heading is passed over in silence.
- Otherwise it's **damage**. Standard error names it once, with the reason why those bytes alone aren't
  a message. Everything else is still printed, and the exit is 1.

Positions count from 0, at the start of the file:

    rainjob: season.rain: skipped 20 bytes at byte 58: the message is cut short

A heading that touches a broken message is part of the same damage. If it comes first, the reason is
that the bytes don't begin with RAIN.

## The daily record
**Dating.** Each rainfall reading (013011) takes the last station (001001), year (004001), month
(004002), day (004003) and correction number (008192) before it in the same bulletin. With no
correction number, or a missing one, that's 0. All five have to be whole numbers of 64 bits, at any
scale, and give a Gregorian date in the years 1 to 9999. Otherwise the reading is left out, and it's
counted as such, unless it's missing and one of these is true:
- Its correction number is 0, missing or not given.
- It's **padding**: all that's wrong is that its day is a 29, 30 or 31 that its month doesn't have.

**Settling.** Only the readings with a day's highest correction number count.
- If all of those are missing, so is the day. That's how a false reading is withdrawn.
- Otherwise the missing ones are ignored. If the rest agree by exact value, the one at the finest scale
  is the day's rain. If any two differ, the day is `disputed` until a higher correction settles it.

**In `rainjob months`,** the five counts add up to the month's days, so a day that was never sent is
missing. A disputed day adds nothing to `total` or `most`. Settled rain that's negative, or a total that
can't be kept exactly in thousandths, costs that station its row for that month.

`days` and `months` name damage, skipped messages, readings that were left out, disputed days and lost
rows on standard error. They print all the other rows, and then exit with 1.

## The format
**Tables** are CSV in UTF-8, as in [demo/tables.csv](demo/tables.csv). Every line needs its ending, even
the last, and even in a C string. A zero byte is refused anywhere, and so is a byte order mark before a
row's code, except for one at the very start of the tables.

An element has a kind, a scale from -18 to 18, a 32-bit reference, and a width of 1 to 56 bits. A field
whose bits are all ones is missing. Otherwise they're a number n:

| Kind | n stands for | Restrictions |
|-|-|-|
| `rainfall` | a trace if it's 0, and otherwise n - 1 units | Its reference is 0 |
| `measure` | n + reference units | |
| `identifier` | n + reference | Its scale is 0 |
| `count` | n | Its scale and reference are 0 |

**Codes** have six digits, FXXYYY, with XX up to 63 and YYY up to 255.

| Code | Meaning |
|-|-|
| 0XXYYY | One field of that element |
| 3XXYYY | The codes of that sequence, which may have any of these but 210YYY |
| 1XXYYY | Repeat the next XX codes YYY times |
| 1XX000, then a count's code | Read that field, and repeat the XX codes after it that many times |
| 201YYY | Add YYY - 128 bits to later fields |
| 202YYY | Add YYY - 128 to their scale. Their reference keeps its number of units |
| 207YYY | Give them YYY more decimals, a reference to match and (10 × YYY + 2) / 3 more bits |
| 210YYY, then an element's code | Make all of that element's fields at least YYY bits wide |

201, 202 and 207 apply only to rainfall and measures. Each lasts until another of its kind replaces
it, or one with YYY = 000 cancels it. 210 pairs come before a message's other codes, and the writer
adds them by itself.

With all of its changes added up, and before any widening, a field has to have 1 to 56 bits, a scale
from -18 to 18 and a reference from -2^56 to 2^56. Otherwise the message is refused.

**A message** is `RAIN`, its whole size in 4 bytes, the number of codes in 2, the codes in 2 each
(2 bits of F, 6 of XX and 8 of YYY), the fields, zeros up to a whole byte, a checksum in 4, and
`7777`. Everything is written highest bit first, and the smallest message has 18 bytes.

The checksum is the CRC-32 of zip and PNG, over every byte before it. `rain_decode` checks the marks
and sizes first, then the checksum, and only then follows any code. The checksum isn't data, so it
adds no room for a repeat's count, and it takes no steps.

## Limits
- **A message doesn't name its tables.** Both sides have to use the same ones. With others, a message
  can give wrong readings with no warning, and its checksum is still right.
- **A day that's sent twice counts twice** in `rainjob stats`. It counts once in `days` and `months`.
- **A withdrawal that's misdated to a 29, 30 or 31 that its month doesn't have passes for padding.** It
  isn't reported, and the false reading stays.
- **The daily record is in memory,** and listing it takes about 180 bytes for each entry. For
  thirty years from 600 stations, `days` and `months` take 1.1 GB and 3 to 7 seconds.
- A file or a report that's cut exactly between two bulletins looks whole, since nothing says how many
  it should have. So do tables that are cut exactly between two lines.
- **A whole message is read even if it lay inside a damaged one.**
- **A message that's cut within its first four bytes can pass for part of a heading,** and is then
  not reported.
- The search takes a whole file in memory, and its list takes 24 bytes for each message or stretch of
  damage.

## What's proved
The proofs cover the library's calls. All that `rainjob` does with their answers, such as adding up
totals and printing rows, is only tested.

The claims on `decode` and `encode` are in [rain.stet](rain.stet). They use the format's rules, which
[src/format.stet](src/format.stet) states for proofs. Those on the daily record are in
[src/record.stet](src/record.stet) and [src/dating.stet](src/dating.stet), those on the search are in
[src/search.stet](src/search.stet), and those on tables are in [src/tables.stet](src/tables.stet).

- **What's written comes back.** If `rain_encode` gives a message, `rain_decode` accepts it with the
  same tables and work limit, and gives every reading back in order: missing as missing, a trace as a
  trace, and a number as exactly that number, zero included.
- **A message with any one bit or byte changed is refused** by `rain_decode`, wherever the change is.
  The fault is `bad_checksum` exactly when the marks and sizes are right and the checksum isn't.
- **The bytes hold the readings,** at the widths that the message declares. A field is all ones only
  if its reading is missing.
- **`rain_decode` follows the format's rules on any bytes.** It accepts just the messages that they
  do, and gives the same codes and values, with each element's name and unit from the tables.
- **`rain_encode` accepts good readings.** It refuses them only if:
  - the codes or a repeat's count break the format's rules or the work limit
  - the readings don't match the fields
  - a reading is too fine or too low for its field, needs over 56 bits, or is a trace outside rainfall
  - once it's widened, the message would have over 65,535 codes, or take 4 GiB or more.
- **A repeat's count is refused at once exactly when it's more than the bits or the steps that are
  left.** For the writer, it's the readings or the steps. A message gives no more observations than
  the work limit, or than it has bits.
- **A change of precision is exact.** It gives a field the width, scale and reference above, and is
  refused just when one of them is beyond its limit. If 207YYY is the only change, a field that isn't
  refused still holds every number that the tables gave it room for.
- **Circular tables are refused.** In tables that are accepted, no sequence contains itself, however
  indirectly. The check for that never finds a circle where there's none.
- **Tables that are cut inside a line are never accepted,** and nor are tables with a zero byte.
- **No tables, message or file crashes the library or makes it loop forever,** as long as memory lasts.
  That covers `rain_Tables_parse`, `rain_decode`, `rain_find_messages`, and adding to a record and
  listing it. It holds for `rain_encode` too, on any codes and readings, except that a value whose
  `kind` is none of the three aborts.
- **Headings and damage never cost a whole message.** `rain_find_messages` lists each one, wherever it
  is in the file, unless another whole message starts earlier and overlaps it. It lists nothing else as
  a message, and a file of nothing but whole messages gives just those.
- **Every byte of a file is in just one listed message, heading or listed stretch of damage.** The list
  is in order. Each unbroken stretch of damage is listed once, with the reason that `rain_decode` gives
  for those bytes alone. A stretch that meets the rule for a heading is never listed, even if it's
  really a short report or a scrap of a message.
- **The daily record follows the rules of dating and settling above.** It accepts just the messages
  that `rain_decode` does, gives the exact number of readings left out, and is unchanged by a message
  that it refuses. It lists one entry for each station and date that has a dated reading, and no
  others, in order.
- **A correction is never left out in silence.** If `rain_DailyRecord_add` counts no readings left out,
  each one whose correction number isn't 0 or missing was added, unless it's missing and passes for
  padding.
- **A record's entries depend only on which bulletins were added,** and not on their order or how often
  each came. A station's entries depend only on the readings that were dated to that station. But within
  a bulletin, a date or correction number that was given for one station carries on to the next.
- **A day's rain is a reading that was sent for that station and date,** exactly. Every other reading
  with that day's highest correction number is equal to it, or missing.
- `rain_Amount_units_at` gives the exact answer, and fails only if that isn't a whole number of 64 bits.
- As text, only a missing value is `missing`, and only a trace is `trace`, in both directions.

The proofs are of the Stet source, and assume the claims of Stet's own packages. None of these rules
rests on checking an answer at run time.

## What's only tested
- That the format's rules in src/format.stet are the ones on this page. The library is compared with
  messages worked by hand, and with a separate plain reader on random tables and messages.
- That wider damage is refused, as when a message is cut short and another ends where it would have.
  About one such accident in four billion has the right checksum by chance. The search then takes the
  two for one whole message.
- Which reason is given when a message's marks or sizes are wrong, such as "cut short".
- Turning the tables' rows into entries and looking those up, and that good tables are accepted. The
  proofs hold for whatever entries were read. That a stray byte order mark is refused is only tested too,
  as is the reason that's given for a cut line or a zero byte.
- That tables of 20 MB are read or refused in under 150 MB and a second. They're tried with long runs of
  ten kinds in nine places, and with the deepest repeats. The worst take about 65 MB and 0.3 seconds.
- The check, before any data is read, that a list's codes are known and that each repeat has a whole
  group with a field. The format's rules call that check as it is, so a slip in it could refuse a good
  list or let a bad one past. It's compared with a plain version on every list of up to five codes,
  out of twelve.
- An observation's depth and repetition, where a problem is said to be in the tables or the readings,
  and that a message has no more widenings than it needs.
- How long a call takes. One message of 3 million readings is written and read back, and so is one
  that's 16,384 sequences deep. Thirty years from 600 stations go through `days` and `months`, shuffled.
  100 MB of false starts that all reach the same end mark go through `stats`, in about two seconds.
- A number's digits as text, and the C programs, which run under sanitizers, on damaged files too.
  That includes refusing a report that's cut inside a line, and that one station's odd reading leaves
  the other stations' rows alone. It also includes all that `days` and `months` print and report, and
  so the monthly counts and totals, which the job works out from the record's entries. That the four
  commands read each message that the search lists, and report its damage, is only tested too.

## What's checked at run time
A value from C is checked as it comes in, and one whose `kind` is none of the three aborts. So
does a date that isn't real.

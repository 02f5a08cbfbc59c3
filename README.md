# rain
Rain is a library for C programs that reads and writes rainfall bulletins, in a simplified relative of
the weather format BUFR. Each bulletin travels as one binary message, which begins with a list of codes.
Your tables say which fields those codes stand for. Missing rainfall, a trace of rain and zero are kept
apart, and every number comes back exactly as it was written.

The library comes with a batch job, `rainjob`. That writes a text report as messages, and turns a file of
messages into statistics, or into a daily record in which resent, late and corrected bulletins come to
one entry for each station and date.

## Try it
You need Stet and a C compiler. Run these in this folder to build the library and the job.

```sh
stet release rain.stet --lib c -o dist/c
cc -O2 -iquote dist/c hosts/c/rainjob.c dist/c/librain.a -pthread -o dist/rainjob
```

Then write [the demo's report](demo/february.txt) as messages, and read those back in three ways.

```console
$ dist/rainjob write demo/tables.csv demo/february.txt > dist/february.rain
$ dist/rainjob stats demo/tables.csv dist/february.rain
station,wet,dry,trace,missing,total,most
82331,1,0,0,0,0.040,0.040
83781,0,1,1,1,trace,trace
83784,2,0,0,0,695.300,682.800
$ dist/rainjob days demo/tables.csv dist/february.rain
station,date,rain,correction
82331,2026-02-19,0.04,0
83781,2026-02-17,0.0,0
83781,2026-02-18,trace,0
83781,2026-02-19,missing,0
83784,2026-02-18,12.5,0
83784,2026-02-19,682.8,0
$ dist/rainjob months demo/tables.csv dist/february.rain
station,month,wet,dry,trace,missing,disputed,total,most
82331,2026-02,1,0,0,27,0,0.040,0.040
83781,2026-02,0,1,1,26,0,trace,trace
83784,2026-02,2,0,0,26,0,695.300,682.800
```

## Using the job
Every command takes the tables and one file, and prints to standard output.

| Command | What it does |
|-|-|
| `write` | It turns a report into one message for each bulletin. |
| `show` | It prints each message as a report, with the names and units in comments. |
| `stats` | It counts each station's wet, dry, trace and missing readings, and gives their total and the largest. |
| `days` | It prints the daily record, with each day's highest correction number. |
| `months` | It counts and totals the daily record's days, by station and month. |

The job exits with 0 if it had nothing to complain of, with 1 if it complained on standard error, and
with 2 if its arguments were wrong.

### Writing a report
A report is a text file. A line of the word `bulletin` and some [codes](#codes) begins a bulletin. Each
line after that is a reading, which is a code and a value. There has to be one for each field that the
codes stand for, in order, and that includes each count that a repeat takes from the data. A value is
`missing`, `trace`, or a number with a decimal point if it needs one. Blanks or tabs separate the words,
and `#` begins a comment.

This report gives a station, a year and a month (301011), and then repeats a day and its rain twice
(102002). The demo's tables have room for 409.3 mm, so the writer widens the rain's field (210013).

```console
$ cat > dist/report.txt <<'END'
bulletin 001001 301011 102002 004003 013011
001001 83784
004001 2026
004002 2
004003 18
013011 trace
004003 19
013011 682.8  # This was a storm.
END
$ dist/rainjob write demo/tables.csv dist/report.txt > dist/report.rain
$ dist/rainjob show demo/tables.csv dist/report.rain
bulletin 210013 013011 001001 301011 102002 004003 013011
001001 83784  # Station
004001 2026  # Year
004002 2  # Month
  004003 18  # Day
  013011 trace  # Precipitação (mm)
  004003 19  # Day
  013011 682.8  # Precipitação (mm)
```

### Writing the tables
The tables are one CSV file in UTF-8, such as [demo/tables.csv](demo/tables.csv). It has no row of column
names, and blank lines and those that begin with `#` are skipped. Each row is either an **element**,
which is one field, or a **sequence**, which stands for a list of codes with blanks between them.

```csv
# code,kind,name,unit,scale,reference,width
012101,measure,Temperature,°C,1,-200,10
013011,rainfall,Rain,mm,1,0,12

# code,sequence,name,codes
302001,sequence,Weather,012101 013011
```

An element's name and unit are just labels. Its scale, from -18 to 18, is how many decimals it has, so at
scale 1 its units are tenths. Its reference, a signed 32-bit number of those units, is its lowest
value. Its width is 1 to 56 bits. A field whose bits are all ones is missing. Otherwise they're a number
n, whose meaning depends on the kind.

| Kind | n stands for | Restrictions |
|-|-|-|
| `rainfall` | a trace if it's 0, and otherwise n - 1 units | Its reference is 0 |
| `measure` | n + reference units | |
| `identifier` | n + reference | Its scale is 0 |
| `count` | n | Its scale and reference are 0 |

In tables and reports alike, every line needs its ending, even the last, since without one it may have
been cut short. A zero byte is refused anywhere. A byte order mark is skipped only at the very start.

### Setting the work limit
Each code takes one step whenever it's followed, and a message that needs more steps than the **work
limit** is refused. The job allows 1,000,000 steps for each message, and has no limit for a whole file.
To allow more or fewer, set WORK_LIMIT in the environment to a whole number.

```console
$ WORK_LIMIT=5 dist/rainjob write demo/tables.csv dist/report.txt
rainjob: dist/report.txt: bulletin at line 1: code 102002: the repeat's count is beyond the work limit
```

### Headings and damage
`show`, `stats`, `days` and `months` read every **whole** message, which is one whose marks, sizes and
checksum are right. They take the one that starts earliest in the file, and go on from its end. If the
tables or the work limit refuse it, it's reported and skipped.

Each unbroken stretch of other bytes, before, between or after those messages, is one of two things.
- It's a **heading** if it has at most 200 bytes, all of them printable ASCII (32 to 126), CR or LF,
  and ends with CR or LF. A heading is passed over in silence.
- Otherwise it's **damage**. Standard error names it once, with the reason why those bytes alone aren't
  a message. Everything else is still printed, and the exit is 1.

Positions count from 0, at the start of the file. Here the demo's second message is cut short.

```console
$ head -c 78 dist/february.rain > dist/cut.rain
$ dist/rainjob stats demo/tables.csv dist/cut.rain
rainjob: dist/cut.rain: skipped 20 bytes at byte 58: the message is cut short
station,wet,dry,trace,missing,total,most
83781,0,1,1,1,trace,trace
83784,2,0,0,0,695.300,682.800
```

A heading or a second broken message that touches a broken message is part of the same damage. If a
heading comes first, the reason is that the bytes don't begin with RAIN.

### The daily record
Each rainfall reading (013011) is **dated** by the last station (001001), year (004001), month
(004002), day (004003) and correction number (008192) before it in the same bulletin. With no
correction number, or a missing one, that's 0. All five have to be whole numbers of 64 bits, at any
scale, and give a Gregorian date in the years 1 to 9999. Otherwise the reading is left out, and it's
counted as such, unless it's missing and one of these is true:
- Its correction number is 0, missing or not given.
- It's **padding**: all that's wrong is that its day is a 29, 30 or 31 that its month doesn't have.

Each day is then **settled** from just the readings with its highest correction number.
- If all of those are missing, so is the day. That's how a false reading is withdrawn.
- Otherwise the missing ones are ignored. If the rest agree by exact value, the one at the finest scale
  is the day's rain. If any two differ, as a trace and zero do, the day is `disputed` until a higher
  correction settles it.

In `months`, the five counts add up to the month's days, so a day that was never sent is
missing. A disputed day adds nothing to `total` or `most`. Settled rain that's negative, or a total that
can't be kept exactly in thousandths, costs that station its row for that month.

`days` and `months` name damage, skipped messages, readings that were left out, disputed days and lost
rows on standard error. They print all the other rows, and then exit with 1.

## Calling it from C
Start from [hosts/c/example.c](hosts/c/example.c), which builds in the same way.
[hosts/c/example_record.c](hosts/c/example_record.c) keeps a daily record, and
[hosts/c/example_search.c](hosts/c/example_search.c) searches a file. dist/c/rain.h has the details.

| Call | What it does |
|-|-|
| `rain_Tables_parse` | Reads and checks tables. Threads can share the result |
| `rain_decode` | Turns one message into its codes and observations |
| `rain_encode` | Turns codes and readings into one message |
| `rain_find_messages` | Lists a file's whole messages and its damage, with each one's start and size |
| `rain_message_size` | Gives the size of the message that some bytes begin with, without testing its checksum |
| `rain_DailyRecord_new` | Makes an empty daily record. While one thread adds to it, no other may use it |
| `rain_DailyRecord_add` | Decodes one message into the record, and says how many readings were left out |
| `rain_DailyRecord_entries` | Lists the record's entries, by station number and then date |
| `rain_Problem_message` | Says in words why one of those calls failed |
| `rain_Value_text`, `rain_Value_parse`, `rain_parse_code` | Convert to and from text, with no floats |
| `rain_Amount_units_at` | Gives an amount at another scale, or fails if that wouldn't be exact |
| `rain_Date_days_in_month` | Says how many days an entry's month has |

- A value is `missing`, a `trace`, or an `amount` of units / 10^scale.
- A code is a decimal number, so 013011 is `13011`. C would read a leading zero as octal.
- Tables need their last line ending, even in a C string.
- Free each result with its `rain_drop_` function. Observations' names point into the tables.
- Decoding takes about 80 bytes for each observation, so choose a work limit that you have the memory
  for. Running out of memory aborts the program.
- Values and dates are checked at run time, as they come in. A value whose `kind` is none of the three
  aborts the program, and so does a date that isn't real.

## The format
### Codes
A code has six digits, FXXYYY, with XX up to 63 and YYY up to 255.

| Code | Meaning |
|-|-|
| 0XXYYY | One field of that element |
| 3XXYYY | The codes of that sequence, which may have any of these but 210YYY |
| 1XXYYY | Repeat the next XX codes YYY times |
| 1XX000, then a count's code | Read that field, and repeat the XX codes after it that many times |
| 201YYY | Add YYY - 128 bits to later fields |
| 202YYY | Add YYY - 128 to their scale. Their reference keeps its number of units |
| 207YYY | Give them YYY more decimals, a reference to match and (10 × YYY + 2) / 3 more bits |
| 210YYY, then an element's code | Make all of that element's fields at least YYY bits wide |

201, 202 and 207 apply only to rainfall and measures. Each lasts until another of its kind replaces
it, or one with YYY = 000 cancels it. 210 pairs come before a message's other codes, and the writer
adds them by itself.

With all of its changes added up, and before any widening, a field has to have 1 to 56 bits, a scale
from -18 to 18 and a reference from -2^56 to 2^56. Otherwise the message is refused.

### Messages
A message is `RAIN`, its whole size in 4 bytes, the number of codes in 2, the codes in 2 each
(2 bits of F, 6 of XX and 8 of YYY), the fields, zeros up to a whole byte, a checksum in 4, and
`7777`. Everything is written highest bit first, and the smallest message has 18 bytes.

The checksum is the CRC-32 of zip and PNG, over every byte before it. `rain_decode` checks the marks
and sizes first, then the checksum, and only then follows any code. The checksum isn't data, so it
adds no room for a repeat's count, and it takes no steps.

## Limits
These can give you a wrong or incomplete answer with no complaint, and the job exits with 0.
- A message doesn't name its tables, so both sides have to use the same ones. With others, a message can
  give wrong readings, and its checksum is still right.
- A correction number carries on to later stations in its bulletin, so a false reading there can outrank
  its own correction. A date carries on in the same way.
- A correction that gives `missing` for the other days of the month withdraws their readings.
- A withdrawal that's misdated to a 29, 30 or 31 that its month doesn't have passes for padding, and the
  false reading stays.
- A two-digit year is a year of its own, so 26 doesn't correct 2026.
- Two equal readings for one day count as one in the daily record, so a gauge that's read twice a day has
  to be sent as a daily total.
- A day that's sent twice counts twice in `stats`. It counts once in `days` and `months`.
- Short text such as `404 Not Found`, or a heading whose message never came, passes as a heading. A
  message that's cut within its first four bytes can pass for part of one too.
- A file or a report that's cut exactly between two bulletins looks whole, since nothing says how many it
  should have. So do tables that are cut exactly between two lines.
- A message that's cut short is taken for a whole one if another ends just where it would have, and the
  checksum happens to be right. That's about one such accident in four billion.

A whole message is read even if it lay inside a damaged one, though the damage around it is reported.

These limits are on time and memory.
- The work limit is for each message, so hostile tables can make a large file slow.
- The daily record is in memory, and listing it takes about 180 bytes for each entry. For thirty years
  from 600 stations, `days` and `months` take 1.1 GB and 3 to 7 seconds.
- The search takes a whole file in memory, and its list takes 24 bytes for each message or stretch of
  damage.

## What's proved and what's only tested
The proofs are about the library's Stet source, and assume the claims of Stet's own packages. None of
them rests on checking an answer at run time. To run all the proofs and tests, run `stet prove --thorough`
and then `stet test --thorough --scripts`.

### Tables
These are proved, by the claims in [src/tables.stet](src/tables.stet) and
[src/code_lists.stet](src/code_lists.stet).
- In tables that are accepted, no sequence contains itself, however indirectly. The check for that never
  finds a circle where there's none.
- Tables that are cut inside a line are never accepted, and nor are tables with a zero byte.

It's only tested that good tables are accepted, that their rows become the right entries, and that those
are looked up correctly. The other proofs hold for whatever entries were read. The refusal of a stray byte
order mark is only tested too, as are the line and the reason that are given for a bad row.

### Writing and reading a message
These are proved, by the claims in [rain.stet](rain.stet) and those that they rest on. The format's rules
are the ones that [src/format.stet](src/format.stet) states.
- If `rain_encode` gives a message, `rain_decode` accepts it with the same tables and work limit, and gives
  every reading back in order. Missing comes back as missing, a trace as a trace, and a number as exactly
  that number, zero included.
- The message holds those readings at the widths that it declares, and a field is all ones only if its
  reading is missing.
- On any bytes, `rain_decode` accepts just the messages that the format's rules do. It gives the same codes
  and values, with each element's name and unit from the tables.
- `rain_encode` refuses readings only for one of these reasons.
  - The codes or a repeat's count break the format's rules or the work limit.
  - The readings don't match the fields.
  - A reading is too fine or too low for its field, needs over 56 bits, or is a trace outside rainfall.
  - Once it's widened, the message would have over 65,535 codes, or take 4 GiB or more.
- A repeat's count is refused at once exactly when it's more than the bits or the steps that are left. For
  the writer, it's the readings or the steps. A message gives no more observations than the work limit,
  or than it has bits.
- A change of precision gives a field exactly the width, scale and reference above, and is refused just
  when one of them is beyond its limit. If 207YYY is the only change, a field that isn't refused still
  holds every number that the tables gave it room for.

These are only tested.
- The rules in src/format.stet are the ones on this page. The library is compared with messages worked by
  hand, and with a separate plain reader on random tables and messages.
- Before any data is read, a list's codes are checked to be known, and each repeat to have a whole group
  with a field. The format's rules call that check as it is, so a slip in it could refuse a good list or
  let a bad one past. It's compared with a plain version on every list of up to five codes, out of twelve.
- An observation has the right depth and repetition, a problem points to the right reading, and a message
  has no more widenings than it needs.

### Damage and headings
These are proved, by the claims in [rain.stet](rain.stet) and [src/search.stet](src/search.stet).
- `rain_decode` refuses a message with any one bit or byte changed, wherever the change is. The fault is
  `bad_checksum` exactly when the marks and sizes are right and the checksum isn't.
- `rain_find_messages` lists every whole message, wherever it is in the file, unless another whole message
  starts earlier and overlaps it. It lists nothing else as a message, and a file of nothing but whole
  messages gives just those.
- Every byte of a file is in just one listed message, heading or listed stretch of damage, and the list is
  in order. Each unbroken stretch of damage is listed once, with the reason that `rain_decode` gives for
  those bytes alone. A stretch that meets the rule for a heading is never listed.

It's only tested that wider damage is refused, as when a message is cut short and another ends where it
would have. So is the choice of reason, such as "cut short", when a message's marks or sizes are wrong.

### The daily record
These are proved, by the claims in [src/record.stet](src/record.stet) and [src/dating.stet](src/dating.stet).
- The record dates and settles readings by the rules above. It accepts just the messages that `rain_decode`
  does, counts the readings left out as those rules say, and is unchanged by a message that it refuses.
- It lists one entry for each station and date that has a dated reading, and no others, in order.
- If `rain_DailyRecord_add` counts no readings left out, then each one whose correction number isn't 0 or
  missing was added, unless it's missing and passes for padding.
- The entries depend only on which bulletins were added, and not on their order or how often each came. A
  station's entries depend only on the readings that were dated to that station.
- Unless a day is disputed, its rain is exactly a reading that was sent for that station and date. Every
  other reading with that day's highest correction number is equal to it, or missing.

The monthly counts and totals are the job's own work, so they're only tested.

### Numbers and text
It's proved, in [src/value.stet](src/value.stet), that `rain_Amount_units_at` gives the exact answer, and
fails only if that isn't a whole number of 64 bits. It's also proved that only a missing value has the text
`missing`, and only a trace has `trace`, in both directions. A number's digits are only tested.

### Crashes, time and memory
It's proved that no tables, message or file crashes the library or makes it loop forever, as long as memory
lasts. That covers `rain_Tables_parse`, `rain_decode`, `rain_find_messages`, and adding to a record and
listing it. It holds for `rain_encode` too, on any codes and readings, except that a value whose `kind` is
none of the three aborts.

How much time and memory a call takes is only tested.
- Tables of 20 MB are read or refused in under 150 MB and a second. They're tried with long runs of ten
  kinds in nine places, and with the deepest repeats. The worst take about 65 MB and 0.3 seconds.
- One message of 3 million readings is written and read back, and so is one that's 16,384 sequences deep.
- Thirty years from 600 stations go through `days` and `months`, shuffled.
- 100 MB of false starts that all reach the same end mark go through `stats`, in about two seconds.

### The batch job
Nothing about `rainjob` or the other C programs is proved. The scripts in [test/](test) run them under
sanitizers, on damaged files too. They test how a report is read, that each message which the search lists
is read or reported, that one station's odd reading leaves the other rows alone, and what each command
prints and exits with.

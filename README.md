# rain
A library for C programs that reads and writes table-driven rainfall bulletins, in a simplified
relative of BUFR. A message begins with codes, which expand through your tables into bit fields,
repeated groups and changes of precision. The library decodes a whole message into labeled
observations, and writes new ones, widening a field when an extreme reading needs it.

## Try it
    stet release rain.stet --lib c -o dist/c
    cc -O2 -iquote dist/c hosts/c/rainjob.c dist/c/librain.a -pthread -o dist/rainjob

    dist/rainjob write demo/tables.csv demo/february.txt > dist/february.rain
    dist/rainjob show demo/tables.csv dist/february.rain
    dist/rainjob stats demo/tables.csv dist/february.rain

rainjob is a small batch job that keeps the files and the statistics. The last command prints:

    station,wet,dry,trace,missing,total,most
    82331,1,0,0,0,0.040,0.040
    83781,0,1,1,1,trace,trace
    83784,2,0,0,0,695.300,682.800

## Calling it from C
Start from [hosts/c/example.c](hosts/c/example.c), which builds in the same way. dist/c/rain.h has
the details.

| Call | What it does |
|-|-|
| `rain_Tables_parse` | Reads and checks tables. Threads can share the result |
| `rain_decode` | Turns one message into its codes and observations |
| `rain_encode` | Turns codes and readings into one message |
| `rain_message_size` | Finds where a message ends, in a file that has several |
| `rain_Problem_message` | Says in words why one of those calls failed |
| `rain_Value_text`, `rain_Value_parse`, `rain_parse_code` | Convert to and from text, with no floats |
| `rain_Amount_units_at` | Gives an amount at another scale, or fails if that wouldn't be exact |

- A value is `missing`, a `trace`, or an `amount` of units / 10^scale. Any other `kind` aborts.
- A code is a decimal number, so 013011 is `13011`. C would read a leading zero as octal.
- Free each result with its `rain_drop_` function. Observations' names point into the tables.
- Each code takes one step of the **work limit** whenever it's followed. Decoding takes about 80
  bytes for each observation, so choose a limit that you have the memory for. Running out aborts.

## The format
**Tables** are CSV in UTF-8, as in [demo/tables.csv](demo/tables.csv). An element has a kind, a
scale from -18 to 18, a 32-bit reference, and a width of 1 to 56 bits. A field whose bits are all
ones is missing. Otherwise they're a number n:

| Kind | n stands for | Restrictions |
|-|-|-|
| `rainfall` | a trace if it's 0, and otherwise n - 1 units | Its reference is 0 |
| `measure` | n + reference units | |
| `identifier` | n + reference | Its scale is 0 |
| `count` | n | Its scale and reference are 0 |

**Codes** have six digits, FXXYYY, with XX up to 63 and YYY up to 255.

| Code | Meaning |
|-|-|
| 0XXYYY | One field of that element |
| 3XXYYY | The codes of that sequence, which may have any of these but 210YYY |
| 1XXYYY | Repeat the next XX codes YYY times |
| 1XX000, then a count's code | Read that field, and repeat the XX codes after it that many times |
| 201YYY | Add YYY - 128 bits to later fields |
| 202YYY | Add YYY - 128 to their scale. Their reference keeps its number of units |
| 207YYY | Give them YYY more decimals, a reference to match and (10 × YYY + 2) / 3 more bits |
| 210YYY, then an element's code | Make all of that element's fields at least YYY bits wide |

201, 202 and 207 apply only to rainfall and measures. Each lasts until another of its kind replaces
it, or one with YYY = 000 cancels it. 210 pairs come before a message's other codes, and the writer
adds them by itself.

With all of its changes added up, and before any widening, a field has to have 1 to 56 bits, a scale
from -18 to 18 and a reference from -2^56 to 2^56. Otherwise the message is refused.

**A message** is `RAIN`, its whole size in 4 bytes, the number of codes in 2, the codes in 2 each
(2 bits of F, 6 of XX and 8 of YYY), the fields, zeros up to a whole byte, and `7777`. Everything is
written highest bit first. There's no checksum.

## What's proved
- When the writer accepts its readings, the bits that it chooses for each one fit the field, after
  any widening, and are all ones only if the reading is missing. The reader's rule for that field
  turns them back into the reading: missing as missing, a trace as a trace, and a number as exactly
  that number, zero included.
- A change of precision gives a field exactly the width, scale and reference above, and is refused
  just when one of them is beyond its limit. Under 207YYY, a field still holds every number that it
  could before.
- When `rain_Amount_units_at` succeeds, its answer is exact.
- Tables in which a sequence contains itself, however indirectly, are refused, and no others are
  called circular.
- `rain_Tables_parse`, `rain_decode` and `rain_encode` end without a panic on any tables, message,
  codes or readings, as long as memory lasts. A message gives no more observations than the work limit, or than it has bits.
- The check on a repeat's count refuses it exactly when it's more than the room or the steps that are
  left. Working out that room is only tested.

## What's only tested
- Expanding the codes, packing the bits and recording the widenings, and so the round trip of a whole
  message, and that good input is accepted. These are compared with messages worked by hand, and
  with a separate plain reader on random tables and messages.
- Reading the tables' rows.
- Values as text, and the C programs, which run under sanitizers. One message of 3 million readings
  is written and read back. The refusal of a message of 4 GiB isn't tested.

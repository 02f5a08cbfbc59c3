// Compares the record with a plain model, which keeps every reading and settles a day when asked.

import random
import ../rain { encode }
import ./code { Code }
import ./encoder { Reading }
import ./samples { amount }
import ./value { Value }

// With these, any field can have a fraction, a negative number or a trace.
fn loose_tables() -> Tables {
  Tables.parse("""
    001001,measure,Station,,1,-100,17
    004001,measure,Year,,1,-100,17
    004002,rainfall,Month,,1,0,8
    004003,identifier,Day,,0,0,6
    008192,measure,Correction,,1,-100,8
    013011,rainfall,Rainfall,mm,1,0,12

    """)
}

// A field's code, and its value as text. Rainfall is sent with as many decimals as it has, from 1
// to 3.
data TextField { code: Code, text: Str }

fn message_of(tables: Tables, fields: [TextField]) -> List<u8> {
  var codes = List<Code>(), readings = List<Reading>()
  for TextField { code, text } in fields {
    value = Value.parse(text) else panic("that isn't a value")
    extra = if value is :amount(number) { max(number.scale - 1, 0) } else { 0 }
    codes.extend([207_000 + u32(extra), code])
    readings.push(Reading { code, value })
  }

  encode(tables, codes, readings, 1000)
}

// ## The model
// It works on the fields' text.

data Sent { station: Int, date: (Int, Int, Int), correction: Int, text: Str }

fn last_text(fields: [TextField], code: Code) -> Str {
  fields.last_where(field => field.code == code)?.text else "missing"
}

fn plain_dated(before: [TextField], text: Str) -> Sent? {
  station = try last_text(before, 1001).to_int()
  year = try last_text(before, 4001).to_int()
  month = try last_text(before, 4002).to_int()
  day = try last_text(before, 4003).to_int()
  correction = try last_text(before, 8192).replace("missing", "0").to_int()

  is_leap = year % 400 == 0 or (year % 4 == 0 and year % 100 != 0)
  lengths = [31, if is_leap { 29 } else { 28 }, 31, 30, 31, 30, 31, 31, 30, 31, 30, 31]
  if not (1 <= year <= 9999 and 1 <= day <= try lengths.get(month - 1)) { return none }
  Sent { station, date: (year, month, day), correction, text }
}

// Whether a reading that can't be dated is reported. Padding would be dated if it were on the 1st.
fn plain_is_counted(before: [TextField], text: Str) -> Bool {
  if text != "missing" { return true }
  if last_text(before, 8192) is "0" | "missing" { return false }
  if last_text(before, 4003) is not "29" | "30" | "31" { return true }
  plain_dated(before + [TextField { code: 4003, text: "1" }], text) is none
}

fn plain_entries(sent: [Sent]) -> List<Text> {
  var days = sent.map(each => (each.station, each.date)).sorted()
  days.dedup()
  days.map(((station, date)) => {
    all = sent.filter(each => each.station == station and each.date == date)
    highest = all.map(each => each.correction).max() else panic("a day has a reading")
    counted = all.filter(each => each.correction == highest and each.text != "missing")
    longest = counted.max_by(each => each.text.size)?.text else "missing"
    agree = counted.all(each => each.text.trim_chars("0") == longest.trim_chars("0"))
    "{station} {date} {if agree { longest } else { "disputed" }} {highest}"
  })
}

// ## The comparison

fn describe(entry: DailyEntry) -> Text {
  Date { year, month, day } = entry.date
  rain = if entry.rain is :settled(value) { value.text() } else { "disputed" }
  "{entry.station} {(year, month, day)} {rain} {entry.correction}"
}

// There are few good values, so that readings often meet on one day.
fn random_field(edit rng: random.Rng, code: Code) -> TextField {
  (good, odd) = match code {
    1001 => ("7 10", "-3 7.5 missing")
    4001 => ("2024", "0 1 2000 2100 9999 10000 2024.5 missing")
    4002 => ("2", "0 1 12 13 trace missing")
    4003 => ("28 29", "0 1 30 31 32 missing")
    8192 => ("0 1 missing", "-1 2 0.5")
    else => ("12.5 12.50 12.500 missing", "0.0 0.00 1.25 12.501 trace")
  }

  choices = (if rng.below(6) == 0 { odd } else { good }).words().list()
  TextField { code, text: choices[rng.below(choices.size)] }
}

fn random_bulletin(edit rng: random.Rng) -> List<TextField> {
  codes: [Code; 8] = [1001, 4001, 4002, 4003, 8192, 13_011, 13_011, 13_011]
  var fields = List<TextField>()
  for code in codes[..4] {
    if rng.below(12) > 0 { fields.push(random_field(edit rng, code)) }
  }

  for _ in 0..rng.below(12) {
    code = codes[rng.below(codes.size)]
    fields.push(random_field(edit rng, code))
  }

  fields
}

test "the record agrees with the model, whatever the bulletins' order and however often each comes" {
  tables = loose_tables()
  var rng = random.new(1), disputes = 0
  for _ in 0..300 {
    var record = DailyRecord(), sent = List<Sent>(), messages = List<List<u8>>()
    for _ in 0..rng.below(10) {
      fields = random_bulletin(edit rng)
      var left_out = 0
      for at, field in fields {
        if field.code != 13_011 { continue }
        match plain_dated(fields[..at], field.text) {
          some(reading) => sent.push(reading)
          none => left_out += Int(plain_is_counted(fields[..at], field.text))
        }
      }

      message = message_of(tables, fields)
      expect record.add(tables, message, 1000) == left_out
      expect record.entries().map(describe) == plain_entries(sent)
      messages.grow_by(1 + rng.below(3), message)
    }

    var other = DailyRecord()
    rng.shuffle(edit messages)
    for message in messages { _ = other.add(tables, message, 1000) }
    expect other.entries() == record.entries()
    disputes += record.entries().count(entry => entry.rain is :disputed)
  }

  expect disputes > 50
}

test "a missing reading is counted as the model says, whatever is wrong with its numbers" {
  tables = loose_tables()
  month = each("2", "4", "12", "13", "trace")
  day = each("0", "28", "29", "30", "31", "32", "missing")
  for station in ["7", "7.5", "missing"] {
    for year in ["2024", "2100", "0", "10000", "missing"] {
      for correction in ["0", "missing", "1", "-1", "0.5"] {
        numbers = [
          (1001, station),
          (4001, year),
          (4002, month),
          (4003, day),
          (8192, correction),
        ].map(((code, text)) => TextField { code: u32(code), text })
        message = message_of(tables, numbers + [TextField { code: 13_011, text: "missing" }])
        is_lost = plain_dated(numbers, "missing") is none and plain_is_counted(numbers, "missing")
        var record = DailyRecord()
        expect record.add(tables, message, 1000) == Int(is_lost)
      }
    }
  }
}

test "a message that's refused adds nothing, not even the readings before its fault" {
  tables = loose_tables()
  codes: List<Code> = [1001, 4001, 4002, 4003, 13_011, 13_011]
  message = encode(tables, codes, codes.map(code => Reading { code, value: amount(1, 0) }), 6)

  var record = DailyRecord()
  expect record.add(tables, message, 5) fails Problem { fault: :work_limit_reached, .. }
  expect record.entries().is_empty()
  expect record.add(tables, message, 6) == 0
  expect record.entries().map(describe) == ["1 (1, 1, 1) 1.0 0"]
}

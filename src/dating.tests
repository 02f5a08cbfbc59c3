import ./samples { amount }

// Takes codes and values in turn. Gives each dated reading as text, and how many were left out.
fn dated(fields: Str) -> (List<Text>, Int) {
  observations = fields.words().list().chunks(2).map(pair => Observation {
    code: u32(pair[0].to_int() else panic("that isn't a code")),
    name: "",
    unit: "",
    value: Value.parse(pair[1]) else panic("that isn't a value"),
  })

  (readings, left_out) = date_readings(observations)
  (readings.map(describe), left_out)
}

fn describe(reading: DatedReading) -> Text {
  StationDay { station, date } = reading.day
  "{station} {date.year}-{date.month}-{date.day} {reading.value.text()} #{reading.correction}"
}

const good = "001001 7 004001 2026 004002 2 004003 19"

test "a reading takes the last of each number before it" {
  expect dated("{good} 013011 1 004003 20 012101 30 013011 trace 001001 8 013011 missing 001001 9")
    == (["7 2026-2-19 1 #0", "7 2026-2-20 trace #0", "8 2026-2-20 missing #0"], 0)
}

test "a correction number lasts until the next, and a missing one is 0" {
  expect dated("008192 2 {good} 013011 1 001001 8 013011 2 008192 missing 013011 3")
    == (["7 2026-2-19 1 #2", "8 2026-2-19 2 #2", "8 2026-2-19 3 #0"], 0)
}

test "a reading that comes before one of its numbers is left out" {
  late = each("001001 7", "004001 2026", "004002 2", "004003 19")
  expect dated("{good.replace(late, "")} 013011 1 {late} 013011 2") == (["7 2026-2-19 2 #0"], 1)
}

test "a number that's no use costs just the readings under it, and an earlier one isn't used" {
  code = each("001001", "004001", "004002", "004003", "008192")
  odd = each("trace", "1.5", "10000000000000000000")
  expect dated("{good} 013011 1 {code} {odd} 013011 2 013011 trace {good} 008192 0 013011 3")
    == (["7 2026-2-19 1 #0", "7 2026-2-19 3 #0"], 2)
}

test "so does a missing station, year, month or day" {
  expect dated("{good} {each("001001", "004001", "004002", "004003")} missing 013011 0") == ([], 1)
}

test "a whole number can be at any scale, and a station or a correction can be negative" {
  expect dated("001001 -7.0 004001 2026.00 004002 2.0 004003 19.000 008192 -1.0 013011 1")
    == (["-7 2026-2-19 1 #-1"], 0)
  expect whole_number(amount(202, -1)) == 2020
}

test "a missing reading under an unusable correction number is counted, even on a padded day" {
  odd = each("trace", "1.5", "10000000000000000000")
  expect dated("{good} 008192 {odd} 013011 missing 004003 30 013011 missing") == ([], 2)
}

test "a missing reading under a correction of 0 isn't counted, at whatever scale" {
  expect dated("008192 {each("0", "0.00", "missing")} 013011 missing") == ([], 0)
}

test "February's padding isn't counted, but rain on those days is" {
  expect dated("{good} 004003 29 013011 missing 004003 30 013011 missing") == ([], 0)
  expect dated("{good} 004003 29 013011 0 004003 30 013011 missing") == ([], 1)
}

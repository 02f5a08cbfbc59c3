import ./samples

const rain_row = "013011,rainfall,Precipitation,mm,1,0,14"

test "a table can have comments, quotes, spaces and Windows line endings" {
  tables = Tables.parse(
    "\u{feff}# \"Tabela B\r\n\r\n012101, measure,\"Temperatura, média\", °C, 1, -400, 10\r\n"
  )

  field = Field { kind: :measure, scale: 1, reference: -400, width: 10 }
  expect tables.element(12_101) == Element { name: "Temperatura, média", unit: "°C", field }
  expect tables.element(13_011) is none
}

// Ends the last line first.
fn fault_in(lines: [u8]) -> Fault? {
  _ = Tables.parse(concat([lines, "\n"])) catch problem { return problem.fault }
  none
}

test fault_in {
  ""                                    => none
  "013011,rainfall,Rain,mm,1,0,56"      => none
  "013011,rainfall,Rain,mm,1,0"         => :bad_row
  "013011,drizzle,Rain,mm,1,0,14"       => :bad_row
  "013011,rainfall,\"Rain,mm,1,0,14"    => :bad_row
  "13011,rainfall,Rain,mm,1,0,14"       => :bad_code
  "113011,rainfall,Rain,mm,1,0,14"      => :bad_code
  "013011,rainfall,Rain,mm,1,0,0"       => :bad_element
  "013011,rainfall,Rain,mm,1,0,57"      => :bad_element
  "013011,rainfall,Rain,mm,19,0,14"     => :bad_element
  "013011,rainfall,Rain,mm,1,-1,14"     => :bad_element
  "012101,measure,T,C,1,2147483648,14"  => :bad_element
  "012101,measure,T,C,-19,0,14"         => :bad_element
  "012101,measure,T,C,257,0,14"         => :bad_element
  "012101,measure,T,C,1,-2147483649,14" => :bad_element
  "012101,measure,T,C,1,0.5,14"         => :bad_element
  "013011,rainfall,Rain,mm,1,1,14"      => :bad_element
  "013011,rainfall,Rain,mm,1,0,14,14"   => :bad_row
  "031001,count,Count,,1,0,8"           => :bad_element
  "001001,identifier,Station,,1,0,8"    => :bad_element
  "031001,count,Count,,0,1,8"           => :bad_element
}

test "a row with too many cells is refused by its code, and commas in quotes aren't counted" {
  commas = ",".repeat(each(1..12))
  row = "013011,rainfall,\"\"\"{commas}\",\"{commas}\",1,0,14"
  expect Tables.parse("{row}\n").element(13_011)?.name == "\"{commas}"
  expect Tables.parse("{row}{commas}\n") fails Problem {
    fault: :bad_row,
    code: 13_011,
    line: 1,
    ..,
  }
}

test "an element is read as it's written" (scale: Scale, reference: i32, width: Width) {
  tables = Tables.parse("012101,measure,Temperature,K,{scale},{reference},{width}\n")
  field = Field { kind: :measure, scale, reference, width }
  expect tables.element(12_101) == Element { name: "Temperature", unit: "K", field }
}

test "every row is read, on its own line, however each line ends" {
  var text = ""
  for line in ["# Elements", rain_row, "# Sequences", "301001,sequence,A,013011"] {
    text.add(line + each("\n", "\r\n", "\r"))
  }

  tables = Tables.parse(text)
  expect tables.element(13_011) is not none and tables.sequence(301_001) == [13_011]
  expect Tables.parse("{text}{rain_row}\n") fails Problem { fault: :defined_twice, line: 5, .. }
}

test "tables are refused by the line that they're cut in, and accepted if cut between two" {
  ending = each("\n", "\r\n", "\r")
  var whole = each("", "\u{feff}")
  expect Tables.parse(whole) succeeds
  for index, line in ["# Médias", rain_row, "", " \t", "301001,sequence,\"A\",013011 013011"] {
    for size in 1..=line.size {
      expect Tables.parse(concat([whole, line.bytes[..size]])) fails Problem {
        fault: :no_line_ending,
        line: some(number),
        ..,
      } and number == index + 1
    }

    for size in 1..=ending.size { expect Tables.parse(whole + line + ending[..size]) succeeds }
    whole.add(line + ending)
  }
}

test "a comment ends at a carriage return" {
  expect fault_in("# Sequences\r301001,sequence,A,301001\r") == :circular
}

test "a zero byte is refused by its line, whatever else is wrong there" {
  line = each("", " # A comment", rain_row, "301001,sequence,\"A\",013011", "\"")
  at = each(0..=line.size)
  expect Tables.parse(concat(["# Rain\n", line[..at], [0], line[at..], "\n"])) fails Problem {
    fault: :zero_byte,
    line: 2,
    ..,
  }

  expect fault_in([0xff, 0xfe, '0', 0]) == :zero_byte
}

test "a mark is skipped at the very start, is text in a label or a comment, and is otherwise refused" {
  // Each x is in a name, a unit or a comment, and so is a mark next to one.
  line = each("", " ", " #x", " 013011,rainfall,x,\"x\",1,0,14", "\"301001\",sequence,x,201129")
  at = each(0..=line.size)
  marked = "{line[..at]}\u{feff}{line[at..]}\n"
  before = each("", "\u{feff}", "\n", "001001,identifier,,,0,0,17\r")
  is_text = line[..at].ends_with("x") or line[at..].starts_with("x")
  if is_text or (before == "" and at == 0) {
    if Tables.parse(before + marked).element(13_011) is some(element) {
      expect (element.name + element.unit).contains("\u{feff}") == is_text
    }
  } else {
    number = if before is "" | "\u{feff}" { 1 } else { 2 }
    expect Tables.parse(before + marked) fails problem and problem.line == number
  }
}

test "a table in Latin-1 is refused" {
  expect fault_in(concat(["013011,rainfall,M", [0xe9], "dia,mm,1,0,14"])) == :not_utf8
}

test "a problem says which line and code it's in" {
  _ = Tables.parse("{rain_row}\n\n{rain_row}\n") catch problem {
    expect problem.message() == "line 3: code 013011: the code is defined twice"
    return
  }

  expect false
}

test "a sequence can use entries that come after it" {
  tables = Tables.parse("301001,sequence,A,301002 301002\n301002,sequence,B,013011\n{rain_row}\n")
  expect tables.sequence(301_001) == [301_002, 301_002]
}

test "a sequence's row has to list known codes" {
  expect fault_in("301001,sequence,A") == :bad_row
  expect fault_in("301001,measure,A,,0,0,8") == :bad_row
  expect fault_in("301001,sequence,A,13011") == :bad_code
  expect fault_in("301001,sequence,A,\n301001,sequence,A,") == :defined_twice
  expect Tables.parse("{rain_row}\n301001,sequence,A,013011 301002\n") fails Problem {
    fault: :unknown_code,
    code: 301_002,
    line: 2,
    ..,
  }
}

test "a circular table is refused by the name of a sequence in the circle" {
  expect Tables.parse("301001,sequence,A,301001\n") fails Problem {
    fault: :circular,
    code: 301_001,
    ..,
  }

  expect Tables.parse(
    "301001,sequence,A,301002\n301002,sequence,B,301003\n301003,sequence,C,301002\n"
  ) fails Problem { fault: :circular, code: 301_002, .. }
}

test "a circle is named by its lowest code, wherever the search enters it" {
  expect Tables.parse(
    "301001,sequence,A,301003\n301003,sequence,C,301002\n301002,sequence,B,301003\n"
  ) fails Problem { fault: :circular, code: 301_002, .. }
}

// There are 512 ways for three sequences to contain one another.
test "tables are refused exactly when they're circular" {
  for links in 0..512 {
    contains = List.filled_by(9, bit => (links >> bit) & 1 == 1)
    var text = "", is_circular = false
    for a in 0..3 {
      text.add("\n30100{a},sequence,S,")
      for b in 0..3 {
        if not contains[3 * a + b] { continue }
        text.add(" 30100{b}")
        for c in 0..3 {
          if contains[3 * b + a] or (contains[3 * b + c] and contains[3 * c + a]) {
            is_circular = true
          }
        }
      }
    }

    expect fault_in(text) == if is_circular { :circular } else { none }
  }
}

fn fault_in_codes(codes: [Code]) -> Fault? {
  samples.sample_tables().check(codes) catch problem { return problem.fault }
  none
}

test fault_in_codes {
  [103_002, 101_000, 31_001, 13_011, 101_002, 301_001] => none
  [102_002, 13_011]                           => :group_cut_short
  [101_000, 31_001]                           => :group_cut_short
  [102_002, 13_011, 101_002, 13_011]          => :group_cut_short
  [102_002, 101_000, 31_001, 13_011]          => :group_cut_short
  [104_002, 102_002, 13_011, 101_002, 13_011] => :group_cut_short
  [101_000, 1001, 13_011]                     => :count_code_expected
  [100_002]                                   => :group_without_fields
  [101_000, 31_001, 301_004]                  => :group_without_fields
  [101_000, 31_001, 13_012]                   => :unknown_code
}

// A recursive version of the rules for repeats, which looks at each group as a list of its own.
fn has_good_repeats(codes: [Code]) -> Bool {
  [first, ..] = codes else return true
  if first / 100_000 != 1 { return has_good_repeats(codes[1..]) }

  has_count = first % 1000 == 0
  if has_count and codes.get(1) != samples.count { return false }
  start = if has_count { 2 } else { 1 }
  group = codes.slice(start, start + first / 1000 % 100) else return false
  group.any(code => code is 13_011 | 31_001 | 301_001)
    and has_good_repeats(group)
    and has_good_repeats(codes[start + group.size..])
}

// The proofs take `check` as it is, so it's tried on every short list.
test "a list is accepted exactly when each repeat has a whole group with a field" {
  tables = samples.sample_tables()
  choices: List<Code> = [
    13_011, 31_001, 201_129, 301_001, 301_004, 100_002, 101_002, 102_002, 103_002, 104_002, 101_000,
    103_000,
  ]
  size = each(0..=5)
  for number in 0..choices.size.pow(size) {
    codes = List.filled_by(size, at => choices[number / choices.size.pow(at) % choices.size])
    if has_good_repeats(codes) {
      expect tables.check(codes) succeeds
    } else {
      expect tables.check(codes) fails Problem {
        fault: :group_cut_short | :group_without_fields | :count_code_expected,
        ..,
      }
    }
  }
}

test "a circle is refused even inside a group that might never be repeated" {
  expect fault_in("031001,count,N,,0,0,8\n301001,sequence,A,101000 031001 301001") == :circular
}

test "a group's field can be deep in sequences that are defined later" {
  text = "301001,sequence,A,101002 301002\n301002,sequence,B,301003\n301003,sequence,C,"
  expect fault_in("{text}013011\n{rain_row}") is none
  expect fault_in(text) == :group_without_fields
}

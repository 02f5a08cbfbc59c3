// Tables and helpers that several modules' tests share.

import ./code { Code }
import ./frame
import ./tables { Tables }
import ./value { Amount, Value }

pub const station: Code = 1001
pub const flag: Code = 2001
pub const temperature: Code = 12_101
pub const rain: Code = 13_011
pub const count: Code = 31_001
pub const long_count: Code = 31_002

pub const sample_text = """
  001001,identifier,Station,,0,100,6
  002001,identifier,Flag,,0,0,1
  012101,measure,Temperature,°C,1,-400,10
  013011,rainfall,Rainfall,mm,1,0,8
  031001,count,Count,,0,0,4
  031002,count,Long count,,0,0,56
  301001,sequence,Station and weather,001001 301002
  301002,sequence,Weather,012101 013011
  301003,sequence,Daily rain,101000 031001 013011
  301004,sequence,Nothing,
  301005,sequence,Fine rain,207001 013011 207000

  """

pub fn sample_tables() -> Tables { Tables.parse(sample_text) }

pub fn amount(units: Int, scale: i8) -> Value { :amount(Amount { units, scale }) }

// Makes a message whose data is written out in binary, with spaces between the fields.
pub fn message(codes: [Code], binary: Str) -> List<u8> {
  var data = List<u8>()
  for at, digit in binary.replace(" ", "").bytes {
    if at % 8 == 0 { data.push(0) }
    if digit == '1' { data[at / 8] |= u8(128) >> (at % 8) }
  }

  frame.wrap(codes, data)
}

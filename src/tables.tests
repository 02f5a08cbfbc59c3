const rain_row = "013011,rainfall,Precipitation,mm,1,0,14"

test "a table can have comments, quotes, spaces and Windows line endings" {
  tables = Tables.parse(
    "\u{feff}# \"Tabela B\r\n\r\n012101, measure,\"Temperatura, média\", °C, 1, -400, 10\r\n"
  )

  field = Field { kind: :measure, scale: 1, reference: -400, width: 10 }
  expect tables.element(12_101) == Element { name: "Temperatura, média", unit: "°C", field }
  expect tables.element(13_011) is none
}

fn fault_in(contents: [u8]) -> Fault? {
  _ = Tables.parse(contents) catch problem { return problem.fault }
  none
}

test fault_in {
  ""                                   => none
  "013011,rainfall,Rain,mm,1,0,56"     => none
  "013011,rainfall,Rain,mm,1,0"        => :bad_row
  "013011,drizzle,Rain,mm,1,0,14"      => :bad_row
  "013011,rainfall,\"Rain,mm,1,0,14"   => :bad_row
  "13011,rainfall,Rain,mm,1,0,14"      => :bad_code
  "113011,rainfall,Rain,mm,1,0,14"     => :bad_code
  "013011,rainfall,Rain,mm,1,0,0"      => :bad_element
  "013011,rainfall,Rain,mm,1,0,57"     => :bad_element
  "013011,rainfall,Rain,mm,19,0,14"    => :bad_element
  "013011,rainfall,Rain,mm,1,-1,14"    => :bad_element
  "012101,measure,T,C,1,2147483648,14" => :bad_element
  "001001,identifier,Station,,1,0,8"   => :bad_element
  "031001,count,Count,,0,1,8"          => :bad_element
}

test "a table in Latin-1 is refused" {
  expect fault_in(concat(["013011,rainfall,M", [0xe9], "dia,mm,1,0,14"])) == :not_utf8
}

test "a problem says which line and code it's in" {
  _ = Tables.parse("{rain_row}\n\n{rain_row}") catch problem {
    expect problem.message() == "line 3: code 013011: the code is defined twice"
    return
  }

  expect false
}

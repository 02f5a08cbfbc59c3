// What a station can report for one field. Numbers are scaled integers, and never floats.

must not panic

// The number units / 10^scale. So 12.5 is 125 at scale 1, and 300 can be 3 at scale -2.
pub data Amount { units: Int, scale: i8 }

// A trace is rain that fell but was too little to measure. No rain at all is an amount of zero.
pub type Value = missing | trace | amount(Amount)

// Why an amount can't be given at another scale.
pub type Inexact = loses_digits | overflows

pub spec fn ten_to(power: Int) -> Int {
  claim result >= 1

  if power <= 0 { 1 } else { 10 * ten_to(power - 1) }
}

pub proof fn ten_to_grows(low: Int, high: Int) {
  require low <= high
  claim ten_to(low) <= ten_to(high)
}

proof fn ten_to_adds(a: Int, b: Int) {
  require a >= 0, b >= 0
  claim ten_to(a + b) == ten_to(a) * ten_to(b)
}

// Whether `units` at `scale` is exactly the same number as the amount.
pub spec fn Amount.equals(self, units: Int, scale: Int) -> Bool {
  if @scale <= scale {
    @units * ten_to(scale - @scale) == units
  } else {
    @units == units * ten_to(@scale - scale)
  }
}

// The amount's units at the finest scale that there is. Just equal numbers have the same.
pub spec fn Amount.exact(self) -> Int { @units * ten_to(127 - @scale) }

pub proof fn exact_shows_equality(a: Amount, b: Amount) {
  claim a.equals(b.units, b.scale) == (a.exact() == b.exact())

  if a.scale <= b.scale {
    ten_to_adds(b.scale - a.scale, 127 - b.scale)
  } else {
    ten_to_adds(a.scale - b.scale, 127 - a.scale)
  }
}

// Returns the amount's units at another scale, as for adding up readings. It never rounds.
export fn Amount.units_at(self, scale: i8) -> Int fails Inexact {
  claim if succeeds { @equals(result, scale) }
  claim if scale == @scale { succeeds }
  claim if fails {
    every exact: Int { not @equals(exact, scale) }
  }

  claim terminates

  var units = @units
  for done in 0..Int(scale) - @scale {
    invariant units == @units * ten_to(done)

    proof ten_to_grows(done + 1, scale - @scale)
    units = units.checked_mul(10) else fail :overflows
  }

  if scale >= @scale { return units }

  for done in 0..Int(@scale) - scale {
    // Only zeros have been dropped so far.
    invariant @units == units * ten_to(done)

    proof ten_to_adds(done, @scale - scale - done)
    if units % 10 != 0 { fail :loses_digits }
    units /= 10
  }

  units
}

// Returns "missing", "trace", or the number with all of its decimals, such as "12.50".
export fn Value.text(self) -> Text {
  claim (result == "missing") == (self is :missing)
  claim (result == "trace") == (self is :trace)
  claim never panics
  claim terminates

  match self {
    :missing => "missing"
    :trace => "trace"
    :amount(amount) => amount.text()
  }
}

fn Amount.text(self) -> Text {
  if @scale <= 0 {
    return if @units == 0 { "0" } else { "{@units}" + "0".repeat(-Int(@scale)) }
  }

  var digits = "{@units}".trim_prefix("-").pad_start(Int(@scale) + 1, '0').into_bytes()
  digits.insert(digits.size - @scale, '.')
  (if @units < 0 { "-" } else { "" }) + digits.utf8_lossy()
}

// Reads "missing", "trace" or a number such as "-3.25". Returns none for any other text, and for a
// number with more digits than an Amount holds. A whole number has scale 0, unless it only fits
// with its last zeros in the scale.
export fn Value.parse(text: [u8]) -> Value? {
  claim (result is some(:missing)) == (text == "missing".bytes)
  claim (result is some(:trace)) == (text == "trace".bytes)
  claim never panics
  claim terminates

  if text == "missing".bytes { return :missing }
  if text == "trace".bytes { return :trace }

  (whole, after_point) = text.cut('.')
  if not is_digits(whole.strip_prefix("-") else whole) { return none }
  decimals = after_point else return :amount(try parse_whole(whole))
  if not is_digits(decimals) { return none }

  scale = try i8.of(decimals.size)
  :amount(Amount { units: try concat([whole, decimals]).to_int(), scale })
}

fn parse_whole(text: [u8]) -> Amount? {
  if text.to_int() is some(units) { return Amount { units, scale: 0 } }

  last_digit = try text.find_last_where(byte => byte != '0')
  zeros = min(text.size - 1 - last_digit, 128)
  Amount { units: try text[..text.size - zeros].to_int(), scale: i8(-zeros) }
}

fn is_digits(text: [u8]) -> Bool { not text.is_empty() and text.all(byte => byte.is_digit()) }

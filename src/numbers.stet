// Exact arithmetic on the values that a screen shows, and on the scales that turn a stored integer
// into one of them. Nothing here rounds.

const max_places = 9
pub const one: i128 = 1_000_000_000

// Twenty digits before the point are enough for any 8-byte integer.
const max_billionths: i128 = 99_999_999_999_999_999_999_999_999_999

pub type Billionths = i128 where -max_billionths <= it <= max_billionths

// A number that a screen showed.
pub data Value { billionths: Billionths }

// Reads a number such as 12, -0.5 or +3.250. Returns none if it's malformed or doesn't fit.
pub fn parse_value(text: Str) -> Value? {
  is_negative = text.starts_with("-")
  digits = if is_negative { text.trim_prefix("-") } else { text.trim_prefix("+") }
  (whole, after_point) = digits.cut('.')
  fraction = after_point else ""
  if whole.is_empty() and fraction.is_empty() { return none }

  var size: Billionths = 0
  for byte in whole.bytes {
    size = try Billionths.of(size * 10 + one * try byte.to_digit(10))
  }

  var place = one
  for byte in fraction.bytes {
    digit = try byte.to_digit(10)
    place /= 10
    if place == 0 and digit != 0 { return none }
    size = try Billionths.of(size + place * digit)
  }

  Value { billionths: if is_negative { -size } else { size } }
}

pub Value is Shown {
  fn text(self) -> Text {
    sign = if @billionths < 0 { "-" } else { "" }
    size = @billionths.abs()
    var fraction = ".{Int(size % one).zero_pad(max_places)}"
    while fraction.ends_with("0") { _ = fraction.pop() }
    "{sign}{size / one}{fraction.trim_suffix(".")}"
  }
}

// With this limit, the product of a term and a value fits in an i128.
pub type Term = Int where 1 <= it <= 1_000_000_000

// The value on the screen is the stored integer times this fraction.
pub data Scale { numerator: Term, denominator: Term }

fn times(numerator: Term) -> Scale { Scale { numerator, denominator: 1 } }
fn over(denominator: Term) -> Scale { Scale { numerator: 1, denominator } }

// This list never depends on the examples. If it did, a new example could add an interpretation.
pub const simple_scales: List<Scale> = [1, 2, 4, 5, 10, 60, 100, 1000].map(n => times(n))
  + [2, 4, 5, 8, 10, 20, 100, 1000, 10_000, 100_000, 1_000_000].map(n => over(n))

// Reads a positive scale such as 12.5 or 1/3, and puts it in its lowest terms.
pub Scale is FromText {
  misfit = "must be a positive number or fraction, such as 12.5 or 1/3, with terms up to a billion"

  fn read(text: Str) -> Scale? {
    (above, below) = text.cut('/')
    top = (try parse_value(above)).billionths
    bottom = (try parse_value(below else "1")).billionths
    if top <= 0 or bottom <= 0 { return none }
    common = gcd(top, bottom)
    Scale { numerator: try Term.of(top / common), denominator: try Term.of(bottom / common) }
  }
}

// Returns the simple scales and these others, with none twice.
pub fn scales_with(others: [Scale]) -> List<Scale> { Set.of(simple_scales + others).keys() }

// Returns the integer that's stored when the screen shows `value`, or none if no integer gives it.
pub fn Scale.stored_for(self, value: Value) -> i128? {
  claim if result is some(stored) { @shows(stored, value) }
  claim every stored: i128 {
    if @shows(stored, value) { result == stored }
  }

  scaled = value.billionths * @denominator
  step = one * @numerator
  if scaled % step == 0 { scaled / step } else { none }
}

// Whether the stored integer, times this scale, is exactly the value.
pub spec fn Scale.shows(self, stored: i128, value: Value) -> Bool {
  stored * @numerator * 1_000_000_000 == value.billionths * @denominator
}

// Returns what the screen shows for a stored integer, in billionths, rounded toward 0.
pub fn Scale.roughly_shown(self, stored: i128) -> i128 { stored * @numerator * one / @denominator }

// Returns the smallest positive value that this scale can show exactly, in billionths.
pub fn Scale.smallest_step(self) -> i128 { one * @numerator / gcd(one * @numerator, @denominator) }

pub fn gcd(a: i128, b: i128) -> i128 {
  var divisor = a.abs(), rest = b.abs()
  while rest != 0 { (divisor, rest) = (rest, divisor % rest) }
  divisor
}

pub Scale is Shown {
  fn text(self) -> Text {
    if one % @denominator != 0 { return "{@numerator}/{@denominator}" }
    "{Value { billionths: one / @denominator * @numerator }}"
  }
}

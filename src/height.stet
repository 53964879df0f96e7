// Heights and tolerances. Both are whole thousandths of the grid's own unit, so that comparing them
// never rounds.

pub const per_unit = 1000

// A million units. A height that's off by a whole tolerance then still fits in 32 bits.
pub const limit = 1_000_000 * per_unit

pub type Height = i32 where -limit <= it <= limit
pub type Tolerance = Int where 0 <= it <= limit

// `has_dropped_decimals` says that the text had more than three that count.
pub data Reading { height: Height, has_dropped_decimals: Bool = false }

const exponent_marks = ascii_set("eE")

// Reads a number such as -12.5 or 1.25e3. Returns none if it isn't one, or is out of range.
pub inline fn parse(word: [u8]) -> Reading? {
  // Many grids have nothing but small whole numbers, and six digits are always in range.
  if word.size <= 6 and word.parse_digits(10) is some(units) {
    return Reading { height: Height(units * per_unit) }
  }

  parse_any(word)
}

fn parse_any(word: [u8]) -> Reading? {
  mark = word.find_in(exponent_marks) else return parse_shifted(word, 3)
  exponent = try i32.of(try word[mark + 1..].to_int())
  parse_shifted(word[..mark], 3 + Int(exponent))
}

// Reads a decimal with its point moved `places` to the right, and drops what's then after the
// point.
fn parse_shifted(word: [u8], places: Int) -> Reading? {
  is_negative = word.first() == '-'
  number = if is_negative or word.first() == '+' { word[1..] } else { word }
  point = number.find_or_end('.')
  if number.size == Int(point < number.size) { return none }

  var value = 0, has_dropped_decimals = false, digits_wanted = point + places
  for at, byte in number {
    if at == point { continue }
    digit = Int(try byte.to_digit(10))
    if digits_wanted > 0 {
      value = value * 10 + digit
    } else if digit > 0 {
      has_dropped_decimals = true
    }

    if value > limit { return none }
    digits_wanted -= 1
  }

  while digits_wanted > 0 and 0 < value <= limit {
    value *= 10
    digits_wanted -= 1
  }

  Reading { height: try Height.of(if is_negative { -value } else { value }), has_dropped_decimals }
}

// Writes thousandths as a decimal, with no zeros at the end of its fraction.
pub fn write(edit out: List<u8>, thousandths: Int) {
  if thousandths < 0 { out.push('-') }
  out.extend_number(thousandths.abs() / per_unit, 10)

  var fraction = thousandths.abs() % per_unit
  if fraction > 0 { out.push('.') }
  while fraction > 0 {
    out.push('0' + u8(fraction / 100))
    fraction = fraction % 100 * 10
  }
}

pub fn text(thousandths: Int) -> Text {
  var out = List<u8>()
  write(edit out, thousandths)
  out.into_text() else panic("a decimal is ASCII")
}

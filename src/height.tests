test parse {
  "12"                       => Reading { height: 12_000, has_dropped_decimals: false }
  "-0.5"                     => Reading { height: -500, has_dropped_decimals: false }
  "+.25"                     => Reading { height: 250, has_dropped_decimals: false }
  "7."                       => Reading { height: 7000, has_dropped_decimals: false }
  "1.2500000000000000000000" => Reading { height: 1250, has_dropped_decimals: false }
  "1.25e3"                   => Reading { height: 1_250_000, has_dropped_decimals: false }
  "1250E-6"                  => Reading { height: 1, has_dropped_decimals: true }
  "0e2000000000"             => Reading { height: 0, has_dropped_decimals: false }
  "-8.12399"                 => Reading { height: -8123, has_dropped_decimals: true }
  "-1000000"                 => Reading { height: -1_000_000_000, has_dropped_decimals: false }
}

test "what isn't a height in range is refused" {
  word = each("", "-", ".", "-.", "1.2.3", "--1", "1e", "e1", "nan", "1,5", "1000000.001", "1e7")
  expect parse(word) is none
  expect parse("9".repeat(40)) is none and parse("1e99999999999") is none
}

test text {
  0       => "0"
  12_000  => "12"
  -500    => "-0.5"
  1005    => "1.005"
  -20_050 => "-20.05"
}

test "the shortcut for whole numbers agrees with the full parser" {
  word = each("0", "007", "8848", "999999", "1000000", "1000001", "9999999")
  expect parse(word) == parse_any(word)
}

test "a height reads back as it was written" (height: Height) {
  expect parse(text(height)) == Reading { height }
}

test "a number reads as exact arithmetic says" {
  // It's 3 and one other digit, at each place in turn after the point.
  (digit, places, exponent, sign) = (each(0, 7), each(1..=12), each(-9..=9), each(1, -1))
  word = "{3 * sign}.{digit.zero_pad(places)}e{exponent}"

  shift = exponent + 3 - places
  numerator = (3 * Int(10).pow(places) + digit) * Int(10).pow(max(shift, 0))
  denominator = Int(10).pow(max(-shift, 0))
  expect parse(word) == Height.of(sign * numerator / denominator)
    .map(height => Reading { height, has_dropped_decimals: numerator % denominator != 0 })
}

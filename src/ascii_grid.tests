import ./terrain

const two_by_two = "ncols 2\nnrows 2\n"

test "a grid with a full header" {
  text = "NCOLS 3\r\nNROWS 2\r\nXLLCORNER 100\r\nYLLCORNER -50.5\r\nCELLSIZE 30\r\nNODATA_value -9999\r\n"
  expect parse(text + " 1 2.5 3\r\n -4 5e1 6\r\n", :refuse) == Grid {
    columns: 3,
    rows: 2,
    heights: [1000, 2500, 3000, -4000, 50_000, 6000],
    placement: Placement { west: 100.0, south: -50.5, cell_width: 30.0, cell_depth: 30.0 },
  }
}

test "a grid may be placed by a cell's center, and have oblong cells" {
  expect parse(two_by_two + "xllcenter 10 yllcenter 20 dx 2 dy 4 0 0 0 0", :refuse).placement
    == Placement { west: 9.0, south: 18.0, cell_width: 2.0, cell_depth: 4.0 }
}

test "whichever keys a header has, no part of its place is guessed or overruled" {
  var text = Text(two_by_two), given = Map<Text, F64>()
  for (key, value) in [
    ("cellsize", 10.0),
    ("dx", 20.0),
    ("dy", 30.0),
    ("xllcorner", 100.0),
    ("xllcenter", 200.0),
    ("yllcorner", 300.0),
    ("yllcenter", 400.0),
  ] {
    if each(false, true) {
      text.add("{key} {value}\n")
      given[key] = value
    }
  }

  // Each list has all that the header says of one thing.
  widths = ["dx", "cellsize"].filter_map(key => given.get(key))
  depths = ["dy", "cellsize"].filter_map(key => given.get(key))
  (cell_width, cell_depth) = (widths.first() else 1.0, depths.first() else 1.0)
  wests = [
    given.get("xllcorner"),
    given.get("xllcenter").map(x => x - cell_width / 2.0),
  ].filter_map(x => x)
  souths = [
    given.get("yllcorner"),
    given.get("yllcenter").map(y => y - cell_depth / 2.0),
  ].filter_map(y => y)
  if widths.is_empty() == depths.is_empty() and wests.size == souths.size and wests.size <= 1 {
    expect parse(text + "1 2 3 4", :refuse).placement == Placement {
      west: wests.first() else 0.0,
      south: souths.first() else 0.0,
      cell_width,
      cell_depth,
    }
  } else {
    expect parse(text + "1 2 3 4", :refuse) fails _
  }
}

test "every cell size in a header has to be above 0, even one that another overrides" {
  (good, bad) = (["30", "1e-300"], ["0", "-0.0", "-30", "1e-999"])
  var text = Text(two_by_two), bad_keys = List<Text>()
  for key in ["cellsize", "dx", "dy"] {
    size = (good[..] + bad[..]).get(each(0..=6)) else continue
    text.add("{key} {size}\n")
    if bad.has(size) { bad_keys.push(key) }
  }

  if bad_keys.is_empty()
      and not text.contains("cellsize")
      and text.contains("dx") != text.contains("dy") {
    expect parse(text + "1 2 3 4", :refuse) fails :one_axis(_, _)
    return
  }

  grid = parse(text + "1 2 3 4", :refuse) catch e {
    expect bad_keys.any(key => "{e}" == "the header's {key} has to be above 0")
    return
  }

  expect bad_keys.is_empty() and grid.placement.cell_width > 0.0 and grid.placement.cell_depth > 0.0
}

test "a grid whose place on the map overflows is refused" {
  expect parse(
    two_by_two + "xllcenter -1.7e308 yllcorner 0 cellsize 1.7e308 1 2 3 4",
    :refuse,
  ) fails :off_map
}

test "a grid says if any decimals were dropped" {
  expect parse(two_by_two + "1 2.0004 3 4", :refuse).is_cut
  expect not parse(two_by_two + "1 2.0040 3 4", :refuse).is_cut
}

test "a large grid says so too, wherever its only such height is" {
  // The text is read in three pieces.
  before = each(0, 50_000, 99_999)
  text =
    "ncols 1000 nrows 100 " + "12345 ".repeat(before) + "2.0004 " + "12345 ".repeat(99_999 - before)
  grid = parse(text, :refuse)
  expect grid.is_cut and grid.heights[before] == 2000
  expect terrain.encode(grid, 0, 256) fails :needs_tolerance
}

test "a sample with no data is filled, kept or refused, however it's spelled" {
  (marker, word) = each(("-9999", "-9999.0"), ("nan", "NaN"), ("-3.4e38", "-3.40e+38"))
  text = two_by_two + "nodata_value {marker}\n1 2\n{word} 4"
  expect parse(text, :keep)
    == Grid { columns: 2, rows: 2, heights: [1000, 2000, 0, 4000], is_hole: [false, false, true] }
  expect parse(text, :fill(7000)).heights == [1000, 2000, 7000, 4000]
  expect parse(text, :refuse) fails :missing_height(0, 1)
}

test "a sample with no data is known when it's printed with more digits than the marker" {
  // This is what C's %.18e makes of -999.9.
  text = two_by_two + "nodata_value -999.9\n1 2\n-9.998999999999999773e+02 4"
  expect parse(text, :fill(7000)).heights == [1000, 2000, 7000, 4000]
  expect parse(text, :refuse) fails :missing_height(0, 1)
}

test "holes are kept in their places, whichever pieces of the text they're in" {
  places = [0, 50_000, 50_001, 99_999].filter(_ => each(false, true))
  words = List.filled_by(100_000, at => if places.has(at) { "-9999.0001" } else { "12345" })
  grid = parse("ncols 1000 nrows 100 " + words.join(" "), :keep)
  expect grid.is_hole.count(mark => mark) == places.size and places.all(at => grid.is_hole[at])
  expect not grid.is_cut
}

// Whether a grid with that marker has a hole where it has that word.
fn is_hole(marker: Str, word: Str) -> Bool {
  _ = parse(two_by_two + "nodata_value {marker} {word} {word} {word} {word}", :refuse) catch e {
    return e is :missing_height(_, _)
  }

  false
}

// The ways that programs print one float, from the shortest to the exact.
fn spellings(number: F64) -> List<Text> {
  ["{number}", "{number}e+00", number.to_fixed(25), number.to_fixed(100)]
}

test "a sample that's the same float as the marker is a hole" (thousandths: i32) {
  // The marker may be a little outside the range of heights, or on its very edge.
  number = F64(each(Int(thousandths), height.limit + 1, -height.limit - 1)) / 1000.0
  for marker in spellings(number) {
    for word in spellings(number) { expect is_hole(marker, word) }
    for other in [number.nextafter(1e9), number.nextafter(-1e9), number + 0.001, number - 0.001] {
      expect is_hole(marker, "{other}") == ("{other}".to_f32() == marker.to_f32())
    }
  }
}

// Returns the two numbers that are that much of the way from a 32-bit float to its neighbors.
fn around(single: F32, fraction: F64) -> List<F64> {
  [-F32.infinity(), F32.infinity()].map(far => {
    F64(single) + fraction * (F64(single.nextafter(far)) - F64(single))
  })
}

test "a sample other than 0 is a hole just when it rounds to the marker's 32-bit float" (
  thousandths: i32,
  bits: u32,
) {
  // Any float at all is tried too, apart from those with no finite neighbor on one side.
  any_float = F32.from_bits(bits % F32.max_value().bits())
  for single in [F32(F64(thousandths) / 1000.0), 524_288.0, -1_000_000.0, any_float, -any_float] {
    alike = around(single, 0.499) + [F64(single)]
    for marker in alike {
      for sample in alike {
        expect is_hole("{marker}", "{sample}") == (sample != 0.0 or marker == 0.0)
      }

      for sample in around(single, 0.501) + around(single, 1.0) {
        expect not is_hole("{marker}", "{sample}")
      }
    }
  }
}

test "at any size of marker, 0 is only a hole if the marker is 0 too" (digits: i16) {
  for exponent in -340..=40 {
    marker = "{digits}e{exponent}"
    for zero in ["0", "-0", "0.000", "+0e5", "1e-999"] {
      expect is_hole(marker, zero) == (marker.to_float() == 0.0)
    }

    // A sample that's only tiny still goes by its 32-bit float.
    expect is_hole(marker, marker)
    for tiny in ["5e-324", "-2.22507e-308", "1e-46"] {
      expect is_hole(marker, tiny) == (marker.to_f32() == 0.0)
    }
  }
}

test is_hole {
  // These are too large for 32 bits, so only their 64 bits count.
  "1e39", "1.0e+39"                 => true
  "1e39", "2e39"                    => false
  "inf", "1e39"                     => false
  "3.4028235e38", "3.4028236e38"    => false

  // The first is a tie. The second would be one too, if it were rounded to 64 bits first.
  "1", "1.000000059604644775390625" => true
  "1", "1.000000059604644775390626" => false

  // These are different 32-bit floats, but the same 64-bit one.
  "1.000000059604644775390625", "1.000000059604644775390626" => true

  // Any marker takes the default's place.
  "0", "-9999"                      => false
  "nan", "-9999"                    => false
  "null", "-9999"                   => false
}

test "a grid with no marker reads as if it had -9999" (offset: i8, on_hole: OnHole) {
  body = "1 2 3 {-9999.0 + F64(offset) / 100_000.0}"
  marked = parse(two_by_two + "nodata_value -9999 {body}", on_hole) catch _ {
    expect parse(two_by_two + body, on_hole) fails :missing_height(1, 1)
    return
  }

  expect parse(two_by_two + body, on_hole) == marked
}

test "a marker that's no finite number only matches its own kind" {
  kinds = [
    ["nan", "NaN", "-nan"],
    ["inf", "+Inf", "Infinity"],
    ["-inf", "-INF", "-Infinity"],
    ["null", "NULL", "Null"],
  ]

  (marker_kind, word_kind) = (each(0..4), each(0..4))
  expect is_hole(kinds[marker_kind][each(0..3)], kinds[word_kind][each(0..3)])
    == (marker_kind == word_kind)
}

test "a stray byte or character in a marker never turns its holes into ground" (whole: i16) {
  number = "{whole}{each("", ".25", "e+01")}"

  // The rest of ASCII could make another number, end the word, or mark it as Windows does a nan.
  meaningful = "0123456789+-.eE# \t\r\n\u{c}".bytes
  var strays = ["\u{a0}", "\u{2212}", "\u{200b}", "\u{feff}"].map(stray => copy stray.bytes)
  for byte in 0..256 {
    if not meaningful.has(u8(byte)) { strays.push([u8(byte)]) }
  }

  at = each(0, 1, number.size)
  for stray in strays {
    marker = concat([number[..at], stray, number[at..]])
    expect parse(
      concat([two_by_two, "nodata_value ", marker, " 1 2 3 {number}"]),
      :keep,
    ) fails :garbled_marker
  }
}

test "a marker with a digit has to be a number, even a huge one, or have a #" {
  for marker in ["--9999", "-9999-", "9.9.9", "1e", "e5", "1e5.0", "1d5", "0x10", "nan1"] {
    expect parse(two_by_two + "nodata_value {marker} 1 2 3 4", :keep) fails :garbled_marker
  }

  for marker in [
    "1.#QNAN", "-1.#IND00", "#1", "null", "-", "-1.79769313486232e+308", "1e99999999999999999999",
  ] {
    expect is_hole(marker, marker) and is_hole(marker, marker.lower_ascii())
    expect parse(two_by_two + "nodata_value {marker} 1 2 3 -9999", :keep).hole_count() == 0
  }
}

test "a marker ends at any space that a sample does" {
  expect is_hole("-32768{Char(u8(each(9, 10, 12, 13, 32)))}", "-32768")
}

test "a height that's only near the marker is kept" {
  expect parse(two_by_two + "nodata_value 0\n0.0001 2 3 4", :refuse).heights[0] == 0
}

test "each fault is named" {
  expect parse("", :refuse) fails :missing_header("ncols")
  expect parse("ncols 2\n1 2 3 4", :refuse) fails :missing_header("nrows")
  expect parse("ncols 2 ncols 2", :refuse) fails :bad_header("ncols")
  expect parse("ncols two", :refuse) fails :bad_header("ncols")
  expect parse("ncols 4 nrows 1 1 2 3 4", :refuse) fails :too_small
  expect parse(two_by_two + "cellsize 1e999", :refuse) fails :bad_header("cellsize")
  expect parse(two_by_two + "1 2 3 x", :refuse) fails :bad_height(1, 1)
  expect parse(two_by_two + "nodata_value nan 1 x 3 4", :fill(0)) fails :bad_height(1, 0)
  expect parse(two_by_two + "1 2 3", :refuse) fails :wrong_count(4, 3)
  expect parse(two_by_two + "1 2 3 4 5", :refuse) fails :wrong_count(4, 5)
  expect parse("ncols 2000000000 nrows 2000000000 1", :refuse) fails :wrong_count(_, 1)
  expect parse("ncols 2 nrows 2000000000 1", :refuse) fails :wrong_count(_, 1)
}

test "of all the ways to wrap a grid, only that of its swapped shape is refused" {
  (columns, rows) = each((2, 2), (3, 3), (2, 3), (3, 2), (2, 4), (4, 2), (2, 5))
  line_end = each("\n", "\r\n", "\r", " \n\t\n\n ")
  (start, space, end) = each((line_end, " ", line_end), (" ", "\t\u{c} ", ""))
  count = columns * rows

  // Each bit says whether a line ends after that sample.
  for breaks in 0..1 << (count - 1) {
    var text = "ncols {columns} nrows {rows}{start}0", lengths: List<Int> = [1]
    for at in 1..count {
      is_new_line = (breaks >> (at - 1)) % 2 == 1
      text.add("{if is_new_line { line_end } else { space }}{at}")
      if is_new_line { lengths.push(1) } else { lengths[lengths.size - 1] += 1 }
    }

    if columns != rows and lengths == List.filled(columns, rows) {
      expect parse(text + end, :refuse) fails :swapped(_, _)
    } else {
      expect parse(text + end, :refuse)
        == Grid { columns, rows, heights: List.filled_by(count, at => Height(at * 1000)) }
    }
  }
}

test "a large grid only looks swapped if its very last line does too" {
  line = "12345 ".repeat(1000)
  start = "ncols 100 nrows 1000\n" + "{line}\n".repeat(99)
  expect parse(start + line, :refuse) fails :swapped(100, 1000)
  expect parse(start + "1\n" + "1 ".repeat(999), :refuse) succeeds
  expect parse(start, :refuse) fails :wrong_count(100_000, 99_000)
  expect parse(start + "{line}\n{line}", :refuse) fails :wrong_count(100_000, 101_000)
}

test "a fault in a later piece has the right row" {
  text = "ncols 1000 nrows 100 " + "12345 ".repeat(99_998) + "x 1"
  expect parse(text, :refuse) fails :bad_height(998, 99)
}

test "cutting text into pieces keeps its words" {
  text = " 1 22\n333  4444 5"
  pieces = cut_at_spaces(text, each(1..=20))
  expect pieces.flat_map(piece => piece.words().list()) == text.bytes.words().list()
}

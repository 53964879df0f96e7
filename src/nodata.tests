import ./ascii_grid { parse }
import ./grid { Grid, OnHole }
import ./landscapes { Survey, two_by_two }
import ./tile_files { text_of }

// Whether a grid with that marker has a hole where it has that word.
fn is_hole(marker: Str, word: Str) -> Bool {
  _ = parse(two_by_two + "nodata_value {marker} {word} {word} {word} {word}", :refuse) catch e {
    return e is :missing_height(_, _)
  }

  false
}

// The ways that programs print one float, from the shortest to the exact.
fn spellings(number: F64) -> List<Text> {
  ["{number}", "{number}e+00", number.to_fixed(25), number.to_fixed(100)]
}

test "a sample that's the same float as the marker is a hole" (thousandths: i32) {
  // The marker may be a little outside the range of heights, or on its very edge.
  number = F64(each(Int(thousandths), height.limit + 1, -height.limit - 1)) / 1000.0
  for marker in spellings(number) {
    for word in spellings(number) { expect is_hole(marker, word) }
    for other in [number.nextafter(1e9), number.nextafter(-1e9), number + 0.001, number - 0.001] {
      expect is_hole(marker, "{other}") == ("{other}".to_f32() == marker.to_f32())
    }
  }
}

// Returns the two numbers that are that much of the way from a 32-bit float to its neighbors.
fn around(single: F32, fraction: F64) -> List<F64> {
  [-F32.infinity(), F32.infinity()].map(far => {
    F64(single) + fraction * (F64(single.nextafter(far)) - F64(single))
  })
}

test "a sample other than 0 is a hole just when it rounds to the marker's 32-bit float" (
  thousandths: i32,
  bits: u32,
) {
  // Any float at all is tried too, apart from those with no finite neighbor on one side.
  any_float = F32.from_bits(bits % F32.max_value().bits())
  for single in [F32(F64(thousandths) / 1000.0), 524_288.0, -1_000_000.0, any_float, -any_float] {
    alike = around(single, 0.499) + [F64(single)]
    for marker in alike {
      for sample in alike {
        expect is_hole("{marker}", "{sample}") == (sample != 0.0 or marker == 0.0)
      }

      for sample in around(single, 0.501) + around(single, 1.0) {
        expect not is_hole("{marker}", "{sample}")
      }
    }
  }
}

test "at any size of marker, 0 is only a hole if the marker is 0 too" (digits: i16) {
  for exponent in -340..=40 {
    marker = "{digits}e{exponent}"
    for zero in ["0", "-0", "0.000", "+0e5", "1e-999"] {
      expect is_hole(marker, zero) == (marker.to_float() == 0.0)
    }

    // A sample that's only tiny still goes by its 32-bit float.
    expect is_hole(marker, marker)
    for tiny in ["5e-324", "-2.22507e-308", "1e-46"] {
      expect is_hole(marker, tiny) == (marker.to_f32() == 0.0)
    }
  }
}

test is_hole {
  // These are too large for 32 bits, so only their 64 bits count.
  "1e39", "1.0e+39"                 => true
  "1e39", "2e39"                    => false
  "inf", "1e39"                     => false
  "3.4028235e38", "3.4028236e38"    => false

  // The first is a tie. The second would be one too, if it were rounded to 64 bits first.
  "1", "1.000000059604644775390625" => true
  "1", "1.000000059604644775390626" => false

  // These are different 32-bit floats, but the same 64-bit one.
  "1.000000059604644775390625", "1.000000059604644775390626" => true

  // Any marker takes the default's place.
  "0", "-9999"                      => false
  "nan", "-9999"                    => false
  "null", "-9999"                   => false
}

test "a grid with no marker reads as if it had -9999" (offset: i8, on_hole: OnHole) {
  body = "1 2 3 {-9999.0 + F64(offset) / 100_000.0}"
  marked = parse(two_by_two + "nodata_value -9999 {body}", on_hole) catch _ {
    expect parse(two_by_two + body, on_hole) fails :missing_height(1, 1)
    return
  }

  expect parse(two_by_two + body, on_hole) == marked
}

test "a marker that's no finite number only matches its own kind" {
  kinds = [
    ["nan", "NaN", "-nan"],
    ["inf", "+Inf", "Infinity"],
    ["-inf", "-INF", "-Infinity"],
    ["null", "NULL", "Null"],
  ]

  (marker_kind, word_kind) = (each(0..4), each(0..4))
  expect is_hole(kinds[marker_kind][each(0..3)], kinds[word_kind][each(0..3)])
    == (marker_kind == word_kind)
}

test "a stray byte or character in a marker never turns its holes into ground" (whole: i16) {
  number = "{whole}{each("", ".25", "e+01")}"

  // The rest of ASCII could make another number, end the word, or mark it as Windows does a nan.
  meaningful = "0123456789+-.eE# \t\r\n\u{c}".bytes
  var strays = ["\u{a0}", "\u{2212}", "\u{200b}", "\u{feff}"].map(stray => copy stray.bytes)
  for byte in 0..256 {
    if not meaningful.has(u8(byte)) { strays.push([u8(byte)]) }
  }

  at = each(0, 1, number.size)
  for stray in strays {
    marker = concat([number[..at], stray, number[at..]])
    expect parse(
      concat([two_by_two, "nodata_value ", marker, " 1 2 3 {number}"]),
      :keep,
    ) fails :garbled_marker
  }
}

test "a marker with a digit has to be a number, even a huge one, or have a #" {
  for marker in ["--9999", "-9999-", "9.9.9", "1e", "e5", "1e5.0", "1d5", "0x10", "nan1"] {
    expect parse(two_by_two + "nodata_value {marker} 1 2 3 4", :keep) fails :garbled_marker
  }

  for marker in [
    "1.#QNAN", "-1.#IND00", "#1", "null", "-", "-1.79769313486232e+308", "1e99999999999999999999",
  ] {
    expect is_hole(marker, marker) and is_hole(marker, marker.lower_ascii())
    expect parse(two_by_two + "nodata_value {marker} 1 2 3 -9999", :keep).hole_count() == 0
  }
}

test "a marker ends at any space that a sample does" {
  expect is_hole("-32768{Char(u8(each(9, 10, 12, 13, 32)))}", "-32768")
}

test "a height that's only near the marker is kept" {
  expect parse(two_by_two + "nodata_value 0\n0.0001 2 3 4", :refuse).heights[0] == 0
}

test hides {
  0, 0                     => true
  0, 1                     => false
  5, -5000                 => false
  -9999, -9_999_001        => false

  // 32-bit floats are twice as far apart on one side of a power of two.
  -32_768, -32_768_001     => true
  -32_768, -32_768_002     => false
  -32_768, -32_767_999     => false

  // Rounding to a step can take a height beyond those that a grid may have.
  1_000_002, 1_000_002_000 => true
}

test "a marker hides just the heights that are read as holes" (drawn: Height) {
  power = 1 << each(0..20)
  for marker in [Int(drawn) / height.per_unit, power, -power] {
    for offset in -40..=40 {
      thousandths = marker * height.per_unit + offset
      text = "ncols 2 nrows 2 nodata_value {marker}" + " {height.text(thousandths)}".repeat(4)
      holes = parse(text, :keep).hole_count() catch :bad_height(_, _) { 0 }
      expect hides(Nodata(marker), thousandths) == (holes == 4)
    }
  }
}

fn read_back(decoded: Terrain, marker: Nodata?) -> Grid { parse(text_of(decoded, marker), :keep) }

// Writes the grid with and without the marker, and returns the samples that became holes.
fn lost_samples(decoded: Terrain, marker: Nodata) -> List<Point> {
  (before, after) = (read_back(decoded, none), read_back(decoded, marker))
  List
    .filled_by(before.heights.size, at => Point { x: at % before.columns, y: at / before.columns })
    .filter(point => after.has_hole_at(point) and not before.has_hole_at(point))
}

test "a sample is found just if the marker would lose one, in a whole grid or a tile" (
  survey: Survey,
  tolerance: u8,
  pick: u16,
) {
  // With heights in half units, many are whole numbers.
  small = survey.grid()
  grid = Grid { ..small, heights: small.heights.map(sample => Height(sample * 500)) }
  layout = survey.landscape.layout()
  file = terrain.encode(grid, Int(tolerance) * 100, layout.tile_size)
  number = Int(pick) % layout.tile_count()
  whole = terrain.decode_bytes(file)
  alone = terrain.decode_one_from_bytes(file, layout.place_of(number))
  near = Int(read_back(whole, none).heights[Int(pick) % grid.heights.size]) / height.per_unit

  for marker in [Nodata(0), Nodata(near), Nodata(near + 1)] {
    for (decoded, origin) in [(whole, Point { x: 0, y: 0 }), (alone, layout.origin_of(number))] {
      lost = lost_samples(decoded, marker).map(point => origin.plus(point))
      match find_hidden(decoded, marker) {
        some(point) => expect lost.has(point)
        none => expect lost.is_empty()
      }
    }
  }
}

test "with no marker chosen, just the holes read as missing, at any depth" (
  survey: Survey,
  tolerance: u8,
  pick: u16,
) {
  // The ground is moved so that one sample is at -9999 or beside it, and the rest above and below.
  small = if each(false, true) { survey.grid() } else { survey.landscape.grid() }
  shift = -9_999_000 + each(-1, 0, 1) - small.heights[Int(pick) % small.heights.size]
  heights = List.filled_by(small.heights.size, at => {
    if small.holes.has(at) { Height(0) } else { Height(small.heights[at] + shift) }
  })

  grid = Grid { ..small, heights }
  layout = survey.landscape.layout()
  file = terrain.encode(grid, tolerance % 8, layout.tile_size)
  expect_holes_of(grid, terrain.decode_bytes(file))
  for number in 0..layout.tile_count() {
    expect_holes_of(grid, terrain.decode_one_from_bytes(file, layout.place_of(number)))
  }
}

fn expect_holes_of(grid: Grid, decoded: Terrain) {
  back = read_back(decoded, none)
  for at in 0..back.heights.size {
    point = Point { x: at % back.columns, y: at / back.columns }
    expect back.has_hole_at(point) == grid.has_hole_at(decoded.origin_of(0).plus(point))
  }

  // The header only has a marker if it needs one.
  expect text_of(decoded, none).contains("nodata_value")
    == (grid.hole_count() > 0 or back.heights.has(-9_999_000))
}

test "a lone sample is found wherever it is" {
  point = Point { x: each(0..8), y: each(0..6) }
  var heights = List<Height>.filled(8 * 6, 0)
  heights[point.y * 8 + point.x] = 7000
  decoded = terrain.decode_bytes(terrain.encode(Grid { columns: 8, rows: 6, heights }, 0, 4))
  expect find_hidden(decoded, 7) == point
}

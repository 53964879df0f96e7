import ./landscapes { two_by_two, with_holes }
import ./terrain

test "a grid says if any decimals were dropped" {
  expect parse(two_by_two + "1 2.0004 3 4", :refuse).has_dropped_decimals
  expect not parse(two_by_two + "1 2.0040 3 4", :refuse).has_dropped_decimals
}

test "a large grid says so too, wherever its only such height is" {
  // The text is read in three pieces.
  before = each(0, 50_000, 99_999)
  text =
    "ncols 1000 nrows 100 " + "12345 ".repeat(before) + "2.0004 " + "12345 ".repeat(99_999 - before)
  grid = parse(text, :refuse)
  expect grid.has_dropped_decimals and grid.heights[before] == 2000
  expect terrain.encode(grid, 0, 256) fails :needs_tolerance
}

test "a sample with no data is filled, kept or refused, however it's spelled" {
  (marker, word) = each(("-9999", "-9999.0"), ("nan", "NaN"), ("-3.4e38", "-3.40e+38"))
  text = two_by_two + "nodata_value {marker}\n1 2\n{word} 4"
  expect parse(text, :keep)
    == with_holes(Grid { columns: 2, rows: 2, heights: [1000, 2000, 0, 4000] }, at => at == 2)
  expect parse(text, :fill(7000)).heights == [1000, 2000, 7000, 4000]
  expect parse(text, :refuse) fails :missing_height(0, 1)
}

test "a sample with no data is known when it's printed with more digits than the marker" {
  // This is what C's %.18e makes of -999.9.
  text = two_by_two + "nodata_value -999.9\n1 2\n-9.998999999999999773e+02 4"
  expect parse(text, :fill(7000)).heights == [1000, 2000, 7000, 4000]
  expect parse(text, :refuse) fails :missing_height(0, 1)
}

test "holes are kept in their places, whichever pieces of the text they're in" {
  places = [0, 50_000, 50_001, 99_999].filter(_ => each(false, true))
  words = List.filled_by(100_000, at => if places.has(at) { "-9999.0001" } else { "12345" })
  grid = parse("ncols 1000 nrows 100 " + words.join(" "), :keep)
  expect grid.hole_count() == places.size and places.all(at => grid.holes.has(at))
  expect not grid.has_dropped_decimals
}

test "each fault is named" {
  expect parse("", :refuse) fails :missing_header("ncols")
  expect parse("ncols 2\n1 2 3 4", :refuse) fails :missing_header("nrows")
  expect parse("ncols 2 ncols 2", :refuse) fails :bad_header("ncols")
  expect parse("ncols two", :refuse) fails :bad_header("ncols")
  expect parse("ncols 4 nrows 1 1 2 3 4", :refuse) fails :too_small
  expect parse(two_by_two + "cellsize 1e999", :refuse) fails :bad_header("cellsize")
  expect parse(two_by_two + "1 2 3 x", :refuse) fails :bad_height(1, 1)
  expect parse(two_by_two + "nodata_value nan 1 x 3 4", :fill(0)) fails :bad_height(1, 0)
  expect parse(two_by_two + "1 2 3", :refuse) fails :wrong_count(4, 3)
  expect parse(two_by_two + "1 2 3 4 5", :refuse) fails :wrong_count(4, 5)
  expect parse("ncols 2000000000 nrows 2000000000 1", :refuse) fails :wrong_count(_, 1)
  expect parse("ncols 2 nrows 2000000000 1", :refuse) fails :wrong_count(_, 1)
}

test "of all the ways to wrap a grid, only that of its swapped shape is refused" {
  (columns, rows) = each((2, 2), (3, 3), (2, 3), (3, 2), (2, 4), (4, 2), (2, 5))
  line_end = each("\n", "\r\n", "\r", " \n\t\n\n ")
  (start, space, end) = each((line_end, " ", line_end), (" ", "\t\u{c} ", ""))
  count = columns * rows

  // Each bit says whether a line ends after that sample.
  for breaks in 0..1 << (count - 1) {
    var text = "ncols {columns} nrows {rows}{start}0", lengths: List<Int> = [1]
    for at in 1..count {
      is_new_line = (breaks >> (at - 1)) % 2 == 1
      text.add("{if is_new_line { line_end } else { space }}{at}")
      if is_new_line { lengths.push(1) } else { lengths[lengths.size - 1] += 1 }
    }

    if columns != rows and lengths == List.filled(columns, rows) {
      expect parse(text + end, :refuse) fails :swapped(_, _)
    } else {
      expect parse(text + end, :refuse)
        == Grid { columns, rows, heights: List.filled_by(count, at => Height(at * 1000)) }
    }
  }
}

test "a large grid only looks swapped if its very last line does too" {
  line = "12345 ".repeat(1000)
  start = "ncols 100 nrows 1000\n" + "{line}\n".repeat(99)
  expect parse(start + line, :refuse) fails :swapped(100, 1000)
  expect parse(start + "1\n" + "1 ".repeat(999), :refuse) succeeds
  expect parse(start, :refuse) fails :wrong_count(100_000, 99_000)
  expect parse(start + "{line}\n{line}", :refuse) fails :wrong_count(100_000, 101_000)
}

test "a fault in a later piece has the right row" {
  text = "ncols 1000 nrows 100 " + "12345 ".repeat(99_998) + "x 1"
  expect parse(text, :refuse) fails :bad_height(998, 99)
}

test "cutting text into pieces keeps its words" {
  text = " 1 22\n333  4444 5"
  pieces = cut_at_spaces(text, each(1..=20))
  expect pieces.flat_map(piece => piece.words().list()) == text.bytes.words().list()
}

import ./ascii_grid
import ./grid { Grid }
import ./height { Height }
import ./landscapes { Survey }
import ./tile_files { text_of }

test hides {
  0, 0                     => true
  0, 1                     => false
  5, -5000                 => false
  -9999, -9_999_001        => false

  // 32-bit floats are twice as far apart on one side of a power of two.
  -32_768, -32_768_001     => true
  -32_768, -32_768_002     => false
  -32_768, -32_767_999     => false

  // Rounding to a step can take a height beyond those that a grid may have.
  1_000_002, 1_000_002_000 => true
}

test "a marker hides just the heights that are read as holes" (drawn: Height) {
  power = 1 << each(0..20)
  for marker in [Int(drawn) / height.per_unit, power, -power] {
    for offset in -40..=40 {
      thousandths = marker * height.per_unit + offset
      text = "ncols 2 nrows 2 nodata_value {marker}" + " {height.text(thousandths)}".repeat(4)
      holes = ascii_grid.parse(text, :keep).hole_count() catch :bad_height(_, _) { 0 }
      expect hides(Nodata(marker), thousandths) == (holes == 4)
    }
  }
}

fn read_back(decoded: Terrain, marker: Nodata?) -> Grid {
  ascii_grid.parse(text_of(decoded, marker), :keep)
}

// Writes the grid with and without the marker, and returns the samples that became holes.
fn lost_samples(decoded: Terrain, marker: Nodata) -> List<Point> {
  (before, after) = (read_back(decoded, none), read_back(decoded, marker))
  List
    .filled_by(before.heights.size, at => Point { x: at % before.columns, y: at / before.columns })
    .filter(point => after.has_hole_at(point) and not before.has_hole_at(point))
}

test "a sample is found just if the marker would lose one, in a whole grid or a tile" (
  survey: Survey,
  tolerance: u8,
  pick: u16,
) {
  // With heights in half units, many are whole numbers.
  small = survey.grid()
  grid = Grid { ..small, heights: small.heights.map(sample => Height(sample * 500)) }
  layout = survey.landscape.layout()
  file = terrain.encode(grid, Int(tolerance) * 100, layout.tile_size)
  number = Int(pick) % layout.tile_count()
  whole = terrain.decode_bytes(file)
  alone = terrain.decode_one_from_bytes(file, layout.place_of(number))
  near = Int(read_back(whole, none).heights[Int(pick) % grid.heights.size]) / height.per_unit

  for marker in [Nodata(0), Nodata(near), Nodata(near + 1)] {
    for (decoded, origin) in [(whole, Point { x: 0, y: 0 }), (alone, layout.origin_of(number))] {
      lost = lost_samples(decoded, marker).map(point => origin.plus(point))
      match find_hidden(decoded, marker) {
        some(point) => expect lost.has(point)
        none => expect lost.is_empty()
      }
    }
  }
}

test "with no marker chosen, just the holes read as missing, at any depth" (
  survey: Survey,
  tolerance: u8,
  pick: u16,
) {
  // The ground is moved so that one sample is at -9999 or beside it, and the rest above and below.
  small = if each(false, true) { survey.grid() } else { survey.landscape.grid() }
  shift = -9_999_000 + each(-1, 0, 1) - small.heights[Int(pick) % small.heights.size]
  heights = List.filled_by(small.heights.size, at => {
    if small.is_hole.get(at) == true { Height(0) } else { Height(small.heights[at] + shift) }
  })

  grid = Grid { ..small, heights }
  layout = survey.landscape.layout()
  file = terrain.encode(grid, tolerance % 8, layout.tile_size)
  expect_holes_of(grid, terrain.decode_bytes(file))
  for number in 0..layout.tile_count() {
    expect_holes_of(grid, terrain.decode_one_from_bytes(file, layout.place_of(number)))
  }
}

fn expect_holes_of(grid: Grid, decoded: Terrain) {
  back = read_back(decoded, none)
  for at in 0..back.heights.size {
    point = Point { x: at % back.columns, y: at / back.columns }
    expect back.has_hole_at(point) == grid.has_hole_at(decoded.origin_of(0).plus(point))
  }

  // The header only has a marker if it needs one.
  expect text_of(decoded, none).contains("nodata_value")
    == (grid.hole_count() > 0 or back.heights.has(-9_999_000))
}

test "a lone sample is found wherever it is" {
  point = Point { x: each(0..8), y: each(0..6) }
  var heights = List<Height>.filled(8 * 6, 0)
  heights[point.y * 8 + point.x] = 7000
  decoded = terrain.decode_bytes(terrain.encode(Grid { columns: 8, rows: 6, heights }, 0, 4))
  expect find_hidden(decoded, 7) == point
}

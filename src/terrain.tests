// The rules in NOTES.md, checked on what comes back out of a file.
import codec
import crc
import ./height { Height, limit }
import ./landscapes { Landscape, Survey, with_holes }
import ./mesh
import ./plain { Corners }
import ./tile_files { header_of, version_1_file }

// A tile's triangles, and the height of each vertex, where they are in the grid.
type Placed { triangles: List<Corners> = [], heights: Map<Point, Int> = Map() }

fn decode_alone(file: [u8], place: Point) -> Placed {
  terrain = decode_one_from_bytes(file, place)
  (only, origin) = (terrain.tiles[0], terrain.origin_of(0))
  var placed = Placed {}
  for triangle in only.mesh.triangles() {
    [a, b, c] = triangle.corners()
    placed.triangles.push([a.plus(origin), b.plus(origin), c.plus(origin)])
    for corner in [a, b, c] { placed.heights[corner.plus(origin)] = only.height_at(corner) }
  }

  placed
}

fn expect_rules_hold(grid: Grid, tolerance: Tolerance, tile_size: TileSize) {
  file = encode(grid, tolerance, tile_size)
  layout = Layout { columns: grid.columns, rows: grid.rows, tile_size }
  tiles = List.filled_by(layout.tile_count(), number => decode_alone(file, layout.place_of(number)))
  for number, placed in tiles {
    for triangle in placed.triangles {
      expect plain.is_close(
        triangle,
        tolerance,
        point => placed.heights.get(point) else panic("a corner has a height"),
        point => grid.heights[point.y * grid.columns + point.x],
      )
    }

    // Any vertex of another tile that's on this one's edge is this one's too, at the same height.
    for other in tiles {
      for point, height in other.heights {
        if layout.extent_of(number).has(point.minus(layout.origin_of(number))) {
          expect placed.heights.get(point) == height
        }
      }
    }
  }

  triangles = tiles.flat_map(placed => placed.triangles)
  expect plain.is_joined(triangles)
  expect plain.covers(triangles, grid.columns - 1, grid.rows - 1)
}

test "tiles that are decoded alone fit the ground and each other" (
  landscape: Landscape,
  tolerance: u8,
) {
  expect_rules_hold(landscape.grid(), tolerance, landscape.tile_size())
}

test "the rules hold for any heights and tolerance" (heights: [Height; 30], tolerance: Tolerance) {
  expect_rules_hold(Grid { columns: 6, rows: 5, heights: copy heights[..] }, tolerance, 4)
}

test "the rules hold between the highest and lowest heights" {
  heights = List.filled_by(9 * 6, at => Height(if at % 4 == 0 { limit } else { 1 - limit }))
  expect_rules_hold(
    Grid { columns: 9, rows: 6, heights },
    each(0, 1, limit - 1, limit),
    each(4, 1024),
  )
}

fn hills() -> Grid {
  heights = List.filled_by(9 * 7, at => Height(at * at % 23 * 1000))
  placement = Placement { west: 100.0, south: 200.0, cell_width: 10.0, cell_depth: 20.0 }
  Grid { columns: 9, rows: 7, heights, placement }
}

// The holes are the first corner, a lake across the seams, and all but one sample of the east side.
fn hills_with_holes() -> Grid {
  with_holes(hills(), at => [0, 30, 31, 39, 40, 41].has(at) or (at % 9 > 6 and at != 26))
}

// Returns the file that version 1 of the format had for the same tiles.
fn as_version_1(file: [u8]) -> List<u8> {
  head = header_of(file)
  header_size = head.offset_of(0) - 8
  var out = concat(["RTIN", [1], u32(header_size).le_bytes(), file[9..header_size - 4]])
  checksum = crc.crc32(0, out)
  out.put_le32(checksum)
  for number in 0..head.description.layout.tile_count() {
    bits = file[head.offset_of(number)..head.offset_of(number + 1) - 4]
    out.extend(bits)
    out.put_le32(crc.crc32(checksum +% u32(number), bits))
  }

  out
}

// Writing and reading share their order and their predictions, so a change to those would pass
// every round trip, and still spoil the files that people have.
test "version 1 of the format stays as it is" {
  file = encode(hills(), 4000, 8)
  expect as_version_1(file) == version_1_file()
  expect decode_bytes(as_version_1(file)) == decode_bytes(file)
}

test "version 2 of the format stays as it is" {
  expect codec.hex(encode(hills(), 4000, 8))
    == "5254494e023d000000090708a01f8827000000000000594000000000000069400000000000002440"
      + "00000000000034401dbcfd3a085251cac113a0f177ffff3da7d40b03061272dc3f4ea2d389072d31"
      + "1311d1cc67016af42137"
}

test "version 3 of the format stays as it is" {
  expect codec.hex(encode(hills_with_holes(), 4000, 8))
    == "5254494e0345000000090708a01f8827000000000000594000000000000069400000000000002440"
      + "000000000000344025130000000000000003f81dc31914f896862bf68601a00d00597241621205f8"
      + "ffffffcefbfd21100a860e27225ae7d89a89282a760cb8a44cb0"
}

test "a version 1 file decodes like a new one, whole or a tile at a time" (
  landscape: Landscape,
  tolerance: u8,
  cell_size: i8,
) {
  // Files were written with cell sizes of 0 and less, too.
  placement = Placement { cell_width: F64(cell_size), cell_depth: F64(cell_size) }
  file = encode(Grid { ..landscape.grid(), placement }, tolerance, landscape.tile_size())
  older = as_version_1(file)
  expect decode_bytes(older) == decode_bytes(file)
  for number in 0..landscape.layout().tile_count() {
    place = landscape.layout().place_of(number)
    expect decode_one_from_bytes(older, place) == decode_one_from_bytes(file, place)
  }
}

test "dropped decimals come out of the tolerance" {
  expect encode(Grid { ..hills(), has_dropped_decimals: true }, 0, 4) fails :needs_tolerance

  var heights = List<Height>.filled(25, 0)
  heights[12] = 1
  grid = Grid { columns: 5, rows: 5, heights }
  expect decode_bytes(encode(grid, 1, 4)).tiles[0].mesh.vertex_count() == 4
  expect decode_bytes(encode(Grid { ..grid, has_dropped_decimals: true }, 1, 4)).tiles[0].mesh
      .vertex_count()
    > 4
}

test "a file records its tolerance, and a bump may use all that's left of it" {
  (tolerance, has_dropped_decimals, excess) =
    (Tolerance(each(2, 300_000, limit - 1)), each(false, true), each(0, 1))
  var heights = List<Height>.filled(25, 0)
  heights[12] = Height(tolerance - Int(has_dropped_decimals) + excess)
  file = encode(Grid { columns: 5, rows: 5, heights, has_dropped_decimals }, tolerance, 4)
  expect (decode_bytes(file).tiles[0].mesh.vertex_count() == 4) == (excess == 0)
  expect header_of(file).description.tolerance == tolerance
}

test "one tile is read from the header and its own bytes, and is the same as among the rest" {
  file = encode(hills(), 2000, 4)
  whole = decode_bytes(file)
  head = header_of(file)
  number = each(0..4)
  one = decode_one(file.size, whole.layout.place_of(number), (start, end) => {
    expect end <= head.offset_of(0)
      or (start, end) == (head.offset_of(number), head.offset_of(number + 1))
    copy file[start..end]
  })

  expect one.tiles == [whole.tiles[number]] and one.origin_of(0) == whole.origin_of(number)
}

test "one tile knows where it is on the map" {
  file = encode(hills(), 0, 4)
  one = decode_one_from_bytes(file, Point { x: 1, y: 0 })
  expect one.placement == Placement { ..hills().placement, west: 140.0, south: 240.0 }
}

test "a file with any bit flipped, cut short or added to is refused" {
  version = each(1..=3)
  var file = encode(if version == 3 { hills_with_holes() } else { hills() }, 2000, 4)
  if version == 1 { file = as_version_1(file) }
  for at in 0..file.size {
    expect decode_bytes(file[..at]) fails Damaged(_)
    for bit in 0..8 {
      file[at] ^= u8(1) << bit
      expect decode_bytes(file) fails Damaged(_)
      file[at] ^= u8(1) << bit
    }
  }

  expect decode_bytes(file + [0]) fails :trailing_bytes
}

test "a flipped bit is refused anywhere in a long header or a large tile" {
  // There are 400 small tiles, or one of about 20,000 bytes.
  heights = List.filled_by(81 * 81, at => Height(at * at * at % 10_000_019))
  var file = encode(Grid { columns: 81, rows: 81, heights }, 0, each(4, 128))
  for at in [30, 200, 440, 5000, file.size - 5] {
    file[at] ^= 1
    expect decode_bytes(file) fails Damaged(_)
    file[at] ^= 1
  }
}

test "a file that's cut short still gives the tiles that it has" {
  file = encode(hills(), 2000, 4)
  short = file[..file.size - 1]
  expect decode_alone(short, Point { x: 0, y: 1 }) == decode_alone(file, Point { x: 0, y: 1 })
  expect decode_alone(short, Point { x: 1, y: 1 }) fails :truncated
}

test "a tile that makes no sense is refused, even with the right checksum" {
  layout = Layout { columns: 9, rows: 5, tile_size: 4 }
  description = Description { layout, tolerance: 0, step: 1, placement: Placement {} }
  expect decode_bytes(header.write_file(description, [[0b1111_0], [0]])) fails :bad_tile(1, 0)
}

// Returns a file with one of its tiles taken from another, whose header has to be the same.
fn with_tile_from(file: [u8], other: [u8], number: Int) -> List<u8> {
  head = header_of(file)
  expect other.starts_with(file[..head.offset_of(0)])
  (start, end) = (head.offset_of(number), head.offset_of(number + 1))
  concat([file[..start], other[start..end], file[end..]])
}

test "a version 1 file whose tiles come from two grids is refused if they don't meet" {
  // One height on the seam has been corrected, which leaves each tile the same size.
  var heights = copy hills().heights
  heights[4] += 1000
  before = as_version_1(encode(hills(), 0, 4))
  after = as_version_1(encode(Grid { ..hills(), heights }, 0, 4))
  expect decode_bytes(with_tile_from(before, after, each(0, 1))) fails :bad_seam(1, 0)
}

test "wherever a download resumes in another file, each tile is the header's own or damaged" (
  landscape: Landscape,
  sample: u16,
) {
  grid = landscape.grid()
  var heights = copy grid.heights
  heights[Int(sample) % heights.size] += 1
  first = encode(grid, 0, landscape.tile_size())
  second = encode(Grid { ..grid, heights }, 0, landscape.tile_size())
  expect_no_mix_of(first, second)
}

test "so it is if the two files only differ in where a hole is" {
  first = encode(with_holes(hills(), at => at == 50), 0, 4)
  second = encode(with_holes(hills(), at => at == 52), 0, 4)
  expect_no_mix_of(first, second)
}

fn expect_no_mix_of(first: [u8], second: [u8]) {
  for cut in 0..=min(first.size, second.size) {
    mix = concat([first[..cut], second[cut..]])
    own = if mix.starts_with(first[..header.size_from(first)]) { first[..] } else { second[..] }
    expect_only_tiles_of(own, mix)
  }
}

// `mix` gives a tile just if that tile and the header are those of `own`.
fn expect_only_tiles_of(own: [u8], mix: [u8]) {
  if mix != own { expect decode_bytes(mix) fails Damaged(_) }

  head = header_of(own)
  for number in 0..head.description.layout.tile_count() {
    place = head.description.layout.place_of(number)
    (start, end) = (head.offset_of(number), head.offset_of(number + 1))
    if mix.starts_with(own[..head.offset_of(0)]) and mix.slice(start, end) == own[start..end] {
      expect decode_one_from_bytes(mix, place) == decode_one_from_bytes(own, place)
    } else {
      expect decode_one_from_bytes(mix, place) fails Damaged(_)
    }
  }
}

test "a sample comes back as a hole just if it was one, whole or tile by tile" (
  survey: Survey,
  tolerance: Tolerance,
) {
  (grid, layout) = (survey.grid(), survey.landscape.layout())
  file = encode(grid, tolerance, layout.tile_size)
  whole = decode_bytes(file)
  expect whole.has_holes == (grid.hole_count() > 0)
  for number, tile in whole.tiles {
    alone = decode_one_from_bytes(file, layout.place_of(number))
    expect alone.tiles == [tile] and alone.has_holes == whole.has_holes

    origin = layout.origin_of(number)
    for y in 0..=tile.mesh.extent.depth {
      for x in 0..=tile.mesh.extent.width {
        expect tile.holes.has(Point { x, y })
          == grid.holes.has((origin.y + y) * grid.columns + origin.x + x)
      }
    }
  }
}

test "keeping the holes of a grid that has none changes nothing" {
  expect encode(with_holes(hills(), _ => false), 2000, 4) == encode(hills(), 2000, 4)
}

test "a large grid with one real sample, or a level one with one hole, takes under 1,000 bytes" {
  ((x, y), is_rock) = (each((0, 0), (512, 512), (511, 513), (341, 683)), each(false, true))
  level = Grid {
    columns: 1025,
    rows: 1025,
    heights: List<Height>.filled(1025 * 1025, -999_999_999),
  }

  expect encode(with_holes(level, at => (at == y * 1025 + x) != is_rock), 0, 256).size < 1000
}

test "one hole in rough ground costs a few bytes, however many vertices its tile has" {
  heights = List.filled_by(257 * 257, at => Height(at * at % 1009))
  rough = Grid { columns: 257, rows: 257, heights }
  expect encode(with_holes(rough, at => at == 30_000), 0, 256).size
    < encode(rough, 0, 256).size + 30
}

test "tiles that disagree about a hole on their seam are refused, even with the right checksums" {
  // A hole's level is 0, as the ground's is, so nothing else differs.
  level = Grid { columns: 9, rows: 5, heights: List<Height>.filled(9 * 5, 0) }
  layout = Layout { columns: 9, rows: 5, tile_size: 4 }
  (row, with_hole) = (each(0..5), each(0, 1))
  bits = [0, 1].map(number => {
    grid = with_holes(level, at => at == 0 or (number == with_hole and at == row * 9 + 4))
    Tile(mesh.Mesh(layout.extent_of(number)), ground.under_tiles(grid, layout, 1, 0)[number])
      .encode()
  })

  description = Description {
    layout,
    tolerance: 0,
    step: 1,
    placement: Placement {},
    hole_count: 2,
  }

  expect decode_bytes(header.write_file(description, bits)) fails :bad_seam(1, 0)
}

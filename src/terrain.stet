// Turns a grid into a tile file, and reads back all of its tiles or just one.
import parallel
import ./geometry { Point, TileSize }
import ./grid { Grid, Placement }
import ./ground
import ./header { Damaged, Description, Header }
import ./height { Tolerance }
import ./layout { Layout, place_has_tile }
import ./refine
import ./rounding
import ./rules
import ./seams
import ./tile { Tile }

part proofs/terrain

pub type Refusal = needs_tolerance | no_such_tile(tile_columns: Int, tile_rows: Int)

pub Refusal is Shown {
  fn text(self) -> Text {
    match self {
      :needs_tolerance =>
        "some heights have more than three decimals, so the tolerance has to be at least 0.001"
      :no_such_tile(columns, rows) => "its tiles only go from 0,0 to {columns - 1},{rows - 1}"
    }
  }
}

pub fn encode(grid: Grid, tolerance: Tolerance, tile_size: TileSize) -> List<u8> fails Refusal {
  claim fails == (grid.has_dropped_decimals and tolerance == 0)
  claim if succeeds { is_encoding_of(result, grid, tolerance, tile_size) }

  // Dropped decimals have already used up as much as a thousandth of the tolerance.
  remaining = Tolerance.of(tolerance - Int(grid.has_dropped_decimals)) else fail :needs_tolerance
  grain = rounding.grain_of(grid.heights)
  step = rounding.step_for(remaining, grain)

  // The smallest triangles are never tested, so they rely on this.
  prove every height in grid.heights { rounding.is_near_enough(height, step, remaining) } by {
    // The step was chosen for it, given that every height is a multiple of the grain.
    rounding.vertex_is_within_tolerance(height, remaining, grain)
  }

  layout = Layout { columns: grid.columns, rows: grid.rows, tile_size }
  grounds = ground.under_tiles(grid, layout, step, remaining)
  meshes = refine.meshes(layout, grounds)
  bits = parallel.filled_by(meshes.size, number => Tile(meshes[number], grounds[number]).encode())
  description = Description {
    layout,
    tolerance,
    step,
    placement: grid.placement,
    hole_count: grid.hole_count(),
  }

  spec tiles = range_list(0, meshes.size).map(number => Tile(meshes[number], grounds[number]))
  proof rules.follow_from_stages(grid, remaining, layout, grounds, meshes, tiles)
  prove rules.are_coarsest(grid, remaining, step, layout, tiles)
  file = header.write_file(description, bits)
  prove Contents { file, description, bits, tiles }.are_in(file)
  file
}

// Encodes a grid, and returns the file and what's decoded from it.
pub fn round_trip(grid: Grid, tolerance: Tolerance, tile_size: TileSize) -> (List<u8>, Terrain)
    fails Refusal {
  claim fails == (grid.has_dropped_decimals and tolerance == 0)
  claim decode_bytes never failed

  // The decoded tiles keep SPEC.md's rules, with a thousandth to spare if decimals were dropped.
  claim if succeeds {
    rules.are_kept(
      grid,
      tolerance - Int(grid.has_dropped_decimals),
      result.1.layout,
      result.1.tiles,
    )
  }

  file = encode(grid, tolerance, tile_size)
  decoded = decode_bytes(file) catch e { panic("a new file can't be decoded: {e}") }
  (file, decoded)
}

// Some decoded tiles. `layout` and `placement` describe just those, and `first_place` is the column
// and row that the first one has in its file. `has_holes` is about that whole file.
pub data Terrain {
  layout: Layout,
  placement: Placement,
  first_place: Point,
  has_holes: Bool,
  tiles: List<Tile>,
}

// A tile file of `size` bytes is read through a function, which returns the bytes between two
// offsets.
pub fn read_header<E>(size: Size, read: fn(Size, Size) -> List<u8> fails E) -> Header {
  header_size = header.size_from(read(0, min(size, header.prefix_size)))
  if header_size > size { fail Damaged.truncated }
  header.parse(read(0, header_size))
}

pub fn decode_all<E>(size: Size, read: fn(Size, Size) -> List<u8> fails E) -> Terrain {
  head = read_header(size, read)
  layout = head.description.layout
  (start, end) = (head.offset_of(0), head.offset_of(layout.tile_count()))
  if end > size { fail Damaged.truncated }
  if end < size { fail Damaged.trailing_bytes }

  tiles = decode_tiles(head, read(start, end))
  check_seams(layout, tiles)
  Terrain {
    layout,
    placement: head.description.placement,
    first_place: Point { x: 0, y: 0 },
    has_holes: head.description.has_holes(),
    tiles,
  }
}

// Reads nothing but the header and the tile in that column and row.
pub fn decode_one<E>(
  size: Size,
  place: Point,
  read: fn(Size, Size) -> List<u8> fails E,
) -> Terrain {
  head = read_header(size, read)
  Description { layout, placement, .. } = head.description
  number =
    layout.tile_at(place) else fail Refusal.no_such_tile(layout.tile_columns(), layout.tile_rows())
  if head.offset_of(number + 1) > size { fail Damaged.truncated }
  only = decode_tile(head, number, read(head.offset_of(number), head.offset_of(number + 1)))
    else fail damage_at(place)

  (origin, extent) = (layout.origin_of(number), layout.extent_of(number))
  rows_below = layout.rows - 1 - origin.y - extent.depth
  Terrain {
    layout: Layout { ..layout, columns: extent.width + 1, rows: extent.depth + 1 },
    placement: Placement {
      ..placement,
      west: placement.west + F64(origin.x) * placement.cell_width,
      south: placement.south + F64(rows_below) * placement.cell_depth,
    },
    first_place: place,
    has_holes: head.description.has_holes(),
    tiles: [only],
  }
}

// Takes all of a file after its header.
fn decode_tiles(head: Header, bytes: [u8]) -> List<Tile> fails Damaged {
  require bytes.size == head.offset_of(head.description.layout.tile_count()) - head.offset_of(0)
  claim never panics except ["deep recursion"]
  claim if succeeds { rules.have_extents(head.description.layout, result) }
  claim every contents: Contents {
    if contents.is_led_to_by(head) and bytes == contents.file[head.offset_of(0)..] {
      succeeds and result == contents.tiles
    }
  }

  (layout, start) = (head.description.layout, head.offset_of(0))
  decoded = parallel.filled_by(layout.tile_count(), number => {
    decode_tile(
      head,
      number,
      bytes[head.offset_of(number) - start..head.offset_of(number + 1) - start],
    )
  })

  prove every contents: Contents {
    if contents.is_led_to_by(head) and bytes == contents.file[start..] {
      every number in 0..decoded.size { decoded[number] == contents.tiles[number] }
    }
  } by {
    prove every number in 0..decoded.size { decoded[number] == contents.tiles[number] } by {
      tile_is_found(contents, head, number)
      prove bytes[head.offset_of(number) - start..head.offset_of(number + 1) - start]
        == contents.file[head.offset_of(number)..head.offset_of(number + 1)]
    }
  }

  var tiles = List<Tile>()
  tiles.reserve(decoded.size)
  spec all = decoded
  for number, tile in take decoded {
    invariant tiles.size == number and every at in 0..number { all[at] == tiles[at] }

    tiles.push(tile else fail damage_at(layout.place_of(number)))
  }

  tiles
}

// Returns none if the tile is damaged.
fn decode_tile(head: Header, number: Int, bytes: [u8]) -> Tile? {
  require 0 <= number < head.description.layout.tile_count()
  claim never panics except ["deep recursion"]
  claim if result is some(tile) {
    tile.mesh.extent == head.description.layout.extent_of(number)
  }

  claim every bits: List<u8> {
    every written: Tile {
      if head.is_part_with(number, bytes, bits)
          and is_tile_with(written, bits, head.description, number) {
        result == written
      }
    }
  }

  Description { layout, step, .. } = head.description
  bits = try head.checked_bits(number, bytes)
  tile.decode(bits, layout.extent_of(number), step, head.description.has_holes()) catch _ { none }
}

fn check_seams(layout: Layout, tiles: [Tile]) fails Damaged {
  proved require rules.have_extents(layout, tiles)
  claim never panics
  claim succeeds == rules.have_same_seams(layout, tiles)
  claim if succeeds { rules.are_joined(layout, tiles) }

  if seams.find_misfit(layout, tiles) is some(number) {
    place = layout.place_of(number)
    fail :bad_seam(place.x, place.y)
  }

  proof rules.seams_join_tiles(layout, tiles)
}

fn damage_at(place: Point) -> Damaged { :bad_tile(place.x, place.y) }

// This is `decode_all` for a file that's in memory, so that its claims can speak of the bytes.
pub fn decode_bytes(file: [u8]) -> Terrain {
  claim never panics except ["deep recursion"]
  claim terminates

  // Whoever wrote the file, its tiles have no crack between them.
  claim if succeeds {
    result.tiles.size == result.layout.tile_count()
      and rules.have_same_seams(result.layout, result.tiles)
      and rules.are_joined(result.layout, result.tiles)
  }

  claim every contents: Contents {
    if contents.are_in(file)
        and rules.have_same_seams(contents.description.layout, contents.tiles) {
      succeeds and result.layout == contents.description.layout and result.tiles == contents.tiles
    }
  }

  proof header_is_found(file)
  decode_all(file.size, (start, end) => copy file[start..end])
}

// No command calls this, since `decode --tile` reads only the parts of a file that it needs. It's
// here to carry the claims about `decode_one`, which need the whole file's bytes, and for tests.
pub fn decode_one_from_bytes(file: [u8], place: Point) -> Terrain {
  claim never panics except ["deep recursion"]
  claim terminates

  // A tile that's decoded alone is the same as among the rest.
  claim every contents: Contents {
    if contents.are_in(file) and contents.description.layout.tile_at(place) is some(number) {
      succeeds and result.tiles == [contents.tiles[number]] and result.first_place == place
    }
  }

  proof header_is_found(file)
  prove every contents: Contents {
    every head: Header {
      if contents.is_led_to_by(head)
          and contents.description.layout.tile_at(place) is some(number) {
        contents.has_tile_for(head, number)
      }
    }
  } by {
    if contents.description.layout.tile_at(place) is some(number) {
      place_has_tile(contents.description.layout, place)
      tile_is_found(contents, head, number)
    }
  }

  decode_one(file.size, place, (start, end) => copy file[start..end])
}

// Returns the column and row that a tile has in its file.
pub fn Terrain.place_of(self, number: Int) -> Point { @first_place.plus(@layout.place_of(number)) }

// Returns the sample of the whole grid that is a tile's (0, 0).
pub fn Terrain.origin_of(self, number: Int) -> Point {
  place = @place_of(number)
  Point { x: place.x * @layout.tile_size, y: place.y * @layout.tile_size }
}

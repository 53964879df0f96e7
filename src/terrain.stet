// Turns a grid into a tile file, and reads back all of its tiles or just one.
import parallel
import ./geometry { Point, TileSize }
import ./grid { Grid, Placement }
import ./ground
import ./header { Damaged, Description, Header }
import ./height { Tolerance }
import ./layout { Layout }
import ./refine
import ./rounding
import ./tile { Tile }

part proofs/terrain

pub type Refusal = needs_tolerance | no_such_tile(tile_columns: Int, tile_rows: Int)

pub Refusal is Shown {
  fn text(self) -> Text {
    match self {
      :needs_tolerance =>
        "some heights have more than three decimals, so the tolerance has to be at least 0.001"
      :no_such_tile(columns, rows) => "its tiles only go from 0,0 to {columns - 1},{rows - 1}"
    }
  }
}

pub fn encode(grid: Grid, tolerance: Tolerance, tile_size: TileSize) -> List<u8> fails Refusal {
  // Dropped decimals have already used up as much as a thousandth of the tolerance.
  remaining = Tolerance.of(tolerance - Int(grid.is_cut)) else fail :needs_tolerance
  step = rounding.step_for(remaining, rounding.grain_of(grid.heights))
  layout = Layout { columns: grid.columns, rows: grid.rows, tile_size }
  grounds = ground.under_tiles(grid, layout, step, remaining)
  meshes = refine.meshes(layout, grounds)
  tiles = parallel.filled_by(meshes.size, number => Tile(meshes[number], grounds[number]).encode())
  header.write_file(Description { layout, tolerance, step, placement: grid.placement }, tiles)
}

// Some decoded tiles. `layout` and `placement` describe just those, and `first_place` is the column
// and row that the first one has in its file.
pub data Terrain { layout: Layout, placement: Placement, first_place: Point, tiles: List<Tile> }

// A tile file of `size` bytes is read through a function, which returns the bytes between two
// offsets.
pub fn read_header<E>(size: Size, read: fn(Size, Size) -> List<u8> fails E) -> Header {
  header_size = header.size_from(read(0, min(size, header.prefix_size)))
  if header_size > size { fail Damaged.truncated }
  header.parse(read(0, header_size))
}

pub fn decode_all<E>(size: Size, read: fn(Size, Size) -> List<u8> fails E) -> Terrain {
  head = read_header(size, read)
  layout = head.description.layout
  (start, end) = (head.offset_of(0), head.offset_of(layout.tile_count()))
  if end > size { fail Damaged.truncated }
  if end < size { fail Damaged.trailing_bytes }

  tiles = decode_tiles(head, read(start, end))
  Terrain {
    layout,
    placement: head.description.placement,
    first_place: Point { x: 0, y: 0 },
    tiles,
  }
}

// Reads nothing but the header and the tile in that column and row.
pub fn decode_one<E>(
  size: Size,
  place: Point,
  read: fn(Size, Size) -> List<u8> fails E,
) -> Terrain {
  head = read_header(size, read)
  Description { layout, placement, .. } = head.description
  number =
    layout.tile_at(place) else fail Refusal.no_such_tile(layout.tile_columns(), layout.tile_rows())
  if head.offset_of(number + 1) > size { fail Damaged.truncated }
  only = decode_tile(head, number, read(head.offset_of(number), head.offset_of(number + 1)))
    else fail damage_at(place)

  (origin, extent) = (layout.origin_of(number), layout.extent_of(number))
  rows_below = layout.rows - 1 - origin.y - extent.depth
  Terrain {
    layout: Layout { ..layout, columns: extent.width + 1, rows: extent.depth + 1 },
    placement: Placement {
      ..placement,
      west: placement.west + F64(origin.x) * placement.cell_width,
      south: placement.south + F64(rows_below) * placement.cell_depth,
    },
    first_place: place,
    tiles: [only],
  }
}

// Takes all of a file after its header.
fn decode_tiles(head: Header, bytes: [u8]) -> List<Tile> fails Damaged {
  claim every file: List<u8> {
    every bits: List<List<u8>> {
      every written: List<Tile> {
        if head.leads_to(file, bits)
            and bytes == file[head.offset_of(0)..]
            and are_bits_of(bits, written, head.description) {
          succeeds and result == written
        }
      }
    }
  }

  (layout, start) = (head.description.layout, head.offset_of(0))
  decoded = parallel.filled_by(layout.tile_count(), number => {
    decode_tile(
      head,
      number,
      bytes[head.offset_of(number) - start..head.offset_of(number + 1) - start],
    )
  })

  var tiles = List<Tile>()
  tiles.reserve(decoded.size)
  spec all = decoded
  for number, tile in take decoded {
    invariant tiles.size == number and every at in 0..number { all[at] == tiles[at] }

    tiles.push(tile else fail damage_at(layout.place_of(number)))
  }

  tiles
}

// Returns none if the tile is damaged.
fn decode_tile(head: Header, number: Int, bytes: [u8]) -> Tile? {
  claim every bits: List<u8> {
    every written: Tile {
      if head.is_part_with(number, bytes, bits)
          and is_tile_with(written, bits, head.description, number) {
        result == written
      }
    }
  }

  Description { layout, step, .. } = head.description
  bits = try head.checked_bits(number, bytes)
  tile.decode(bits, layout.extent_of(number), step) catch _ { none }
}

fn damage_at(place: Point) -> Damaged { :bad_tile(place.x, place.y) }

pub fn decode_bytes(file: [u8]) -> Terrain {
  claim every description: Description {
    every bits: List<List<u8>> {
      every tiles: List<Tile> {
        if header.is_file_of(file, description, bits) and are_bits_of(bits, tiles, description) {
          succeeds and result.layout == description.layout and result.tiles == tiles
        }
      }
    }
  }

  decode_all(file.size, (start, end) => copy file[start..end])
}

pub fn decode_one_from_bytes(file: [u8], place: Point) -> Terrain {
  claim every description: Description {
    every bits: List<List<u8>> {
      every tiles: List<Tile> {
        if header.is_file_of(file, description, bits)
            and are_bits_of(bits, tiles, description)
            and description.layout.tile_at(place) is some(number) {
          succeeds and result.tiles == [tiles[number]] and result.first_place == place
        }
      }
    }
  }

  decode_one(file.size, place, (start, end) => copy file[start..end])
}

// Returns the column and row that a tile has in its file.
pub fn Terrain.place_of(self, number: Int) -> Point { @first_place.plus(@layout.place_of(number)) }

// Returns the sample of the whole grid that is a tile's (0, 0).
pub fn Terrain.origin_of(self, number: Int) -> Point {
  place = @place_of(number)
  Point { x: place.x * @layout.tile_size, y: place.y * @layout.tile_size }
}

// The start of a tile file, which describes the grid and says where each tile is.
//
//   5 bytes    "RTIN", and the format's version, which is 1
//   4 bytes    the size of the whole header
//   5 varints  columns, rows, tile size, tolerance and step
//   4 doubles  west, south, cell width and cell depth
//   varints    the size of each tile, with its checksum
//   4 bytes    the CRC-32 of all that
//
// The tiles follow in order. Each ends with its own CRC-32, which starts from the header's plus the
// tile's number, so that it also catches a tile in the wrong place. Numbers are little-endian.
import crc
import cursor
import leb128
import ./geometry { TileSize }
import ./grid { Count, Placement }
import ./height { Tolerance }
import ./layout { Layout }
import ./rounding { Step }

const magic = "RTIN"
const version = 1
const checksum_size = 4

// How much of a file it takes to learn its header's size.
pub const prefix_size = 9

pub data Description { layout: Layout, tolerance: Tolerance, step: Step, placement: Placement }

pub fn Description.summary(self) -> Text {
  """
    samples    {@layout.columns} x {@layout.rows}
    tiles      {@layout.tile_columns()} x {@layout.tile_rows()}
    tile size  {@layout.tile_size}
    tolerance  {height.text(@tolerance)}
    step       {height.text(@step)}

    """
}

// `offsets` has where each tile starts in the file, and then where the last one ends.
pub type Header { pub readonly description: Description, offsets: List<Size>, checksum: u32 }

pub type Damaged =
  | not_tiles
  | unknown_version(u8)
  | truncated
  | trailing_bytes
  | bad_header
  | bad_tile(column: Int, row: Int)

pub Damaged is Shown {
  fn text(self) -> Text {
    match self {
      :not_tiles => "it isn't a tile file"
      :unknown_version(found) =>
        "it's in version {found} of the format, and only {version} is known"
      :truncated => "it's cut short"
      :trailing_bytes => "there's more data after the last tile"
      :bad_header => "its header is damaged"
      :bad_tile(column, row) => "tile {column},{row} is damaged"
    }
  }
}

// Returns a whole file, given the bits of each tile.
pub fn write_file(description: Description, tiles: [List<u8>]) -> List<u8> {
  require tiles.size == description.layout.tile_count()

  Description { layout, tolerance, step, placement } = description
  var out = concat([magic, [version, 0, 0, 0, 0]])
  for number in [layout.columns, layout.rows, layout.tile_size, tolerance, step] {
    leb128.put(edit out, u64(number))
  }

  for number in [placement.west, placement.south, placement.cell_width, placement.cell_depth] {
    out.put_le64(number.bits())
  }

  for tile in tiles { leb128.put(edit out, u64(tile.size + checksum_size)) }
  out.store_le32(prefix_size - 4, u32(out.size + checksum_size))
  checksum = crc.crc32(0, out)
  out.put_le32(checksum)

  for number, tile in tiles {
    out.extend(tile)
    out.put_le32(tile_checksum(checksum, number, tile))
  }

  out
}

fn tile_checksum(header_checksum: u32, number: Int, bits: [u8]) -> u32 {
  crc.crc32(header_checksum +% u32.wrap(number), bits)
}

// Takes the first `prefix_size` bytes of a file, or all of a shorter one.
pub fn size_from(prefix: [u8]) -> Size fails Damaged {
  claim never panics

  if not prefix.starts_with(magic) { fail :not_tiles }
  if prefix.size < prefix_size { fail :truncated }
  if prefix[4] != version { fail :unknown_version(prefix[4]) }
  prefix.load_le32(prefix_size - 4)
}

// Takes exactly the header's bytes.
pub fn parse(bytes: [u8]) -> Header fails Damaged {
  claim never panics

  end = bytes.size - checksum_size
  if end < prefix_size { fail :bad_header }
  checksum = bytes.load_le32(end)
  if crc.crc32(0, bytes[..end]) != checksum { fail :bad_header }

  var input = cursor.new(bytes[prefix_size..end])
  description = (read_description(edit input) catch _ { none }) else fail :bad_header

  var offsets: List<Size> = [bytes.size], offset: Size = bytes.size
  while not input.is_at_end() {
    size = input.varint_size() catch _ { fail :bad_header }
    offset = Size.of(offset + size) else fail :bad_header
    offsets.push(offset)
  }

  if offsets.size - 1 != description.layout.tile_count() { fail :bad_header }
  Header { description, offsets, checksum }
}

// Returns none if a number is out of range.
fn read_description(edit input: cursor.Cursor) -> Description? {
  Description {
    layout: Layout {
      columns: try Count.of(input.varint_size()),
      rows: try Count.of(input.varint_size()),
      tile_size: try TileSize.of(input.varint_size()),
    },
    tolerance: try Tolerance.of(input.varint_size()),
    step: try Step.of(input.varint_size()),
    placement: Placement {
      west: F64.from_bits(input.le64()),
      south: F64.from_bits(input.le64()),
      cell_width: F64.from_bits(input.le64()),
      cell_depth: F64.from_bits(input.le64()),
    },
  }
}

// Returns where a tile starts in the file. The one after the last starts at the file's end.
pub fn Header.offset_of(self, tile: Int) -> Size { @offsets[tile] }

// Takes a tile's part of the file, and returns its bits if its checksum is right.
pub fn Header.checked_bits(self, tile: Int, bytes: [u8]) -> [u8]? {
  end = bytes.size - checksum_size
  if end < 0 or tile_checksum(@checksum, tile, bytes[..end]) != bytes.load_le32(end) { return none }
  bytes[..end]
}

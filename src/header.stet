// The start of a tile file, which describes the grid and says where each tile is.
//
//   5 bytes    "RTIN", and the format's version, which is 3 if the grid has holes and otherwise 2
//   4 bytes    the size of the whole header
//   5 varints  columns, rows, tile size, tolerance and step
//   4 doubles  west, south, cell width and cell depth
//   varints    the size of each tile, with its checksum
//   8 bytes    the number of holes, in version 3 only
//   8 bytes    the fingerprint, which is the CRC-64 of all the tiles' bits
//   4 bytes    the CRC-32 of all that
//
// The tiles follow in order. Each ends with its own CRC-32, which starts from the header's plus the
// tile's number, so that it also catches a tile in the wrong place. Numbers are little-endian.
//
// A reader skips the fingerprint. It's there to give files with different tiles different header
// checksums, so that a tile of one is damaged in the other. Version 1, which is still read, is the
// same as version 2 but has no fingerprint.
import crc
import cursor
import leb128
import ./geometry { TileSize }
import ./grid { Count, Placement }
import ./height { Tolerance }
import ./layout { Layout }
import ./rounding { Step }

part proofs/header

const magic = "RTIN"
const first_version = 1
const plain_version = 2
const holes_version = 3
const latest_version = holes_version

const checksum_size = 4
const fingerprint_size = 8
const hole_count_size = 8

// How much of a file it takes to learn its header's size.
pub const prefix_size = 9

pub data Description {
  layout: Layout,
  tolerance: Tolerance,
  step: Step,
  placement: Placement,
  hole_count: Size = 0,
}

pub fn Description.has_holes(self) -> Bool { @hole_count > 0 }

pub fn Description.has_room_for_holes(self) -> Bool {
  @hole_count <= @layout.columns * @layout.rows
}

pub fn Description.summary(self) -> Text {
  lines = """
    samples    {@layout.columns} x {@layout.rows}
    tiles      {@layout.tile_columns()} x {@layout.tile_rows()}
    tile size  {@layout.tile_size}
    tolerance  {height.text(@tolerance)}
    step       {height.text(@step)}

    """

  if @has_holes() { "{lines}holes      {@hole_count}\n" } else { lines }
}

// `offsets` has where each tile starts in the file, and then where the last one ends.
pub type Header { pub readonly description: Description, offsets: List<Size>, checksum: u32 }
  claim @offsets.size == @description.layout.tile_count() + 1 and is_ascending(@offsets)

pub type Damaged =
  | not_tiles
  | unknown_version(u8)
  | truncated
  | trailing_bytes
  | bad_header
  | bad_tile(column: Int, row: Int)
  | bad_seam(column: Int, row: Int)

pub Damaged is Shown {
  fn text(self) -> Text {
    match self {
      :not_tiles => "it isn't a tile file"
      :unknown_version(found) =>
        "it's in version {found} of the format, and the latest that's known is {latest_version}"
      :truncated => "it's cut short"
      :trailing_bytes => "there's more data after the last tile"
      :bad_header => "its header is damaged"
      :bad_tile(column, row) => "tile {column},{row} is damaged"
      :bad_seam(column, row) => "tile {column},{row} doesn't match its neighbors"
    }
  }
}

// Whether `file` is a whole tile file with this description and these tiles' bits.
// - It may be in any version of the format.
// - It leaves out the grid's place on the map, and the fingerprint's value.
pub spec fn is_file_of(file: [u8], description: Description, tiles: [List<u8>]) -> Bool {
  size = header_size_in(file)
  prefix_size <= size <= file.size
    and is_header_of(file[..size], description, tiles)
    and file.size == size + total_size(tiles)
    and has_tiles(file, size, file.load_le32(size - checksum_size), tiles)
}

// Returns a whole file, given the bits of each tile.
pub fn write_file(description: Description, tiles: [List<u8>]) -> List<u8> {
  require tiles.size == description.layout.tile_count(), description.has_room_for_holes()
  claim is_file_of(result, description, tiles)

  var out = write_header(description, tiles)
  spec header = out
  checksum = out.load_le32(out.size - checksum_size)
  for number, tile in tiles {
    // Each tile so far is where the header says that it is.
    invariant has_tiles(out, header.size, checksum, tiles[..number])

    spec before = out
    out.extend(tile)
    out.put_le32(tile_checksum(checksum, number, tile))
    proof one_more_tile(before, out, header.size, checksum, tiles, number)
  }

  out
}

fn write_header(description: Description, tiles: [List<u8>]) -> List<u8> {
  proved require tiles.size == description.layout.tile_count(), description.has_room_for_holes()
  claim is_header_of(result, description, tiles)

  var fields = List<u8>()
  write_description(edit fields, description)
  spec described = fields
  for number, tile in tiles {
    invariant fields == described + sizes_of(tiles[..number])

    leb128.put(edit fields, u64(tile.size + checksum_size))
  }

  if description.has_holes() { fields.put_le64(u64(description.hole_count)) }
  fields.put_le64(fingerprint_of(tiles))

  version: u8 = if description.has_holes() { holes_version } else { plain_version }
  var out = concat([magic, [version]])
  out.put_le32(u32(prefix_size + fields.size + checksum_size))
  out.extend(fields)
  spec checked = out
  out.put_le32(crc.crc32(0, out))
  prove out[..checked.size] == checked and checked[prefix_size..] == fields
  out
}

fn write_description(edit out: List<u8>, description: Description) {
  proved require out.is_empty()
  claim out.starts_with(numbers_of(description))
    and out.size == numbers_of(description).size + placement_size

  Description { layout, tolerance, step, placement, hole_count: _ } = description
  for number in [layout.columns, layout.rows, layout.tile_size, tolerance, step] {
    leb128.put(edit out, u64(number))
  }

  for number in [placement.west, placement.south, placement.cell_width, placement.cell_depth] {
    out.put_le64(number.bits())
  }
}

// A CRC-32 wouldn't do. Under the header's own, a change to a tile could cancel one to the header.
fn fingerprint_of(tiles: [List<u8>]) -> u64 {
  var fingerprint = u64(0)
  for tile in tiles { fingerprint = crc.crc64(fingerprint, tile) }
  fingerprint
}

// Returns the size of what comes between the tiles' sizes and the header's checksum.
fn trailer_size(version: u8) -> Size {
  if version == first_version { return 0 }
  if version == holes_version { hole_count_size + fingerprint_size } else { fingerprint_size }
}

fn tile_checksum(header_checksum: u32, number: Int, bits: [u8]) -> u32 {
  crc.crc32(header_checksum +% u32.wrap(number), bits)
}

// Takes the first `prefix_size` bytes of a file, or all of a shorter one.
pub fn size_from(prefix: [u8]) -> Size fails Damaged {
  claim never panics
  claim if has_prefix(prefix) { succeeds and result == header_size_in(prefix) }

  if not prefix.starts_with(magic) { fail :not_tiles }
  if prefix.size < prefix_size { fail :truncated }
  if not (first_version <= prefix[4] <= latest_version) { fail :unknown_version(prefix[4]) }
  prefix.load_le32(prefix_size - 4)
}

// Takes exactly the header's bytes.
pub fn parse(bytes: [u8]) -> Header fails Damaged {
  claim never panics
  claim every description: Description {
    every tiles: List<List<u8>> {
      if is_header_of(bytes, description, tiles)
          and bytes.size + total_size(tiles) <= Size.largest() {
        succeeds and result.was_read_from(bytes, description, tiles)
      }
    }
  }

  end = bytes.size - checksum_size
  if end < prefix_size { fail :bad_header }
  checksum = bytes.load_le32(end)
  if crc.crc32(0, bytes[..end]) != checksum { fail :bad_header }

  sizes_end = end - trailer_size(bytes[4])
  if sizes_end < prefix_size { fail :bad_header }
  hole_count = read_hole_count(bytes[4], bytes[sizes_end..end]) else fail :bad_header
  var input = cursor.new(bytes[prefix_size..sizes_end])
  description = (read_description(edit input, hole_count) catch _ { none }) else fail :bad_header

  offsets = read_offsets(edit input, bytes.size) else fail :bad_header
  if offsets.size - 1 != description.layout.tile_count() { fail :bad_header }
  if not description.has_room_for_holes() { fail :bad_header }
  Header { description, offsets, checksum }
}

// Returns none if the version is the one for holes, and the count is 0 or out of range.
fn read_hole_count(version: u8, trailer: [u8]) -> Size? {
  if version != holes_version { return 0 }
  count = try Size.of(try trailer.le64(0))
  if count > 0 { count } else { none }
}

// Reads the sizes of the tiles. Returns none if one is cut short, or they add up to too much.
fn read_offsets(edit input: cursor.Cursor, start: Size) -> List<Size>? {
  claim if result is some(offsets) { is_ascending(offsets) }
  claim every tiles: List<List<u8>> {
    if old input.rest == sizes_of(tiles) and start + total_size(tiles) <= Size.largest() {
      result is some(offsets)
        and offsets.size == tiles.size + 1
        and are_offsets_of(offsets, start, tiles)
    }
  }

  var offsets: List<Size> = [start], offset = start
  while not input.is_at_end() {
    invariant is_ascending(offsets) and offsets.size > 0 and offsets.last() == offset
    invariant every tiles: List<List<u8>> {
      if old input.rest == sizes_of(tiles) and start + total_size(tiles) <= Size.largest() {
        are_offsets_of(offsets, start, tiles) and input.rest == sizes_of(tiles[offsets.size - 1..])
      }
    }

    prove every tiles: List<List<u8>> {
      if offsets.size - 1 <= tiles.size
          and input.rest == sizes_of(tiles[offsets.size - 1..])
          and total_size(tiles) <= Size.largest() {
        is_next_size(input.rest, tiles, offsets.size - 1)
      }
    } by {
      next_size(input.rest, tiles, offsets.size - 1)
    }

    size = input.varint_size() catch _ { return none }
    offset = try Size.of(offset + size)
    offsets.push(offset)
  }

  offsets
}

// Returns none if a number is out of range.
fn read_description(edit input: cursor.Cursor, hole_count: Size) -> Description? {
  claim every written: Description {
    size = numbers_of(written).size + placement_size
    if (old input.rest).starts_with(numbers_of(written))
        and size <= (old input.rest).size
        and written.hole_count == hole_count {
      succeeds
        and result is some(description)
        and description.has_numbers_of(written)
        and input.rest == (old input.rest)[size..]
    }
  }

  Description {
    layout: try read_layout(edit input),
    tolerance: try Tolerance.of(read_number(edit input)),
    step: try Step.of(read_number(edit input)),
    placement: Placement {
      west: F64.from_bits(input.le64()),
      south: F64.from_bits(input.le64()),
      cell_width: F64.from_bits(input.le64()),
      cell_depth: F64.from_bits(input.le64()),
    },
    hole_count,
  }
}

fn read_layout(edit input: cursor.Cursor) -> Layout? {
  claim every written: Layout {
    if (old input.rest).starts_with(numbers_of_layout(written)) {
      succeeds and result == written and old input.rest == numbers_of_layout(written) + input.rest
    }
  }

  Layout {
    columns: try Count.of(read_number(edit input)),
    rows: try Count.of(read_number(edit input)),
    tile_size: try TileSize.of(read_number(edit input)),
  }
}

fn read_number(edit input: cursor.Cursor) -> Size {
  claim every number: Size {
    if (old input.rest).starts_with(leb128.encoding(number)) {
      succeeds and result == number and old input.rest == leb128.encoding(number) + input.rest
    }
  }

  input.varint_size()
}

// Returns where a tile starts in the file. The one after the last starts at the file's end.
pub fn Header.offset_of(self, tile: Int) -> Size { @offsets[tile] }

// Takes a tile's part of the file, and returns its bits if its checksum is right.
pub fn Header.checked_bits(self, tile: Int, bytes: [u8]) -> [u8]? {
  claim every bits: List<u8> {
    if @is_part_with(tile, bytes, bits) { result == bits }
  }

  end = bytes.size - checksum_size
  if end < 0 or tile_checksum(@checksum, tile, bytes[..end]) != bytes.load_le32(end) { return none }
  bytes[..end]
}

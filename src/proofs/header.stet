// The format of a tile file, for the proof that one reads back.
part of header

const placement_size = 32

spec fn has_prefix(bytes: [u8]) -> Bool {
  bytes.size >= prefix_size and bytes[..4] == magic.bytes and 1 <= bytes[4] <= latest_version
}

pub spec fn header_size_in(bytes: [u8]) -> Int {
  if bytes.size >= prefix_size { Int(bytes.load_le32(prefix_size - 4)) } else { 0 }
}

spec fn numbers_of(description: Description) -> [u8] {
  opaque
  Description { layout, tolerance, step, .. } = description
  numbers_of_layout(layout) + leb128.encoding(tolerance) + leb128.encoding(step)
}

spec fn numbers_of_layout(layout: Layout) -> [u8] {
  opaque
  leb128.encoding(layout.columns) + leb128.encoding(layout.rows) + leb128.encoding(layout.tile_size)
}

pub spec fn Description.has_numbers_of(self, other: Description) -> Bool {
  @layout == other.layout
    and @tolerance == other.tolerance
    and @step == other.step
    and @hole_count == other.hole_count
}

spec fn sizes_of(tiles: [List<u8>]) -> [u8] {
  opaque
  tiles.flat_map(tile => leb128.encoding(tile.size + checksum_size))
}

spec fn total_size(tiles: [List<u8>]) -> Int {
  claim result >= 0

  tiles.sum(tile => tile.size + checksum_size)
}

spec fn has_hole_count(version: u8, trailer: [u8], count: Size) -> Bool {
  if count == 0 { return version != holes_version }
  version == holes_version and trailer.size >= 8 and trailer.load_le64(0) == u64(count)
}

spec fn is_header_of(bytes: [u8], description: Description, tiles: [List<u8>]) -> Bool {
  if not has_prefix(bytes) { return false }

  (numbers, end) = (numbers_of(description), bytes.size - checksum_size)
  sizes_end = end - trailer_size(bytes[4])
  header_size_in(bytes) == bytes.size
    and tiles.size == description.layout.tile_count()
    and prefix_size + numbers.size + placement_size <= sizes_end
    and bytes[prefix_size..sizes_end].starts_with(numbers)
    and bytes[prefix_size..sizes_end][numbers.size + placement_size..] == sizes_of(tiles)
    and has_hole_count(bytes[4], bytes[sizes_end..end], description.hole_count)
    and description.has_room_for_holes()
    and bytes.load_le32(end) == crc.crc32_of(0, bytes[..end])
}

spec fn is_tile_of(bytes: [u8], header_checksum: u32, number: Int, bits: [u8]) -> Bool {
  opaque
  bytes.size == bits.size + checksum_size
    and bytes[..bits.size] == bits
    and bytes.load_le32(bits.size) == crc.crc32_of(header_checksum +% u32.wrap(number), bits)
}

spec fn has_tile(file: [u8], start: Int, checksum: u32, tiles: [List<u8>], number: Int) -> Bool {
  require 0 <= number < tiles.size

  (from, to) = (start + total_size(tiles[..number]), start + total_size(tiles[..number + 1]))
  0 <= from <= to <= file.size and is_tile_of(file[from..to], checksum, number, tiles[number])
}

spec fn has_tiles(file: [u8], start: Int, checksum: u32, tiles: [List<u8>]) -> Bool {
  opaque
  every number in 0..tiles.size { has_tile(file, start, checksum, tiles, number) }
}

proof fn one_more_tile(
  before: [u8],
  after: [u8],
  start: Int,
  checksum: u32,
  tiles: [List<u8>],
  number: Int,
) {
  require 0 <= number < tiles.size, start >= 0, before.size == start + total_size(tiles[..number])
  require has_tiles(before, start, checksum, tiles[..number])
  require after.starts_with(before),
    is_tile_of(after[before.size..], checksum, number, tiles[number])

  claim has_tiles(after, start, checksum, tiles[..number + 1])
}

spec fn are_offsets_of(offsets: [Size], start: Int, tiles: [List<u8>]) -> Bool {
  offsets.size <= tiles.size + 1
    and every number in 0..offsets.size { offsets[number] == start + total_size(tiles[..number]) }
}

spec fn is_next_size(rest: [u8], tiles: [List<u8>], number: Int) -> Bool {
  0 <= number < tiles.size
    and total_size(tiles[..number + 1]) <= total_size(tiles)
    and total_size(tiles[..number + 1])
      == total_size(tiles[..number]) + tiles[number].size + checksum_size
    and 0 < leb128.end(rest, 0) <= rest.size
    and leb128.first(rest) == tiles[number].size + checksum_size
    and rest[leb128.end(rest, 0)..] == sizes_of(tiles[number + 1..])
}

proof fn next_size(rest: [u8], tiles: [List<u8>], number: Int) {
  require 0 <= number <= tiles.size, rest == sizes_of(tiles[number..]), rest.size > 0
  require total_size(tiles) <= Size.largest()

  claim is_next_size(rest, tiles, number)

  prove number < tiles.size
}

pub spec fn Header.was_read_from(
  self,
  bytes: [u8],
  description: Description,
  tiles: [List<u8>],
) -> Bool {
  opaque
  @description.has_numbers_of(description)
    and @offsets.size == tiles.size + 1
    and are_offsets_of(@offsets, bytes.size, tiles)
    and bytes.size >= checksum_size
    and @checksum == bytes.load_le32(bytes.size - checksum_size)
}

// Whether `bytes` are these bits of a tile, and the right checksum.
pub spec fn Header.is_part_with(self, tile: Int, bytes: [u8], bits: [u8]) -> Bool {
  is_tile_of(bytes, @checksum, tile, bits)
}

// Whether a header leads to each of these tiles' bits in the file, and then to its end.
pub spec fn Header.leads_to(self, file: [u8], tiles: [List<u8>]) -> Bool {
  @offsets.size == tiles.size + 1
    and @offsets[tiles.size] == file.size
    and @offsets[0] <= file.size
    and every number in 0..tiles.size {
      @offsets[0] <= @offsets[number] <= @offsets[number + 1] <= file.size
        and @is_part_with(number, file[@offsets[number]..@offsets[number + 1]], tiles[number])
    }
}

spec fn is_ascending(offsets: [Size]) -> Bool {
  every later in 0..offsets.size {
    every earlier in 0..later { offsets[earlier] <= offsets[later] }
  }
}

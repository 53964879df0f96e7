import ./tile_files { header_of }

const two_tiles = Description {
  layout: Layout { columns: 9, rows: 3, tile_size: 4 },
  tolerance: 500,
  step: 1000,
  placement: Placement { west: -1.5, south: 47.0, cell_width: 30.0, cell_depth: 20.0 },
}

fn sample_file() -> List<u8> { write_file(two_tiles, [[1, 2], [3, 4]]) }

test "a header reads back, and leads to each tile" {
  file = sample_file()
  expect file[..16] == concat(["RTIN", [2, 62, 0, 0, 0, 9, 3, 4, 0xf4, 3, 0xe8, 7]])

  header = header_of(file)
  expect header.description == two_tiles
  expect [0, 1, 2].map(tile => header.offset_of(tile)) == [62, 68, 74] and file.size == 74
  expect header.checked_bits(1, file[68..]) == [3, 4]
  expect file.le64(50) == crc.crc64(0, [1, 2, 3, 4])
}

test "a tile in another's place is refused" {
  file = sample_file()
  expect header_of(file).checked_bits(0, file[68..]) is none
}

test "so is one that's far from its own place" {
  layout = Layout { columns: 4 * 1000 + 1, rows: 3, tile_size: 4 }
  file = write_file(Description { ..two_tiles, layout }, List.filled(1000, [u8(1), 2]))
  header = header_of(file)
  first = file[header.offset_of(0)..header.offset_of(1)]
  for tile in 0..1000 {
    expect (header.checked_bits(tile, first) is none) == (tile > 0)
  }
}

// Whether any tile of `other` would pass as any tile of `file`. Each has two.
fn takes_a_tile_of(file: [u8], other: [u8]) -> Bool {
  (ours, theirs) = (header_of(file), header_of(other))
  [0, 1].any(tile => {
    bytes = other[theirs.offset_of(tile)..theirs.offset_of(tile + 1)]
    [0, 1].any(place => ours.checked_bits(place, bytes) is not none)
  })
}

test "a file only takes the tiles of the very same file" (a: List<u8>, b: List<u8>, c: List<u8>) {
  file = write_file(two_tiles, [a, b])
  for tiles in [[a, b], [b, a], [a, c], [c, b], [a + b, []]] {
    expect takes_a_tile_of(file, write_file(two_tiles, tiles)) == (tiles == [a, b])
  }
}

test "a change to a tile never cancels out a change to the header" {
  zeros = List.filled(32, u8(0))
  file = write_file(two_tiles, [zeros, zeros])
  for header_bit in 0..64 {
    west = F64.from_bits(two_tiles.placement.west.bits() ^ (u64(1) << header_bit))
    moved = Description { ..two_tiles, placement: Placement { ..two_tiles.placement, west } }
    for bit in 0..2 * 256 {
      var tiles = [zeros, zeros]
      tiles[bit / 256][bit % 256 / 8] = u8(1) << (bit % 8)
      expect not takes_a_tile_of(file, write_file(moved, tiles))
    }
  }
}

test "other files and versions are told apart from damage" {
  expect size_from("ncols 2\nn") fails :not_tiles
  expect size_from("RTIN") fails :truncated
  expect size_from(concat(["RTIN", [0, 0, 0, 0, 0]])) fails :unknown_version(0)
  expect size_from(concat(["RTIN", [4, 0, 0, 0, 0]])) fails :unknown_version(4)
}

test "an impossible header is refused, even with the right checksum" {
  // One column, more tiles than are listed, and a tile size that's no power of two.
  (at, byte) = each((9, 1), (9, 99), (11, 5))
  var bytes = copy sample_file()[..58]
  bytes[at] = u8(byte)
  bytes.put_le32(crc.crc32(0, bytes))
  expect parse(bytes) fails :bad_header
}

test "so is one that's too short for its fields and its fingerprint" {
  var bytes = copy sample_file()[..each(0..58)]
  bytes.put_le32(crc.crc32(0, bytes))
  expect parse(bytes) fails :bad_header
}

test "a header has its number of holes, which is from 1 to all the samples in version 3" {
  count = each(u64(0), 1, 27, 28, u64.max_value())
  var bytes = copy write_file(Description { ..two_tiles, hole_count: 5 }, [[1, 2], [3, 4]])[..66]
  expect bytes[4] == 3 and bytes.le64(50) == 5

  bytes = concat([bytes[..50], count.le_bytes(), bytes[58..]])
  bytes.put_le32(crc.crc32(0, bytes))
  if 1 <= count <= 27 {
    expect parse(bytes).description == Description { ..two_tiles, hole_count: Size(count) }
  } else {
    expect parse(bytes) fails :bad_header
  }
}

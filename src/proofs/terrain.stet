// How the parts' claims add up to those about a whole file.
part of terrain

// What a file was written from.
pub spec data Contents {
  file: List<u8>,
  description: Description,
  bits: List<List<u8>>,
  tiles: List<Tile>,
}

pub spec fn Contents.are_in(self, file: [u8]) -> Bool {
  @file == file and header.is_file_of(file, @description, @bits) and @has_bits_of_tiles()
}

spec fn Contents.has_bits_of_tiles(self) -> Bool {
  @bits.size == @description.layout.tile_count()
    and @tiles.size == @bits.size
    and every number, tile in @tiles { is_tile_with(tile, @bits[number], @description, number) }
}

spec fn is_tile_with(tile: Tile, bits: [u8], description: Description, number: Int) -> Bool {
  description.layout.has_tile(number)
    and tile.is_in(bits)
    and tile.step == description.step
    and tile.mesh.extent == description.layout.extent_of(number)
    and tile.holes.are_for(tile.mesh.extent, description.has_holes())
}

// Whether a file records what was asked for, and holds the coarsest tiles that keep the rules.
spec fn is_encoding_of(file: [u8], grid: Grid, tolerance: Int, tile_size: TileSize) -> Bool {
  remaining = tolerance - Int(grid.has_dropped_decimals)
  any contents: Contents {
    Description { layout, step, .. } = contents.description
    contents.are_in(file)
      and layout.tile_size == tile_size
      and contents.description.tolerance == tolerance
      and contents.description.hole_count == grid.hole_count()
      and rules.are_kept(grid, remaining, layout, contents.tiles)
      and rules.are_coarsest(grid, remaining, step, layout, contents.tiles)
  }
}

spec fn Contents.is_led_to_by(self, head: Header) -> Bool {
  @has_bits_of_tiles()
    and head.description.has_numbers_of(@description)
    and head.leads_to(@file, @bits)
}

spec fn Contents.has_tile_for(self, head: Header, number: Int) -> Bool {
  0 <= number < @tiles.size
    and @bits.size == @tiles.size
    and head.leads_to(@file, @bits)
    and head.offset_of(0) <= head.offset_of(number) <= head.offset_of(number + 1) <= @file.size
    and head.is_part_with(
      number,
      @file[head.offset_of(number)..head.offset_of(number + 1)],
      @bits[number],
    )
    and is_tile_with(@tiles[number], @bits[number], head.description, number)
}

proof fn tile_is_found(contents: Contents, head: Header, number: Int) {
  require contents.is_led_to_by(head), 0 <= number < contents.tiles.size

  claim contents.has_tile_for(head, number)
}

proof fn header_is_found(file: [u8]) {
  claim every contents: Contents {
    every head: Header {
      if contents.are_in(file)
          and head.was_read_from(
            file[..header.header_size_in(file)],
            contents.description,
            contents.bits,
          ) {
        contents.is_led_to_by(head)
      }
    }
  }
}

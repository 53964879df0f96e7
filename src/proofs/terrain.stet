// How the parts' claims add up to those about a whole file.
part of terrain

spec fn are_bits_of(bits: [List<u8>], tiles: [Tile], description: Description) -> Bool {
  bits.size == description.layout.tile_count()
    and tiles.size == bits.size
    and every number, tile in tiles { is_tile_with(tile, bits[number], description, number) }
}

spec fn is_tile_with(tile: Tile, bits: [u8], description: Description, number: Int) -> Bool {
  description.layout.has_tile(number)
    and tile.is_in(bits)
    and tile.step == description.step
    and tile.mesh.extent == description.layout.extent_of(number)
}

// Writes decoded tiles as an ESRI ASCII grid.
import parallel
import ./geometry { Point }
import ./height
import ./nodata { Nodata }
import ./surface { Surface }
import ./terrain { Terrain }
import ./tile { Tile }

// Writes the decoded surface's height at every sample, a row of tiles at a time. `stated` is the
// header's marker, which comes from `nodata.for_header`.
pub fn write<E>(terrain: Terrain, stated: Nodata?, add: fn([u8]) fails E) {
  Terrain { layout, placement, .. } = terrain
  add("ncols {layout.columns}\nnrows {layout.rows}\n")
  add("xllcorner {placement.west}\nyllcorner {placement.south}\n")
  if placement.cell_width == placement.cell_depth {
    add("cellsize {placement.cell_width}\n")
  } else {
    add("dx {placement.cell_width}\ndy {placement.cell_depth}\n")
  }

  marker = stated.map(number => "{number}")
  if marker is some(word) { add("nodata_value {word}\n") }

  for row in 0..layout.tile_rows() {
    tiles = terrain.tiles[row * layout.tile_columns()..(row + 1) * layout.tile_columns()]
    surfaces = parallel.map(tiles, tile => Surface(tile))

    // A tile's first row and column are also the last of the tile before it.
    first_y = Int(row > 0)
    line_count = surfaces[0].extent.depth + 1 - first_y
    for line in parallel.filled_by(line_count, n => line_of(tiles, surfaces, first_y + n, marker)) {
      add(line)
    }
  }
}

fn line_of(tiles: [Tile], surfaces: [Surface], y: Int, marker: Str?) -> List<u8> {
  var line = List<u8>()
  for column, part in surfaces {
    holes = tiles[column].holes
    for x in Int(column > 0)..=part.extent.width {
      if holes.has(Point { x, y }) {
        line.extend(marker else panic("a grid with holes has a marker"))
      } else {
        height.write(edit line, surface.unscaled(part.scaled_height_at(Point { x, y })))
      }

      line.push(' ')
    }
  }

  line[line.size - 1] = '\n'
  line
}

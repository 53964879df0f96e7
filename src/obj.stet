// Writes decoded tiles as a Wavefront OBJ model, with an object for each tile.
//
// A vertex is written as its column, its height and its row in the whole grid, so y is up, and
// tiles that were decoded separately line up. Holes have no vertices or faces.
import parallel
import ./geometry { Point, TileSize }
import ./height
import ./terrain { Terrain }

// The text of about this many samples is held in memory at once, or else that of four tiles.
const batch_samples = 1 << 20

fn batch_size(tile_size: TileSize) -> Int { max(4, batch_samples / tile_size.pow(2)) }

pub fn write<E>(terrain: Terrain, add: fn([u8]) fails E) {
  // OBJ numbers its vertices from 1, through the whole file.
  var first_vertices = List<Int>(), next_vertex = 1
  for tile in terrain.tiles {
    first_vertices.push(next_vertex)
    next_vertex += tile.real_vertex_count()
  }

  per_batch = batch_size(terrain.layout.tile_size)
  for start in 0..terrain.tiles.size by per_batch {
    count = min(per_batch, terrain.tiles.size - start)
    objects =
      parallel.filled_by(count, n => object_of(terrain, start + n, first_vertices[start + n]))
    for object in objects { add(object) }
  }
}

fn object_of(terrain: Terrain, number: Int, first_vertex: Int) -> List<u8> {
  tile = terrain.tiles[number]
  (extent, origin, place) = (tile.mesh.extent, terrain.origin_of(number), terrain.place_of(number))
  var out = copy "o tile_{place.x}_{place.y}\n".bytes

  var vertex_numbers = List.filled(extent.sample_count(), 0), next_vertex = first_vertex
  for y in 0..=extent.depth {
    for x in 0..=extent.width {
      point = Point { x, y }
      if not tile.has_real_vertex(point) { continue }
      vertex_numbers[extent.index_of(point)] = next_vertex
      next_vertex += 1
      write_vertex(edit out, origin.plus(point), tile.height_at(point))
    }
  }

  for triangle in tile.mesh.triangles() {
    if not tile.keeps(triangle) { continue }

    // A face's corners go counterclockwise when it's seen from above.
    [apex, first, second] = triangle.corners()
    out.push('f')
    for corner in [apex, second, first] {
      out.push(' ')
      out.extend_number(vertex_numbers[extent.index_of(corner)], 10)
    }

    out.push('\n')
  }

  out
}

fn write_vertex(edit out: List<u8>, sample: Point, thousandths: Int) {
  out.extend("v ")
  out.extend_number(sample.x, 10)
  out.push(' ')
  height.write(edit out, thousandths)
  out.push(' ')
  out.extend_number(sample.y, 10)
  out.push('\n')
}

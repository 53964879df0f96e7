// The bits of one tile, which refer to nothing in any other.
//
// First come the splits: as src/splits.stet describes them. Then come the levels of the
// vertices, with the tile's corners first and the rest in the same order, each as a correction to
// what the vertices before it predict. Zeros fill the last byte.
import cursor/low_bits { Reader, Writer }
import ./corrections { Coder }
import ./geometry { Diamond, Extent, Point }
import ./ground { Ground }
import ./height
import ./mesh { Mesh }
import ./rounding { Rounded, Step }
import ./sweep { Sweep }

// `levels` has a place for every sample, but only those of vertices are set.
pub type Tile { pub readonly mesh: Mesh, levels: List<i32>, step: Step }

pub type Malformed {}

// Returns the height of a vertex.
pub fn Tile.height_at(self, vertex: Point) -> Rounded {
  Rounded(@levels[@mesh.extent.index_of(vertex)] * @step)
}

pub fn encode(mesh: Mesh, ground: Ground) -> List<u8> {
  var out = Writer.new()
  mesh.write(edit out)

  var coder = Coder()
  _ = levels_by_asking(mesh, (vertex, predicted) => {
    level = ground.level_at(vertex)
    coder.write(edit out, i32(level - predicted))
    i32(level)
  })

  out.finish()
}

pub fn decode(bytes: [u8], extent: Extent, step: Step) -> Tile fails Malformed {
  var input = low_bits.reader(bytes)
  tile = read_tile(edit input, extent, step) catch _ { fail Malformed {} }
  if input.align() != 0 or input.remaining() > 0 { fail Malformed {} }
  tile
}

fn read_tile(edit input: Reader, extent: Extent, step: Step) -> Tile {
  mesh = Mesh.read(edit input, extent)

  var coder = Coder()
  max_level = 2 * height.limit / step
  levels = levels_by_asking(mesh, (_, predicted) => {
    level = predicted + coder.read(edit input)
    if level.abs() > max_level { fail Malformed {} }
    i32(level)
  })

  Tile { mesh, levels, step }
}

// Asks for the level of each vertex in turn, given its predicted level. Writing and reading both go
// through this, so they can't disagree on the order or the prediction.
inline fn levels_by_asking<E>(mesh: Mesh, level_of: fn(Point, Int) -> i32 fails E) -> List<i32> {
  extent = mesh.extent
  var levels = List.filled(extent.sample_count(), i32(0))

  // The first corner predicts the others, and 0 predicts it.
  for corner in extent.tile_corners() {
    levels[extent.index_of(corner)] = level_of(corner, levels[0])
  }

  for diamond in Sweep(extent) {
    center = diamond.center
    if mesh.has_vertex(center) {
      levels[extent.index_of(center)] = level_of(center, predict(extent, levels, diamond))
    }
  }

  levels
}

// Returns the mean level of the corners of a vertex's diamond, with a half rounded up. Corners only
// count in opposite pairs, so that a slope doesn't sway it. If the border cuts off both pairs, the
// corner to the north or west stands in.
inline fn predict(extent: Extent, levels: [i32], diamond: Diamond) -> Int {
  var sum = 0, pairs = 0
  for [first, second] in [diamond.ends(), diamond.apexes()] {
    if extent.has(first) and extent.has(second) {
      sum += Int(levels[extent.index_of(first)]) + levels[extent.index_of(second)]
      pairs += 1
    }
  }

  if pairs > 0 { return (sum + pairs) >> pairs }
  to_southeast = Point { x: diamond.arm.x.abs(), y: diamond.arm.y.abs() }
  levels[extent.index_of(diamond.center.minus(to_southeast))]
}

import ./grid { Grid }
import ./height { Height }
import ./landscapes { with_holes }

fn model_of(decoded: Terrain) -> Text {
  var model = List<u8>()
  write(decoded, piece => model.extend(piece))
  model.utf8_lossy()
}

// Two tiles of a plain that rises half a unit with each column.
fn ramp() -> List<u8> {
  heights = List.filled_by(9 * 5, at => Height(at % 9 * 500))
  terrain.encode(Grid { columns: 9, rows: 5, heights }, 0, 4)
}

test "each tile is an object, and vertices are numbered through the file" {
  expect model_of(terrain.decode_bytes(ramp())) == """
    o tile_0_0
    v 0 0 0
    v 4 2 0
    v 0 0 4
    v 4 2 4
    f 3 4 1
    f 2 1 4
    o tile_1_0
    v 4 2 0
    v 8 4 0
    v 4 2 4
    v 8 4 4
    f 7 8 5
    f 6 5 8

    """
}

test "a tile that's decoded alone stays in its place" {
  file = ramp()
  alone = terrain.decode_one_from_bytes(file, Point { x: 1, y: 0 })
  expect model_of(alone) == "o tile_1_0\nv 4 2 0\nv 8 4 0\nv 4 2 4\nv 8 4 4\nf 3 4 1\nf 2 1 4\n"
}

test "a lone rock on a seam is in both tiles, and later faces are numbered without the holes" {
  level = Grid { columns: 13, rows: 2, heights: List<Height>.filled(13 * 2, 7000) }
  grid = with_holes(level, at => not [4, 6, 7, 13 + 7].has(at))
  expect model_of(terrain.decode_bytes(terrain.encode(grid, 0, 4))) == """
    o tile_0_0
    v 4 7 0
    o tile_1_0
    v 4 7 0
    v 6 7 0
    v 7 7 0
    v 7 7 1
    f 4 3 5
    o tile_2_0

    """
}

test "each face names its own tile's vertices, in a model of several batches" {
  // A strip of tiles that is two batches and one tile long.
  size = each(64, 256, 1024)
  tile_count = 2 * batch_size(TileSize(size)) + 1
  columns = tile_count * size + 1
  grid = Grid { columns, rows: 2, heights: List.filled_by(2 * columns, at => Height(at % 7)) }

  var vertex_columns = List<Int>(), tile = -1
  for line in model_of(terrain.decode_bytes(terrain.encode(grid, 0, TileSize(size)))).lines() {
    match line.words().list() {
      ["o", name] => {
        tile += 1
        expect name == "tile_{tile}_0"
      }
      ["v", column, _, _] => vertex_columns.push(column.to_int() else panic("a column is whole"))
      ["f", a, b, c] => for corner in [a, b, c] {
        column = vertex_columns[(corner.to_int() else panic("a vertex has a number")) - 1]
        expect tile * size <= column <= (tile + 1) * size
      }
      else => panic("a line is an object, a vertex or a face")
    }
  }

  expect tile + 1 == tile_count
}

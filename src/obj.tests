import ./grid { Grid }
import ./height { Height }

fn model_of(decoded: Terrain) -> Text {
  var model = List<u8>()
  write(decoded, piece => model.extend(piece))
  model.utf8_lossy()
}

// Two tiles of a plain that rises half a unit with each column.
fn ramp() -> List<u8> {
  heights = List.filled_by(9 * 5, at => Height(at % 9 * 500))
  terrain.encode(Grid { columns: 9, rows: 5, heights }, 0, 4)
}

test "each tile is an object, and vertices are numbered through the file" {
  expect model_of(terrain.decode_bytes(ramp())) == """
    o tile_0_0
    v 0 0 0
    v 4 2 0
    v 0 0 4
    v 4 2 4
    f 3 4 1
    f 2 1 4
    o tile_1_0
    v 4 2 0
    v 8 4 0
    v 4 2 4
    v 8 4 4
    f 7 8 5
    f 6 5 8

    """
}

test "a tile that's decoded alone stays in its place" {
  file = ramp()
  alone = terrain.decode_one(file.size, Point { x: 1, y: 0 }, (start, end) => copy file[start..end])
  expect model_of(alone) == "o tile_1_0\nv 4 2 0\nv 8 4 0\nv 4 2 4\nv 8 4 4\nf 3 4 1\nf 2 1 4\n"
}

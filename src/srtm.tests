import ./landscapes { with_holes }

const samples: [u8] = [0, 1, 0x22, 0x90, 0xff, 0xfe, 0, 0]

fn level_square(side: Int) -> List<u8> { List.filled(2 * side * side, u8(0)) }

test "heights are signed and big-endian" {
  expect parse("a.hgt", samples, :refuse)
    == Grid { columns: 2, rows: 2, heights: [1000, 8_848_000, -2000, 0] }
}

test "the name says where the southwest sample is" {
  (name, x, y) = each(("S09w078.SRTMGL1.hgt", -78.0, -9.0), ("N47E011.hgt", 11.0, 47.0))
  cell = 1.0 / 60.0
  expect parse(name, level_square(61), :refuse).placement
    == Placement { west: x - cell / 2.0, south: y - cell / 2.0, cell_width: cell, cell_depth: cell }
}

test "a file with another name is placed at 0" {
  expect parse(each("a.hgt", "X47E011.hgt", "mountain.hgt"), samples, :refuse).placement
    == Placement {}
}

test "a void is filled, kept or refused" {
  with_void: [u8] = [0, 1, 0, 2, 0x80, 0, 0, 4]
  expect parse("a.hgt", with_void, :keep)
    == with_holes(Grid { columns: 2, rows: 2, heights: [1000, 2000, 0, 4000] }, at => at == 2)
  expect parse("a.hgt", with_void, :fill(3500)).heights == [1000, 2000, 3500, 4000]
  expect parse("a.hgt", with_void, :refuse) fails :missing_height(0, 1)
}

test "a file of the wrong size is refused" {
  expect parse("a.hgt", samples[..each(1, 4, 7)], :refuse) fails :not_square
  expect parse("a.hgt", samples[..each(0, 2)], :refuse) fails :too_small
}

test "wherever a file with a position is cut, only a side of 61, 121 and so on is accepted" {
  (name, whole) = (each("N47E011.hgt", "s09w078.SRTMGL1.HGT"), level_square(181))
  var accepted = List<Int>()
  for size in 0..=whole.size {
    _ = parse(name, whole[..size], :refuse) catch e {
      expect "{e}".contains("may be cut short")
      continue
    }

    accepted.push(size)
  }

  expect accepted == [2 * 61 * 61, 2 * 121 * 121, 2 * 181 * 181]
}

test "under any other name, any square is accepted" {
  name = each("plot.hgt", "N47.hgt", "old-N47E011.hgt")
  for side in 2..=122 {
    expect parse(name, level_square(side), :refuse).columns == side
  }
}

test "every 16-bit number is a height, but for the lowest" {
  var bytes = List<u8>()
  for meters in -32768..32768 { bytes.put_be16(u16.wrap(meters)) }
  expect parse("a.hgt", bytes, :fill(5)).heights
    == List.filled_by(65536, at => Height(if at == 0 { 5 } else { (at - 32768) * 1000 }))
}

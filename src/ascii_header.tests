import ./ascii_grid { parse }
import ./grid { Grid }
import ./landscapes { two_by_two }

test "a grid with a full header" {
  text = "NCOLS 3\r\nNROWS 2\r\nXLLCORNER 100\r\nYLLCORNER -50.5\r\nCELLSIZE 30\r\nNODATA_value -9999\r\n"
  expect parse(text + " 1 2.5 3\r\n -4 5e1 6\r\n", :refuse) == Grid {
    columns: 3,
    rows: 2,
    heights: [1000, 2500, 3000, -4000, 50_000, 6000],
    placement: Placement { west: 100.0, south: -50.5, cell_width: 30.0, cell_depth: 30.0 },
  }
}

test "a grid may be placed by a cell's center, and have oblong cells" {
  expect parse(two_by_two + "xllcenter 10 yllcenter 20 dx 2 dy 4 0 0 0 0", :refuse).placement
    == Placement { west: 9.0, south: 18.0, cell_width: 2.0, cell_depth: 4.0 }
}

test "whichever keys a header has, no part of its place is guessed or overruled" {
  var text = Text(two_by_two), given = Map<Text, F64>()
  for (key, value) in [
    ("cellsize", 10.0),
    ("dx", 20.0),
    ("dy", 30.0),
    ("xllcorner", 100.0),
    ("xllcenter", 200.0),
    ("yllcorner", 300.0),
    ("yllcenter", 400.0),
  ] {
    if each(false, true) {
      text.add("{key} {value}\n")
      given[key] = value
    }
  }

  // Each list has all that the header says of one thing.
  widths = ["dx", "cellsize"].filter_map(key => given.get(key))
  depths = ["dy", "cellsize"].filter_map(key => given.get(key))
  (cell_width, cell_depth) = (widths.first() else 1.0, depths.first() else 1.0)
  wests = [
    given.get("xllcorner"),
    given.get("xllcenter").map(x => x - cell_width / 2.0),
  ].filter_map(x => x)
  souths = [
    given.get("yllcorner"),
    given.get("yllcenter").map(y => y - cell_depth / 2.0),
  ].filter_map(y => y)
  if widths.is_empty() == depths.is_empty() and wests.size == souths.size and wests.size <= 1 {
    expect parse(text + "1 2 3 4", :refuse).placement == Placement {
      west: wests.first() else 0.0,
      south: souths.first() else 0.0,
      cell_width,
      cell_depth,
    }
  } else {
    expect parse(text + "1 2 3 4", :refuse) fails _
  }
}

test "every cell size in a header has to be above 0, even one that another overrides" {
  (good, bad) = (["30", "1e-300"], ["0", "-0.0", "-30", "1e-999"])
  var text = Text(two_by_two), bad_keys = List<Text>()
  for key in ["cellsize", "dx", "dy"] {
    size = (good[..] + bad[..]).get(each(0..=6)) else continue
    text.add("{key} {size}\n")
    if bad.has(size) { bad_keys.push(key) }
  }

  if bad_keys.is_empty()
      and not text.contains("cellsize")
      and text.contains("dx") != text.contains("dy") {
    expect parse(text + "1 2 3 4", :refuse) fails :one_axis(_, _)
    return
  }

  grid = parse(text + "1 2 3 4", :refuse) catch e {
    expect bad_keys.any(key => "{e}" == "the header's {key} has to be above 0")
    return
  }

  expect bad_keys.is_empty() and grid.placement.cell_width > 0.0 and grid.placement.cell_depth > 0.0
}

test "a grid whose place on the map overflows is refused" {
  expect parse(
    two_by_two + "xllcenter -1.7e308 yllcorner 0 cellsize 1.7e308 1 2 3 4",
    :refuse,
  ) fails :off_map
}

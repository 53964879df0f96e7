import ./plain

fn at(x: Int, y: Int) -> Point { Point { x, y } }

// Every triangle that halving can make in a tile.
fn all_triangles(size: TileSize) -> List<Triangle> {
  var found = copy Extent { size, width: size, depth: size }.roots()[..], next = 0
  while next < found.size {
    triangle = found[next]
    if not triangle.is_smallest() { found.extend(triangle.halves()) }
    next += 1
  }

  found
}

test "a tile's first split, worked by hand" {
  [northeast, southwest] = Extent { size: 4, width: 4, depth: 4 }.roots()
  expect northeast.corners() == [at(4, 0), at(4, 4), at(0, 0)]
  expect southwest.corners() == [at(0, 4), at(0, 0), at(4, 4)]

  [east, north] = northeast.halves()
  expect east.corners() == [at(2, 2), at(4, 0), at(4, 4)]
  expect north.corners() == [at(2, 2), at(0, 0), at(4, 0)]
}

test "halving ends with two triangles for each cell" {
  expect all_triangles(16).count(triangle => triangle.is_smallest()) == 2 * 16 * 16
}

test "the diamond around a triangle's middle has that triangle and its halves" {
  for triangle in all_triangles(32).filter(each => not each.is_smallest()) {
    [apex, first, second] = triangle.corners()
    diamond = Diamond.around(triangle.middle())
    expect diamond.apexes().has(apex)
    expect diamond.ends().has(first) and diamond.ends().has(second)
    expect triangle.halves().all(half => diamond.quarters().has(half))
  }
}

test "a triangle overlaps an extent exactly when one of its halves does" {
  extent = Extent { size: 8, width: each(1..=8), depth: each(1..=8) }
  for triangle in all_triangles(8) {
    expected = if triangle.is_smallest() {
      extent.has_all_of(triangle)
    } else {
      triangle.halves().any(half => extent.overlaps(half))
    }

    expect extent.overlaps(triangle) == expected
  }
}

test "the spans of a triangle's rows are exactly its samples" {
  for triangle in all_triangles(16) {
    var spanned = List<Point>()
    (top, bottom) = triangle.row_span()
    for y in top..=bottom {
      (left, right) = triangle.column_span(y)
      for x in left..=right { spanned.push(at(x, y)) }
    }

    expect spanned == plain.samples_in(triangle.corners())
  }
}

// Lemmas about which points a triangle contains.
part of geometry

// This checks the weights that the other claims are written in.
pub proof fn weights_give_the_point(triangle: Triangle, x: Int, y: Int) {
  claim triangle.apex_weight(x, y) * triangle.corners()[0].x
      + triangle.first_weight(x, y) * triangle.corners()[1].x
      + triangle.second_weight(x, y) * triangle.corners()[2].x
    == x * triangle.whole_weight()
  claim triangle.apex_weight(x, y) * triangle.corners()[0].y
      + triangle.first_weight(x, y) * triangle.corners()[1].y
      + triangle.second_weight(x, y) * triangle.corners()[2].y
    == y * triangle.whole_weight()
}

// The sides of an aligned triangle can be tested without multiplying.
proof fn contains_is_linear(triangle: Triangle, x: Int, y: Int) {
  require triangle.is_aligned()

  claim triangle.contains(x, y)
    == is_within_sides(triangle.leg, x - triangle.apex.x, y - triangle.apex.y)

  leg = triangle.leg
  (east, south) = (x - triangle.apex.x, y - triangle.apex.y)
  reach = max(toward(leg.x, leg.x), toward(leg.y, leg.y))

  first = toward(leg.x, east) + toward(leg.y, south)
  second = toward(leg.x, south) - toward(leg.y, east)
  keeps_sign(triangle.first_weight(x, y), first, reach)
  keeps_sign(triangle.second_weight(x, y), second, reach)
  keeps_sign(
    triangle.apex_weight(x, y),
    toward(leg.x, leg.x) + toward(leg.y, leg.y) - first - second,
    reach,
  )
}

proof fn keeps_sign(product: Int, factor: Int, reach: Int) {
  require reach > 0, product == reach * factor

  claim (product >= 0) == (factor >= 0)
}

spec fn is_within_sides(leg: Point, x: Int, y: Int) -> Bool {
  first = toward(leg.x, x) + toward(leg.y, y)
  second = toward(leg.x, y) - toward(leg.y, x)
  first >= 0 and second >= 0 and first + second <= toward(leg.x, leg.x) + toward(leg.y, leg.y)
}

spec fn toward(direction: Int, distance: Int) -> Int {
  if direction > 0 { distance } else if direction < 0 { -distance } else { 0 }
}

pub proof fn size_is_a_reach(extent: Extent) { claim is_reach(extent.size) }

pub proof fn corners_are_coarsest(extent: Extent, point: Point) {
  require extent.has(point)

  claim extent.is_tile_corner(point)
    == (is_multiple(point.x, extent.size) and is_multiple(point.y, extent.size))

  size_is_a_reach(extent)
  multiples.parity(0, extent.size)
  multiples.neighbors(0, extent.size)
  multiples.spacing(0, point.x, extent.size)
  multiples.spacing(0, point.y, extent.size)
}

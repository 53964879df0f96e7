// Lemmas about which points a triangle contains.
part of geometry

// This checks the weights that the other claims are written in.
pub proof fn weights_give_the_point(triangle: Triangle, x: Int, y: Int) {
  claim triangle.apex_weight(x, y) * triangle.corners()[0].x
      + triangle.first_weight(x, y) * triangle.corners()[1].x
      + triangle.second_weight(x, y) * triangle.corners()[2].x
    == x * triangle.whole_weight()
  claim triangle.apex_weight(x, y) * triangle.corners()[0].y
      + triangle.first_weight(x, y) * triangle.corners()[1].y
      + triangle.second_weight(x, y) * triangle.corners()[2].y
    == y * triangle.whole_weight()
}

// The sides of an aligned triangle can be tested without multiplying.
proof fn contains_is_linear(triangle: Triangle, x: Int, y: Int) {
  require triangle.is_aligned()

  claim triangle.contains(x, y)
    == is_within_sides(triangle.leg, x - triangle.apex.x, y - triangle.apex.y)

  leg = triangle.leg
  (east, south) = (x - triangle.apex.x, y - triangle.apex.y)
  reach = max(toward(leg.x, leg.x), toward(leg.y, leg.y))

  first = toward(leg.x, east) + toward(leg.y, south)
  second = toward(leg.x, south) - toward(leg.y, east)
  keeps_sign(triangle.first_weight(x, y), first, reach)
  keeps_sign(triangle.second_weight(x, y), second, reach)
  keeps_sign(
    triangle.apex_weight(x, y),
    toward(leg.x, leg.x) + toward(leg.y, leg.y) - first - second,
    reach,
  )
}

proof fn keeps_sign(product: Int, factor: Int, reach: Int) {
  require reach > 0, product == reach * factor

  claim (product >= 0) == (factor >= 0)
}

spec fn is_within_sides(leg: Point, x: Int, y: Int) -> Bool {
  first = toward(leg.x, x) + toward(leg.y, y)
  second = toward(leg.x, y) - toward(leg.y, x)
  first >= 0 and second >= 0 and first + second <= toward(leg.x, leg.x) + toward(leg.y, leg.y)
}

spec fn toward(direction: Int, distance: Int) -> Int {
  if direction > 0 { distance } else if direction < 0 { -distance } else { 0 }
}

pub proof fn size_is_a_reach(extent: Extent) { claim is_reach(extent.size) }

pub proof fn corners_are_coarsest(extent: Extent, point: Point) {
  require extent.has(point)

  claim extent.is_tile_corner(point)
    == (is_multiple(point.x, extent.size) and is_multiple(point.y, extent.size))
}

pub proof fn index_is_unique(extent: Extent, point: Point) {
  require extent.has(point)

  claim 0 <= extent.index_of(point) < extent.sample_count()
  claim every other: Point {
    if extent.has(other) and other != point { extent.index_of(other) != extent.index_of(point) }
  }
}

pub spec fn Extent.sample_at(self, index: Int) -> Point {
  require 0 <= index < @sample_count()

  Point { x: index % (@width + 1), y: index / (@width + 1) }
}

pub proof fn index_has_a_sample(extent: Extent, index: Int) {
  require 0 <= index < extent.sample_count()

  claim extent.has(extent.sample_at(index)) and extent.index_of(extent.sample_at(index)) == index
}

pub proof fn diamond_is_unique(a: Diamond, b: Diamond) {
  require a.is_placed(), b.is_placed(), a.center == b.center

  claim a == b

  multiples.finer(a.center.x, a.reach(), b.reach())
  multiples.finer(a.center.y, a.reach(), b.reach())
  multiples.finer(a.center.x, b.reach(), a.reach())
  multiples.finer(a.center.y, b.reach(), a.reach())
}

pub proof fn only_corners_have_no_diamond(extent: Extent, diamond: Diamond) {
  require diamond.is_placed(), extent.has(diamond.center)

  claim extent.has_diamond(diamond) == not extent.is_tile_corner(diamond.center)

  corners_are_coarsest(extent, diamond.center)
  multiples.finer(diamond.center.x, diamond.reach(), extent.size)
  multiples.finer(diamond.center.y, diamond.reach(), extent.size)
}

pub proof fn roots_are_placed(extent: Extent) {
  claim extent.roots()[0].is_placed() and extent.roots()[1].is_placed()
  claim extent.leads_to(extent.roots()[0]) and extent.leads_to(extent.roots()[1])
}

pub proof fn halves_are_placed(triangle: Triangle) {
  require triangle.is_placed(), not triangle.is_smallest()

  claim triangle.halves()[0].is_placed() and triangle.halves()[1].is_placed()

  (Point { x, y }, reach) = (triangle.apex, triangle.reach())
  if triangle.leg.x == 0 or triangle.leg.y == 0 {
    multiples.parity(x, reach / 2)
    multiples.parity(y, reach / 2)
    multiples.neighbors(x, reach / 2)
    multiples.neighbors(y, reach / 2)
  } else {
    multiples.neighbors(x, reach)
    multiples.neighbors(y, reach)
  }
}

pub proof fn halves_share_corners(triangle: Triangle) {
  require triangle.is_placed(), not triangle.is_smallest()

  spec apex = triangle.corners()[0]
  spec first = triangle.corners()[1]
  spec second = triangle.corners()[2]
  spec middle = triangle.middle()
  claim 2 * middle.x == first.x + second.x and 2 * middle.y == first.y + second.y
  claim triangle.halves()[0].corners() == [middle, apex, first]
  claim triangle.halves()[1].corners() == [middle, second, apex]
}

// A piece is placed too, and is no further out than the triangle that it's made from.
pub proof fn pieces_stay_within(extent: Extent, triangle: Triangle, piece: Triangle) {
  require triangle.is_placed(), triangle.leads_to(piece)
  decreases triangle.leg.x.abs() + triangle.leg.y.abs() + triangle.reach()

  claim piece.is_placed()
  claim if extent.has_all_of(triangle) { extent.has_all_of(piece) }
  claim if extent.overlaps(piece) { extent.overlaps(triangle) }

  if triangle != piece {
    halves_are_placed(triangle)
    halves_share_corners(triangle)
    [first, second] = triangle.halves()
    pieces_stay_within(extent, if first.leads_to(piece) { first } else { second }, piece)
  }
}

pub proof fn pieces_lead_on(triangle: Triangle, piece: Triangle, smaller: Triangle) {
  require triangle.leads_to(piece), piece.leads_to(smaller)
  decreases triangle.leg.x.abs() + triangle.leg.y.abs() + triangle.reach()

  claim triangle.leads_to(smaller)

  if triangle != piece {
    [first, second] = triangle.halves()
    pieces_lead_on(if first.leads_to(piece) { first } else { second }, piece, smaller)
  }
}

pub proof fn halves_are_in_tile(extent: Extent, triangle: Triangle) {
  require extent.leads_to(triangle)

  claim triangle.is_placed()
  claim if not triangle.is_smallest() {
    extent.leads_to(triangle.halves()[0]) and extent.leads_to(triangle.halves()[1])
  }

  root = if extent.roots()[0].leads_to(triangle) { extent.roots()[0] } else { extent.roots()[1] }
  pieces_stay_within(extent, root, triangle)
  if not triangle.is_smallest() {
    pieces_lead_on(root, triangle, triangle.halves()[0])
    pieces_lead_on(root, triangle, triangle.halves()[1])
  }
}

// The diamond that a triangle is half of.
pub spec fn Triangle.diamond(self) -> Diamond {
  require @is_placed()

  (x, y) = ((@leg.x + @leg.y) / 2, (@leg.y - @leg.x) / 2)
  arm = if x > 0 or x == 0 and y > 0 { Point { x, y } } else { Point { x: -x, y: -y } }
  Diamond { center: @middle(), arm }
}

pub proof fn diamond_has_triangle(extent: Extent, triangle: Triangle) {
  require triangle.is_placed(), not triangle.is_smallest(), extent.has_all_of(triangle)

  spec diamond = triangle.diamond()
  spec corners = triangle.corners()
  claim extent.has_diamond(diamond)
  claim diamond.apexes()[0] == triangle.apex or diamond.apexes()[1] == triangle.apex
  claim diamond.ends() == [corners[1], corners[2]] or diamond.ends() == [corners[2], corners[1]]

  halves_are_placed(triangle)
  halves_share_corners(triangle)
  (Point { x, y }, reach) = (triangle.apex, triangle.reach())
  if triangle.leg.x == 0 or triangle.leg.y == 0 {
    multiples.difference(x, y, reach)
    multiples.neighbors(x - y, reach)
    multiples.difference(x, y, reach / 2)
    multiples.parity(x, reach / 2)
    multiples.parity(y, reach / 2)
  }
}

pub proof fn halves_cover(triangle: Triangle, point: Point) {
  require triangle.is_placed(), triangle.contains(point.x, point.y)

  claim if triangle.is_smallest() {
    triangle.corners().has(point)
  } else {
    triangle.halves()[0].contains(point.x, point.y)
      or triangle.halves()[1].contains(point.x, point.y)
  }

  contains_is_linear(triangle, point.x, point.y)
  if not triangle.is_smallest() {
    contains_is_linear(triangle.halves()[0], point.x, point.y)
    contains_is_linear(triangle.halves()[1], point.x, point.y)
  }
}

// A sample on the border may be in both halves, of which only one is inside.
pub proof fn halves_cover_inside(extent: Extent, triangle: Triangle, point: Point) {
  require triangle.is_placed(), not triangle.is_smallest(), triangle.contains(point.x, point.y)
  require extent.has(point), extent.overlaps(triangle)

  spec halves = triangle.halves()
  claim extent.overlaps(halves[0]) and halves[0].contains(point.x, point.y)
    or extent.overlaps(halves[1]) and halves[1].contains(point.x, point.y)

  halves_share_corners(triangle)
  contains_is_linear(triangle, point.x, point.y)
  contains_is_linear(halves[0], point.x, point.y)
  contains_is_linear(halves[1], point.x, point.y)
}

pub proof fn triangle_is_a_quarter(triangle: Triangle, diamond: Diamond) {
  require triangle.is_placed(), diamond.is_placed(), triangle.apex == diamond.center

  claim diamond.quarters().has(triangle)

  Point { x, y } = triangle.apex
  multiples.finer(x, triangle.reach(), diamond.reach())
  multiples.finer(y, triangle.reach(), diamond.reach())
  multiples.finer(x, diamond.reach(), triangle.reach())
  multiples.finer(y, diamond.reach(), triangle.reach())
}

pub spec fn Diamond.northwest_corner(self) -> Point {
  require @is_placed()

  Point { x: @center.x - @arm.x.abs(), y: @center.y - @arm.y.abs() }
}

pub proof fn northwest_corner_is_inside(extent: Extent, diamond: Diamond) {
  require extent.has_diamond(diamond)

  claim extent.has(diamond.northwest_corner())

  multiples.parity(0, diamond.reach())
}

pub proof fn samples_are_inside(extent: Extent, triangle: Triangle, point: Point) {
  require triangle.is_placed(), extent.has_all_of(triangle), triangle.contains(point.x, point.y)

  claim extent.has(point)
}

// The number of triangles that this one leads to.
pub spec fn Triangle.piece_count(self) -> Int {
  opaque

  decreases @leg.x.abs() + @leg.y.abs() + @reach()
  claim result > 0

  if not @is_placed() or @is_smallest() { return 1 }
  1 + @halves()[0].piece_count() + @halves()[1].piece_count()
}

// Larger for a sample whose diamond comes later in a sweep.
pub spec fn fineness(point: Point) -> Int {
  opaque

  claim result >= 0

  if not is_in_largest_tile(point.x, point.y) or point.x + point.y == 0 { return 0 }
  diamond = Diamond.around(point)
  4096 - 2 * diamond.reach() - Int(diamond.arm.x != 0 and diamond.arm.y != 0)
}

pub proof fn apex_is_coarser(diamond: Diamond, apex: Point) {
  require diamond.is_placed(), diamond.apexes().has(apex)

  claim fineness(apex) < fineness(diamond.center)

  multiples.parity(0, diamond.reach())
  diamond_is_unique(diamond, Diamond.around(diamond.center))
  if is_in_largest_tile(apex.x, apex.y) and apex.x + apex.y > 0 {
    theirs = Diamond.around(apex)
    multiples.neighbors(diamond.center.x, diamond.reach())
    multiples.neighbors(diamond.center.y, diamond.reach())
    multiples.finer(apex.x, theirs.reach(), diamond.reach())
    multiples.finer(apex.y, theirs.reach(), diamond.reach())
  }
}

pub proof fn quarters_are_in_tile(extent: Extent, diamond: Diamond, quarter: Triangle) {
  require extent.has_diamond(diamond), diamond.quarters().has(quarter), extent.has_all_of(quarter)

  claim quarter.is_placed() and extent.leads_to(quarter)

  placed_triangles_are_in_tile(extent, quarter)
}

spec fn Extent.whole_tile(self) -> Extent { Extent { size: @size, width: @size, depth: @size } }

// The triangle that this one is a half of. Its apex is one of this one's other corners.
spec fn Triangle.parent(self) -> Triangle {
  require @is_placed()

  [middle, first, second] = @corners()
  of_first_half = Triangle { apex: first, leg: second.minus(first) }
  if of_first_half.is_placed() {
    of_first_half
  } else {
    Triangle { apex: second, leg: middle.minus(@leg).minus(second) }
  }
}

proof fn placed_triangles_are_in_tile(extent: Extent, triangle: Triangle) {
  require triangle.is_placed(), extent.whole_tile().has_all_of(triangle)
  decreases 4096 - triangle.leg.x.abs() - triangle.leg.y.abs() - triangle.reach()

  claim extent.leads_to(triangle)

  if triangle.reach() != extent.size {
    parent_is_placed(extent, triangle)
    placed_triangles_are_in_tile(extent, triangle.parent())
    halves_are_in_tile(extent, triangle.parent())
  }
}

proof fn parent_is_placed(extent: Extent, triangle: Triangle) {
  require triangle.is_placed(),
    extent.whole_tile().has_all_of(triangle),
    triangle.reach() < extent.size

  spec parent = triangle.parent()
  claim parent.is_placed() and not parent.is_smallest() and extent.whole_tile().has_all_of(parent)
  claim parent.halves().has(triangle)

  (Point { x, y }, reach) = (triangle.apex, triangle.reach())
  size_is_a_reach(extent)
  multiples.neighbors(0, extent.size)
  multiples.parity(0, extent.size)
  multiples.finer(extent.size, reach, extent.size)
  prove is_reach(2 * reach)
  is_between_coarser(extent.size, x, reach)
  is_between_coarser(extent.size, y, reach)
  cases triangle.leg.x.sign(), triangle.leg.y.sign()
}

// What an odd multiple has on either side of it in a tile.
proof fn is_between_coarser(size: Int, n: Int, reach: Int) {
  require is_reach(size),
    is_reach(reach),
    0 <= n <= size,
    is_multiple(size, 2 * reach),
    is_multiple(n, reach)

  claim is_multiple(n - reach, reach) and is_multiple(n + reach, reach)
  claim is_multiple(n - reach, 2 * reach) != is_multiple(n, 2 * reach)
  claim is_multiple(n + reach, 2 * reach) != is_multiple(n, 2 * reach)
  claim if is_odd_multiple(n, reach) {
    reach <= n <= size - reach
      and is_multiple(n - reach, 4 * reach) != is_multiple(n + reach, 4 * reach)
  }

  multiples.parity(size, reach)
  multiples.neighbors(n, reach)
  multiples.neighbors(n - reach, 2 * reach)
}

// The triangles of a tile, and how they're halved.
//
// A tile is a square whose side is a power of two. It starts as two right triangles, on either side
// of the diagonal from (0, 0). A triangle is halved from its right angle to the middle of its
// hypotenuse, which gives two more of the same shape. x runs east and y runs south.
import ./proofs/multiples { is_multiple, is_odd_multiple, is_reach }

part proofs/geometry

pub const max_tile_size = 1024

// The number of cells along a tile's side. The tile has one more sample than that each way.
pub type TileSize = Int
  where 4 <= it <= max_tile_size and it.is_power_of_two(), "has to be a power of two from 4 to 1024"

// A position in a tile, or the offset between two.
pub data Point { x: Int, y: Int }

pub inline fn Point.plus(self, offset: Point) -> Point {
  Point { x: @x + offset.x, y: @y + offset.y }
}

pub inline fn Point.minus(self, offset: Point) -> Point {
  Point { x: @x - offset.x, y: @y - offset.y }
}

// Turns an offset by a right angle, from east to south.
pub inline fn Point.turned(self) -> Point { Point { x: -@y, y: @x } }

// A right triangle with its right angle at `apex`. Its second leg is the first one turned, so no
// other shape can be written.
pub data Triangle { apex: Point, leg: Point }

// Returns the apex, and then the two ends of the hypotenuse.
pub fn Triangle.corners(self) -> [Point; 3] { [@apex, @apex.plus(@leg), @apex.plus(@leg.turned())] }

// Half of one cell can't be split, as it has no sample but its corners.
pub fn Triangle.is_smallest(self) -> Bool { @leg.x.abs() + @leg.y.abs() == 1 }

// Returns the middle of the hypotenuse.
pub fn Triangle.middle(self) -> Point {
  Point { x: @apex.x + (@leg.x - @leg.y) / 2, y: @apex.y + (@leg.x + @leg.y) / 2 }
}

pub fn Triangle.halves(self) -> [Triangle; 2] {
  middle = @middle()
  [
    Triangle { apex: middle, leg: @apex.minus(middle) },
    Triangle { apex: middle, leg: @apex.plus(@leg.turned()).minus(middle) },
  ]
}

// Whether the legs run along the grid's lines or its diagonals, as those of a tile's triangles do.
pub spec fn Triangle.is_aligned(self) -> Bool {
  (@leg.x != 0 or @leg.y != 0)
    and (@leg.x == 0 or @leg.y == 0 or @leg.x == @leg.y or @leg.x == -@leg.y)
}

pub spec fn Triangle.reach(self) -> Int { max(@leg.x.abs(), @leg.y.abs()) }

// Whether a triangle is aligned, and has a size that halving gives one with its right angle there.
pub spec fn Triangle.is_placed(self) -> Bool {
  (Point { x, y }, reach) = (@apex, @reach())
  @is_aligned()
    and is_reach(reach)
    and is_in_largest_tile(x, y)
    and is_in_largest_tile(x + @leg.x, y + @leg.y)
    and is_in_largest_tile(x - @leg.y, y + @leg.x)
    and is_multiple(x, reach)
    and is_multiple(y, reach)
    and if @leg.x == 0 or @leg.y == 0 {
      is_multiple(x, 2 * reach) != is_multiple(y, 2 * reach)
    } else {
      not is_multiple(x, 2 * reach) and not is_multiple(y, 2 * reach)
    }
}

pub spec fn is_in_largest_tile(x: Int, y: Int) -> Bool {
  0 <= x <= max_tile_size and 0 <= y <= max_tile_size
}

// Whether `piece` is this triangle, or can be made from it by halving.
pub spec fn Triangle.leads_to(self, piece: Triangle) -> Bool {
  opaque

  decreases @leg.x.abs() + @leg.y.abs() + @reach()

  self == piece
    or @is_placed()
      and not @is_smallest()
      and (@halves()[0].leads_to(piece) or @halves()[1].leads_to(piece))
}

// Any point is a weighted mean of the three corners. These are the weights of the hypotenuse's two
// ends, out of a total of `whole_weight`.
pub spec fn Triangle.first_weight(self, x: Int, y: Int) -> Int {
  (x - @apex.x) * @leg.x + (y - @apex.y) * @leg.y
}

pub spec fn Triangle.second_weight(self, x: Int, y: Int) -> Int {
  (y - @apex.y) * @leg.x - (x - @apex.x) * @leg.y
}

pub spec fn Triangle.whole_weight(self) -> Int { @leg.x * @leg.x + @leg.y * @leg.y }

pub spec fn Triangle.apex_weight(self, x: Int, y: Int) -> Int {
  @whole_weight() - @first_weight(x, y) - @second_weight(x, y)
}

// Whether a point is in the triangle or on its sides.
pub spec fn Triangle.contains(self, x: Int, y: Int) -> Bool {
  @apex_weight(x, y) >= 0 and @first_weight(x, y) >= 0 and @second_weight(x, y) >= 0
}

// Returns the first and last rows that the triangle touches.
pub fn Triangle.row_span(self) -> (Int, Int) {
  claim if @is_aligned() {
    every x: Int {
      every y: Int {
        if @contains(x, y) { result.0 <= y <= result.1 }
      }
    }
  }

  (@apex.y + min(0, min(@leg.x, @leg.y)), @apex.y + max(0, max(@leg.x, @leg.y)))
}

// Returns the first and last samples of one of those rows that are in the triangle or on its sides.
pub fn Triangle.column_span(self, y: Int) -> (Int, Int) {
  claim if @is_aligned()
      and min(0, min(@leg.x, @leg.y)) <= y - @apex.y <= max(0, max(@leg.x, @leg.y)) {
    every x: Int { @contains(x, y) == (result.0 <= x <= result.1) }
  }

  prove every x: Int {
    if @is_aligned() {
      @contains(x, y) == is_within_sides(@leg, x - @apex.x, y - @apex.y)
    }
  } by {
    contains_is_linear(self, x, y)
  }

  reach = max(@leg.x.abs(), @leg.y.abs())
  rows_away = (y - @apex.y).abs()
  (near, far) = if @leg.x == 0 or @leg.y == 0 {
    (0, reach - rows_away)  // One leg runs along a row.
  } else if @leg.x == @leg.y {
    (-rows_away, rows_away)  // The hypotenuse runs along a row.
  } else {
    (rows_away, reach)  // The hypotenuse runs along a column.
  }

  opens_east = @leg.x > @leg.y
  if opens_east { (@apex.x + near, @apex.x + far) } else { (@apex.x - far, @apex.x - near) }
}

// The square that two triangles with the same hypotenuse form. They have to be split together, or
// the new corner of one would land partway along the side of the other. `arm` leads from the center
// to an end of that hypotenuse.
pub data Diamond { center: Point, arm: Point }

pub spec fn Diamond.reach(self) -> Int { max(@arm.x, @arm.y) }

// Whether a diamond has the size and direction that halving gives the one at its center.
pub spec fn Diamond.is_placed(self) -> Bool {
  (Point { x, y }, reach) = (@center, @reach())
  is_in_largest_tile(x, y)
    and is_reach(reach)
    and if @arm.y == 0 {
      is_odd_multiple(x, reach) and is_multiple(y, 2 * reach) and is_multiple(y, reach)
    } else if @arm.x == 0 {
      is_odd_multiple(y, reach) and is_multiple(x, 2 * reach) and is_multiple(x, reach)
    } else {
      is_odd_multiple(x, reach)
        and is_odd_multiple(y, reach)
        and @arm.x == reach
        and @arm.y == if is_multiple(x - y, 4 * reach) { reach } else { -reach }
    }
}

// Every sample but a tile's corners is the center of exactly one diamond.
pub fn Diamond.around(center: Point) -> Diamond {
  claim result.center == center
  claim if is_in_largest_tile(center.x, center.y) and center.x + center.y > 0 { result.is_placed() }

  reach = 1 << (center.x | center.y).trailing_zeros()
  proof if is_in_largest_tile(center.x, center.y) and center.x + center.y > 0 {
    multiples.lowest_bit(center.x, center.y, reach)
    multiples.parity(center.x, reach)
    multiples.parity(center.y, reach)
    multiples.diagonal(center.x, center.y, reach)
  }

  arm = if center.y & reach == 0 {
    Point { x: reach, y: 0 }
  } else if center.x & reach == 0 {
    Point { x: 0, y: reach }
  } else if (center.x ^ center.y) & (2 * reach) == 0 {
    Point { x: reach, y: reach }
  } else {
    Point { x: reach, y: -reach }
  }

  Diamond { center, arm }
}

// Returns the ends of the hypotenuse.
pub inline fn Diamond.ends(self) -> [Point; 2] { [@center.minus(@arm), @center.plus(@arm)] }

// Returns the right angles of the two triangles. Each triangle only exists once its own is a
// vertex.
pub inline fn Diamond.apexes(self) -> [Point; 2] {
  [@center.minus(@arm.turned()), @center.plus(@arm.turned())]
}

// Returns the four triangles that splitting the diamond makes.
pub fn Diamond.quarters(self) -> [Triangle; 4] {
  [
    Triangle { apex: @center, leg: @arm },
    Triangle { apex: @center, leg: @arm.turned() },
    Triangle { apex: @center, leg: @arm.turned().turned() },
    Triangle { apex: @center, leg: @arm.turned().turned().turned() },
  ]
}

// The part of a tile that the grid covers, which is `width` by `depth` cells in its northwest.
// That's all of it, unless the tile is at the grid's east or south border.
pub data Extent { size: TileSize, width: Int, depth: Int }
  where 1 <= width <= size and 1 <= depth <= size

pub inline fn Extent.has(self, point: Point) -> Bool {
  0 <= point.x <= @width and 0 <= point.y <= @depth
}

pub fn Extent.has_all_of(self, triangle: Triangle) -> Bool {
  [apex, first, second] = triangle.corners()
  @has(apex) and @has(first) and @has(second)
}

// Whether any of the area of one of the tile's triangles is inside.
pub fn Extent.overlaps(self, triangle: Triangle) -> Bool {
  [a, b, c] = triangle.corners()
  min(a.x, min(b.x, c.x)) < @width
    and min(a.y, min(b.y, c.y)) < @depth
    and min(a.x + a.y, min(b.x + b.y, c.x + c.y)) < @width + @depth
}

pub fn Extent.sample_count(self) -> Int { (@width + 1) * (@depth + 1) }

// Returns where a sample is in a list of them all, row by row.
pub inline fn Extent.index_of(self, point: Point) -> Int { point.y * (@width + 1) + point.x }

// Returns the two triangles that the tile starts as.
pub fn Extent.roots(self) -> [Triangle; 2] {
  [
    Triangle { apex: Point { x: @size, y: 0 }, leg: Point { x: 0, y: @size } },
    Triangle { apex: Point { x: 0, y: @size }, leg: Point { x: 0, y: -@size } },
  ]
}

// Returns those of the tile's corners that are inside, starting with (0, 0).
pub fn Extent.tile_corners(self) -> List<Point> {
  claim result.first() == Point { x: 0, y: 0 }
  claim every point: Point {
    result.has(point) == (@has(point) and @is_tile_corner(point))
  }

  [(0, 0), (@size, 0), (0, @size), (@size, @size)]
    .map(((x, y)) => Point { x, y })
    .filter(corner => @has(corner))
}

pub spec fn Extent.is_tile_corner(self, point: Point) -> Bool {
  (point.x == 0 or point.x == @size) and (point.y == 0 or point.y == @size)
}

// Whether this is the diamond around one of the extent's samples, other than the tile's corners.
pub spec fn Extent.has_diamond(self, diamond: Diamond) -> Bool {
  @has(diamond.center) and diamond.is_placed() and diamond.reach() < @size
}

// Whether halving can make this triangle in the tile, inside the extent or not.
pub spec fn Extent.leads_to(self, triangle: Triangle) -> Bool {
  @roots()[0].leads_to(triangle) or @roots()[1].leads_to(triangle)
}

// Whether one of the tile's triangles is partly inside.
pub spec fn Extent.is_crossed_by(self, triangle: Triangle) -> Bool {
  triangle.is_placed() and @overlaps(triangle) and not @has_all_of(triangle)
}

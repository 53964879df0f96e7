// The order in which a tile's samples are written, read and filled in.
//
// A sweep visits the diamond around every sample but the tile's corners, from the largest to the
// smallest. Of each size, it takes first those whose hypotenuse is diagonal, and goes row by row.
//
// Its callers loop over each row inside a loop over the rows. One flat loop was up to a third
// slower, since the compiler then works out a row's place again for each sample.
import ./geometry { Diamond, Extent, Point }
import ./proofs/multiples { is_multiple, is_odd_multiple, is_reach }

part proofs/sweep

// `next_up` is the diamond that comes next, unless it's outside the extent.
pub type Sweep { pub readonly extent: Extent, reach: Int, is_diagonal: Bool, next_up: Diamond }
  where 1 <= reach <= 512,
    0 <= next_up.center.x <= 2048,
    0 <= next_up.center.y <= 2048,
    0 <= next_up.arm.x <= 512,
    -512 <= next_up.arm.y <= 512
  claim is_in_step(@extent.size, @reach, @is_diagonal, @next_up)

pub fn Sweep.new(extent: Extent) -> Sweep {
  claim result.extent == extent and result.remaining() == all_diamonds(extent)
  claim every point: Point {
    if extent.has(point) { result.is_done(point) == extent.is_tile_corner(point) }
  }

  sweep = first_row(extent)
  prove every point: Point {
    if extent.has(point) { sweep.is_done(point) == extent.is_tile_corner(point) }
  } by {
    starts_with_corners(sweep, point)
  }

  sweep
}

// Returns the next diamond in this row, or none at its end.
pub inline fn Sweep.next_in_row(edit self) -> Diamond? {
  claim @extent == old @extent and @rows_left() == (old self).rows_left()
  claim if result is none { self == old self and @is_at_end_of_row() }

  // Each sample is visited once, after the corners of its diamond.
  claim if result is some(diamond) {
    (old self).is_ready_for(diamond)
      and (old self).remaining() == [diamond] + @remaining()
      and every point: Point {
        if @extent.has(point) {
          @is_done(point) == ((old self).is_done(point) or point == diamond.center)
        }
      }
  }

  if @next_up.center.x > @extent.width or @next_up.center.y > @extent.depth { return none }
  diamond = @next_up
  proof next_up_is_ready(self)
  prove every point: Point {
    if @extent.has(point) {
      @moved_along().is_done(point) == (@is_done(point) or point == diamond.center)
    }
  } by {
    moving_along_skips_nothing(self, point)
  }

  self = @moved_along()
  diamond
}

// Returns false if there are no more rows.
pub inline fn Sweep.start_next_row(edit self) -> Bool {
  proved require @is_at_end_of_row()
  claim @extent == old @extent and @remaining() == (old self).remaining()
  claim if result { @rows_left() < (old self).rows_left() } else { @remaining().is_empty() }

  // No sample is skipped, or left at the end.
  claim every point: Point {
    if @extent.has(point) {
      @is_done(point) == (old self).is_done(point) and (result or @is_done(point))
    }
  }

  if @is_over() {
    prove every point: Point {
      if @extent.has(point) { @is_done(point) }
    } by {
      ends_with_all(self, point)
    }

    return false
  }

  prove every point: Point {
    if @extent.has(point) { @next_row().is_done(point) == @is_done(point) }
  } by {
    next_row_skips_nothing(self, point)
  }

  self = @next_row()
  true
}

pub spec fn Sweep.is_at_end_of_row(self) -> Bool { not @extent.has(@next_up.center) }

// At least the number of rows that are still to come.
pub spec fn Sweep.rows_left(self) -> Int {
  opaque

  claim result >= 0

  (2 * @reach + Int(@is_diagonal)) * 4096 - @next_up.center.y
}

// The diamonds that are still to come, in order.
pub spec fn Sweep.remaining(self) -> [Diamond] {
  opaque

  decreases (2 * @reach + Int(@is_diagonal), 2048 - @next_up.center.y, 2048 - @next_up.center.x)

  if @extent.has(@next_up.center) { return [@next_up] + @moved_along().remaining() }
  if @is_over() { [] } else { @next_row().remaining() }
}

pub spec fn all_diamonds(extent: Extent) -> [Diamond] {
  opaque
  first_row(extent).remaining()
}

// Whether a sample has been visited, or is one of the tile's corners.
pub spec fn Sweep.is_done(self, point: Point) -> Bool {
  opaque
  center = @next_up.center
  is_before = point.y < center.y or point.y == center.y and point.x < center.x
  is_multiple(point.x, @reach)
    and is_multiple(point.y, @reach)
    and match (is_multiple(point.x, 2 * @reach), is_multiple(point.y, 2 * @reach)) {
      (true, true) => true
      (false, false) => is_before or not @is_diagonal
      else => is_before and not @is_diagonal
    }
}

// Whether this is the diamond around a sample that isn't done, though its four corners are.
pub spec fn Sweep.is_ready_for(self, diamond: Diamond) -> Bool {
  @extent.has_diamond(diamond)
    and not @is_done(diamond.center)
    and @has_passed(diamond.ends()[0])
    and @has_passed(diamond.ends()[1])
    and @has_passed(diamond.apexes()[0])
    and @has_passed(diamond.apexes()[1])
}

pub spec fn Sweep.has_passed(self, point: Point) -> Bool {
  not @extent.has(point) or @is_done(point)
}

inline fn Sweep.is_over(self) -> Bool {
  @reach == 1 and not @is_diagonal and @next_up.center.y > @extent.depth
}

inline fn Sweep.moved_along(self) -> Sweep {
  proved require @extent.has(@next_up.center)

  proof moving_along_keeps_step(self)

  Diamond { center, arm } = @next_up
  Sweep {
    ..self,
    next_up: Diamond {
      center: Point { x: center.x + 2 * @reach, y: center.y },
      arm: Point { x: arm.x, y: if @is_diagonal { -arm.y } else { arm.y } },
    },
  }
}

inline fn Sweep.next_row(self) -> Sweep {
  proved require not @is_over()

  y = @next_up.center.y
  proof next_row_is_a_row(self)
  if y <= @extent.depth {
    row_start(@extent, @reach, @is_diagonal, y + if @is_diagonal { 2 * @reach } else { @reach })
  } else if @is_diagonal {
    row_start(@extent, @reach, false, 0)
  } else {
    row_start(@extent, @reach / 2, true, @reach / 2)
  }
}

inline fn first_row(extent: Extent) -> Sweep {
  reach = extent.size / 2
  proof {
    geometry.size_is_a_reach(extent)
    row_starts_in_step(reach, 0)
  }

  row_start(extent, reach, true, reach)
}

inline fn row_start(extent: Extent, reach: Int, is_diagonal: Bool, y: Int) -> Sweep {
  proved require is_row(extent.size, reach, is_diagonal, y)

  arm = if is_diagonal {
    // The diagonals alternate, like the squares of a chessboard.
    Point { x: reach, y: if y & (2 * reach) == 0 { reach } else { -reach } }
  } else if y & reach == 0 {
    Point { x: reach, y: 0 }
  } else {
    Point { x: 0, y: reach }
  }

  Sweep { extent, reach, is_diagonal, next_up: Diamond { center: Point { x: arm.x, y }, arm } }
}

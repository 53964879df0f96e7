// Lemmas about the order of a sweep.
part of sweep

spec fn is_row(size: Int, reach: Int, is_diagonal: Bool, y: Int) -> Bool {
  is_reach(reach)
    and 2 * reach <= size
    and 0 <= y <= 2048
    and is_multiple(y, reach)
    and not (is_diagonal and is_multiple(y, 2 * reach))
}

spec fn is_in_step(size: Int, reach: Int, is_diagonal: Bool, diamond: Diamond) -> Bool {
  Diamond { center: Point { x, y }, arm } = diamond
  is_row(size, reach, is_diagonal, y)
    and 0 <= x <= 2048
    and is_multiple(x, reach)
    and if is_diagonal {
      not is_multiple(x, 2 * reach)
        and is_multiple(x - y, 2 * reach)
        and arm.x == reach
        and arm.y == if is_multiple(x - y, 4 * reach) { reach } else { -reach }
    } else if is_multiple(y, 2 * reach) {
      not is_multiple(x, 2 * reach) and arm.x == reach and arm.y == 0
    } else {
      is_multiple(x, 2 * reach) and arm.x == 0 and arm.y == reach
    }
}

proof fn row_starts_in_step(reach: Int, y: Int) {
  require is_reach(reach), 0 <= y <= 2048

  claim is_multiple(0, reach) and is_multiple(0, 2 * reach) and is_odd_multiple(reach, reach)
  claim is_multiple(y, 2 * reach) == (is_multiple(y, reach) and y & reach == 0)
  claim if is_odd_multiple(y, reach) {
    is_multiple(reach - y, 2 * reach)
      and is_multiple(reach - y, 4 * reach) == (y & (2 * reach) == 0)
  }
}

proof fn moving_along_keeps_step(sweep: Sweep) {
  spec x = sweep.next_up.center.x
  spec y = sweep.next_up.center.y
  spec reach = sweep.reach
  claim is_multiple(x + 2 * reach, reach)
  claim is_multiple(x + 2 * reach, 2 * reach) == is_multiple(x, 2 * reach)
  claim is_multiple(x + 2 * reach - y, 2 * reach) == is_multiple(x - y, 2 * reach)
  claim is_multiple(x + 2 * reach - y, 4 * reach) == is_odd_multiple(x - y, 2 * reach)

  multiples.neighbors(x + reach, reach)
  multiples.neighbors(x - y, 2 * reach)
}

proof fn next_row_is_a_row(sweep: Sweep) {
  spec y = sweep.next_up.center.y
  spec reach = sweep.reach
  claim is_multiple(0, reach)
    and is_multiple(y + reach, reach)
    and is_multiple(y + 2 * reach, reach)
  claim is_multiple(y + 2 * reach, 2 * reach) == is_multiple(y, 2 * reach)
  claim if reach > 1 {
    is_reach(reach / 2) and is_odd_multiple(reach / 2, reach / 2)
  }
}

proof fn starts_with_corners(sweep: Sweep, point: Point) {
  require sweep.extent.has(point), sweep.is_diagonal, sweep.reach == sweep.extent.size / 2
  require sweep.next_up.center.x == sweep.reach, sweep.next_up.center.y == sweep.reach

  claim sweep.is_done(point) == sweep.extent.is_tile_corner(point)
}

proof fn none_before_the_first(n: Int, reach: Int) {
  require is_reach(reach), 0 <= n <= 2048

  claim if is_multiple(n, 2 * reach) { is_multiple(n, reach) }
  claim if is_odd_multiple(n, reach) { n >= reach }
}

proof fn ends_with_all(sweep: Sweep, point: Point) {
  require sweep.extent.has(point), sweep.is_over()

  claim sweep.is_done(point)
}

proof fn next_row_skips_nothing(sweep: Sweep, point: Point) {
  require sweep.extent.has(point), not sweep.extent.has(sweep.next_up.center), not sweep.is_over()

  claim sweep.next_row().is_done(point) == sweep.is_done(point)

  (y, reach) = (sweep.next_up.center.y, sweep.reach)
  next_row_is_a_row(sweep)
  none_before_the_first(point.x, reach)
  if y <= sweep.extent.depth {
    multiples.spacing(y + reach, point.y, reach)
    multiples.neighbors(y, reach)
  } else if not sweep.is_diagonal {
    none_before_the_first(point.x, reach / 2)
    none_before_the_first(point.y, reach / 2)
  }
}

proof fn moving_along_skips_nothing(sweep: Sweep, point: Point) {
  require sweep.extent.has(point), sweep.extent.has(sweep.next_up.center)

  claim sweep.moved_along().is_done(point)
    == (sweep.is_done(point) or point == sweep.next_up.center)

  (x, reach) = (sweep.next_up.center.x, sweep.reach)
  multiples.neighbors(x, reach)
  multiples.spacing(x + reach, point.x, reach)
}

proof fn next_up_is_ready(sweep: Sweep) {
  require sweep.extent.has(sweep.next_up.center)

  claim sweep.is_ready_for(sweep.next_up)

  multiples.neighbors(sweep.next_up.center.x, sweep.reach)
  multiples.neighbors(sweep.next_up.center.y, sweep.reach)
}

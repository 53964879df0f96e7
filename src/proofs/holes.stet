// The format of a tile's runs of holes, and what stays true while they're copied or read.
part of holes

spec fn is_copied_above(
  grid: Grid,
  origin: Point,
  extent: Extent,
  is_hole: [Bool],
  y: Int,
) -> Bool {
  is_hole.size == extent.sample_count() and every point: Point {
    if extent.has(point) and point.y < y {
      is_hole.get(extent.index_of(point)) == grid.lacks(origin.x + point.x, origin.y + point.y)
    }
  }
}

spec fn run_size(is_hole: [Bool], start: Int) -> Int {
  require 0 <= start < is_hole.size
  claim 0 < result <= is_hole.size - start
  claim every at in start..start + result { is_hole[at] == is_hole[start] }
  claim start + result == is_hole.size or is_hole[start + result] != is_hole[start]

  is_hole[start..].find(not is_hole[start]) else (is_hole.size - start)
}

// If `data` has the runs after the first `done` samples from bit `at` on, returns where they end.
spec fn end_of_runs(
  is_hole: [Bool],
  done: Int,
  expected: Int,
  previous: Int,
  data: [u8],
  at: Int,
) -> Int? {
  decreases is_hole.size - done

  if not (0 <= done < is_hole.size) { return at }
  run = run_size(is_hole, done)
  correction = try i32.of(run - expected)
  if not Coder().is_at(correction, data, at) { return none }
  end_of_runs(is_hole, done + run, previous, run, data, at + Coder().size_of(correction))
}

// Whether `is_hole` is the start of these, and the next sample is of that kind, if there is one.
spec fn Holes.go_on_from(self, is_hole: [Bool], is_in_hole: Bool) -> Bool {
  is_hole.size <= @is_hole.size
    and (every at in 0..is_hole.size { is_hole[at] == @is_hole[at] })
    and (is_hole.size == @is_hole.size or @is_hole[is_hole.size] == is_in_hole)
}

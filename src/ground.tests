import ./geometry { Extent }
import ./plain

const northeast = Extent { size: 4, width: 4, depth: 4 }.roots()[0]

test "a sample may be exactly the tolerance away, on either side" {
  var heights = List<Height>.filled(25, 0)
  heights[1 * 5 + 3] = each(7, -7)
  expect Ground { heights, stride: 5, step: 1, tolerance: 7 }.fits(northeast)
  expect not Ground { heights, stride: 5, step: 1, tolerance: 6 }.fits(northeast)
}

test "it's the rounded corners that count" {
  // The corners round down to 0, which leaves the bump 8 away and not 4.
  var heights = List<Height>.filled(25, 4)
  heights[1 * 5 + 3] = 8
  expect not Ground { heights, stride: 5, step: 9, tolerance: 7 }.fits(northeast)
}

test "agrees with a plain version" (bumps: [i8; 25], small_step: u8, tolerance: u8) {
  heights = bumps.map(bump => Height(bump))
  ground = Ground { heights, stride: 5, step: Int(small_step) + 1, tolerance }
  var pending = copy Extent { size: 4, width: 4, depth: 4 }.roots()[..]
  while pending.pop() is some(triangle) {
    expect ground.fits(triangle) == plain.is_close(
      triangle.corners(),
      tolerance,
      point => ground.level_at(point) * ground.step,
      point => heights[point.y * 5 + point.x],
    )
    if not triangle.is_smallest() { pending.extend(triangle.halves()) }
  }
}

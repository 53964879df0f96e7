test "the grain is the largest number that divides every height" {
  expect grain_of([0, 12_000, -3000, 7000]) == 1000
  expect grain_of([500, 250, 1750]) == 250
  expect grain_of([0, 0]) == 1
}

test step_for {
  0, 1000      => 1000
  500, 1000    => 1000
  10_000, 1000 => 11_000
  0, 1         => 1
}

test level_of {
  1499, 1000  => 1
  1501, 1000  => 2
  -1499, 1000 => -1
  -1501, 1000 => -2
}

test "every height of a grid rounds to within the tolerance" (
  heights: List<Height>,
  tolerance: Tolerance,
) {
  step = step_for(tolerance, grain_of(heights))
  for height in heights {
    expect (level_of(height, step) * step - height).abs() <= tolerance
  }
}

fn set_of(is_hole: [Bool]) -> HoleSet {
  var holes = HoleSet()
  for at in 0..is_hole.size {
    if is_hole[at] { holes.push(at) }
  }

  holes
}

test "a set of holes agrees with a plain list, whether it's built whole or in pieces" (
  first: List<Bool>,
  second: List<Bool>,
) {
  whole = first + second
  var holes = set_of(first)
  holes.append(set_of(second), start: first.size)
  expect holes == set_of(whole)
  for at, is_hole in whole { expect holes.has(at) == is_hole }
  expect not holes.has(whole.size)
}

test "a grid counts its holes" (is_hole: [Bool; 6]) {
  grid = Grid { columns: 3, rows: 2, heights: List<Height>.filled(6, 0), holes: set_of(is_hole) }
  expect grid.hole_count() == is_hole.count(is_missing => is_missing)
}

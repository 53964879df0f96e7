// Slow and obvious checks of a mesh, from SPEC.md's words. They use no code but the type of a
// point.
import ./geometry { Point }

pub type Corners = [Point; 3]

// Twice the area of a triangle, with a sign that says which way its corners run.
pub fn signed_area(a: Point, b: Point, c: Point) -> Int {
  (b.x - a.x) * (c.y - a.y) - (b.y - a.y) * (c.x - a.x)
}

fn dot(from: Point, a: Point, b: Point) -> Int {
  (a.x - from.x) * (b.x - from.x) + (a.y - from.y) * (b.y - from.y)
}

pub fn is_partway(point: Point, from: Point, to: Point) -> Bool {
  signed_area(from, to, point) == 0 and dot(point, from, to) < 0
}

pub fn has_corner_on_side(triangle: Corners, points: [Point]) -> Bool {
  [a, b, c] = triangle
  points.any(point => is_partway(point, a, b) or is_partway(point, b, c) or is_partway(point, c, a))
}

pub fn vertices(triangles: [Corners]) -> List<Point> {
  Set.of(triangles.flat_map(triangle => copy triangle[..])).keys()
}

pub fn is_joined(triangles: [Corners]) -> Bool {
  points = vertices(triangles)
  not triangles.any(triangle => has_corner_on_side(triangle, points))
}

// Whether right triangles cover a rectangle with no gap or overlap. They do if they all run the
// same way, have its area between them, and have no unshared side but on its border.
pub fn covers(triangles: [Corners], width: Int, depth: Int) -> Bool {
  var sides = Set<(Point, Point)>(), area = 0
  for [a, b, c] in triangles {
    if dot(a, b, c) != 0 or signed_area(a, b, c) <= 0 { return false }
    area += signed_area(a, b, c)
    sides.extend([(a, b), (b, c), (c, a)])
  }

  area == 2 * width * depth and sides.size == 3 * triangles.size and sides.all(((from, to)) => {
    sides.has((to, from))
      or (from.x == to.x and [0, width].has(from.x))
      or (from.y == to.y and [0, depth].has(from.y))
  })
}

pub fn contains(triangle: Corners, point: Point) -> Bool {
  [a, b, c] = triangle
  signed_area(a, b, point) >= 0 and signed_area(b, c, point) >= 0 and signed_area(c, a, point) >= 0
}

// Returns the samples that are in a triangle or on its sides.
pub fn samples_in(triangle: Corners) -> List<Point> {
  [a, b, c] = triangle
  var found = List<Point>()
  for y in min(a.y, min(b.y, c.y))..=max(a.y, max(b.y, c.y)) {
    for x in min(a.x, min(b.x, c.x))..=max(a.x, max(b.x, c.x)) {
      if contains(triangle, Point { x, y }) { found.push(Point { x, y }) }
    }
  }

  found
}

// Whether each real height under a triangle is within the tolerance of it. A point's height on the
// triangle is the mean of its corners', each weighted by the area across from it.
pub fn is_close(
  triangle: Corners,
  tolerance: Int,
  corner_height: fn(Point) -> Int,
  real_height: fn(Point) -> Int,
) -> Bool {
  [a, b, c] = triangle
  area = signed_area(a, b, c)
  samples_in(triangle).all(point => {
    weighted = corner_height(a) * signed_area(point, b, c)
      + corner_height(b) * signed_area(a, point, c)
      + corner_height(c) * signed_area(a, b, point)
    (weighted - real_height(point) * area).abs() <= tolerance * area
  })
}

pub fn is_half_cell(triangle: Corners) -> Bool {
  signed_area(triangle[0], triangle[1], triangle[2]) == 1
}

fn halves(triangle: Corners) -> List<Corners> {
  [apex, first, second] = triangle
  middle = Point { x: (first.x + second.x) / 2, y: (first.y + second.y) / 2 }
  [[middle, apex, first], [middle, second, apex]]
}

fn is_within(triangle: Corners, width: Int, depth: Int) -> Bool {
  triangle.all(corner => corner.x <= width and corner.y <= depth)
}

// Halves a triangle until no piece crosses the border, and returns the pieces that are inside.
fn cropped(triangle: Corners, width: Int, depth: Int) -> List<Corners> {
  if is_within(triangle, width, depth) { return [triangle] }
  if is_half_cell(triangle) { return [] }
  halves(triangle).flat_map(half => cropped(half, width, depth))
}

// Meshes a whole grid with no thought for its seams, by halving each triangle that doesn't fit or
// has a corner on its side, until there are none.
pub fn coarsest_mesh(
  width: Int,
  depth: Int,
  size: Int,
  fits: fn(Corners) -> Bool,
) -> List<Corners> {
  require size > 0

  var triangles = List<Corners>()
  for y in 0..depth by size {
    for x in 0..width by size {
      (northwest, southeast) = (Point { x, y }, Point { x: x + size, y: y + size })
      triangles.append(cropped([Point { x: x + size, y }, southeast, northwest], width, depth))
      triangles.append(cropped([Point { x, y: y + size }, northwest, southeast], width, depth))
    }
  }

  loop {
    points = Set.of(vertices(triangles))
    next = triangles.flat_map(triangle => {
      touching = samples_in(triangle).filter(sample => points.has(sample))
      if fits(triangle) and not has_corner_on_side(triangle, touching) {
        [triangle]
      } else {
        halves(triangle)
      }
    })

    if next.size == triangles.size { return triangles }
    triangles = next
  }
}

test "the checks refuse a corner on a side, a gap and an overlap" {
  [a, b, c, d, middle] = [
    Point { x: 0, y: 0 },
    Point { x: 2, y: 0 },
    Point { x: 2, y: 2 },
    Point { x: 0, y: 2 },
    Point { x: 1, y: 1 },
  ]
  expect is_joined([[b, c, a], [d, a, c]]) and covers([[b, c, a], [d, a, c]], 2, 2)
  expect not is_joined([[middle, a, b], [middle, b, c], [d, a, c]])
  expect not covers([[b, c, a]], 2, 2)
  expect not covers([[b, c, a], [a, b, d]], 2, 2)
}

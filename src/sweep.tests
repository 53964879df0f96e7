test "each sample is visited once, after the corners of its diamond" {
  extent = Extent { size: 8, width: each(1..=8), depth: each(1..=8) }
  var seen = Set.of(extent.tile_corners())
  var sweep = Sweep(extent)
  loop {
    while sweep.next_in_row() is some(diamond) {
      center = diamond.center
      expect diamond == Diamond.around(center)
      for corner in diamond.ends() { expect seen.has(corner) == extent.has(corner) }
      for corner in diamond.apexes() { expect seen.has(corner) == extent.has(corner) }
      expect extent.has(center) and not seen.has(center)
      seen.add(center)
    }

    if not sweep.start_next_row() { break }
  }

  expect seen.size == extent.sample_count()
}

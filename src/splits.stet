// A mesh as a bit string, which says whether each diamond is split, in the order of a sweep.
//
// A diamond has no bit if the border splits it anyway, or if its split would force another. So any
// bits make a mesh that's joined.
part of mesh

spec fn Mesh.has_bit_for(self, diamond: Diamond) -> Bool {
  opaque
  @extent.has_diamond(diamond)
    and has_apexes(@extent, @is_vertex, diamond)
    and not is_forced(@extent, diamond.center)
}

// The number of bits that these diamonds take.
pub spec fn Mesh.bit_count(self, diamonds: [Diamond]) -> Int {
  claim result >= 0

  diamond = diamonds.first() else return 0
  Int(@has_bit_for(diamond)) + @bit_count(diamonds[1..])
}

// Whether `data` has the bits of these diamonds from bit `at` on.
pub spec fn Mesh.is_at(self, diamonds: [Diamond], data: [u8], at: Int) -> Bool {
  diamond = diamonds.first() else return true
  if not @has_bit_for(diamond) { return @is_at(diamonds[1..], data, at) }
  has_number(data, at, 1, Int(@includes(diamond.center))) and @is_at(diamonds[1..], data, at + 1)
}

pub fn Mesh.write(self, edit out: Writer) {
  spec start = (old out).position()
  spec all = all_diamonds(@extent)
  claim out.position() == start + @bit_count(all)
  claim every data: List<u8> {
    if has_written(data, out) { has_written(data, old out) and @is_at(all, data, start) }
  }

  coarsest = Mesh(@extent)
  var sweep = Sweep(@extent)
  loop {
    invariant @is_written_up_to(sweep, old out, out)

    while sweep.next_in_row() is some(diamond) {
      if @has_apexes(diamond) and not coarsest.has_vertex(diamond.center) {
        bit_stream.put(edit out, Int(@has_vertex(diamond.center)), 1)
      }
    }

    if not sweep.start_next_row() { break }
  }
}

pub fn Mesh.read(edit input: Reader, extent: Extent) -> Mesh fails cursor.Error {
  spec data = source(old input)
  spec start = old input.position
  spec all = all_diamonds(extent)
  claim source(input) == data
  claim if succeeds { result.extent == extent }
  claim every written: Mesh {
    if written.extent == extent and written.is_at(all, data, start) {
      succeeds and result == written and input.position == start + written.bit_count(all)
    }
  }

  var mesh = Mesh(extent), sweep = Sweep(extent)
  loop {
    decreases sweep.rows_left()
    invariant mesh.extent == extent and sweep.extent == extent and source(input) == data
    invariant mesh.is_read_up_to(sweep, data, start, input.position)

    spec rows = sweep.rows_left()
    while sweep.next_in_row() is some(diamond) {
      decreases sweep.remaining().size
      invariant sweep.rows_left() == rows
      invariant mesh.extent == extent and sweep.extent == extent and source(input) == data
      invariant mesh.is_read_up_to(sweep, data, start, input.position)

      if mesh.has_apexes(diamond)
          and not mesh.has_vertex(diamond.center)
          and bit_stream.read(edit input, 1) == 1 {
        mesh.split_alone(diamond)
      }
    }

    if not sweep.start_next_row() { break }
  }

  prove every written: Mesh {
    if written.extent == extent and mesh.is_part_of(written, sweep) { mesh == written }
  } by {
    same_vertices_same_mesh(mesh, written)
  }

  mesh
}

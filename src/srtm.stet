// SRTM's .hgt format: a square of big-endian 16-bit heights, which spans one degree each way. It
// has no header, and the file's name gives the southwest sample's position, as in N47E011.hgt.
import ./grid { Count, Grid, HoleSet, Invalid, OnHole, Placement }
import ./height { Height }

const no_data = -32768

pub fn is_named(file_name: Str) -> Bool { file_name.lower_ascii().ends_with(".hgt") }

pub fn parse(file_name: Str, bytes: [u8], on_hole: OnHole) -> Grid fails Invalid {
  side = (bytes.size / 2).isqrt()
  is_square = bytes.size == 2 * side * side
  position = position_of(file_name)

  // A real SRTM file has a whole number of cells in each minute of its degree.
  if position is not none and not (is_square and side > 1 and side % 60 == 1) {
    fail :not_srtm_size
  }

  if not is_square { fail :not_square }
  count = Count.of(side) else fail :too_small

  var heights = List<Height>.filled(side * side, 0), holes = HoleSet()
  for at, edit sample in heights {
    meters = i16.wrap(bytes.load_be16(2 * at))
    sample = if meters == no_data {
      on_hole.apply(at, edit holes) else fail :missing_height(at % side, at / side)
    } else {
      i32(meters) * height.per_unit
    }
  }

  Grid {
    columns: count,
    rows: count,
    heights,
    holes,
    placement: position.map(southwest => placement_of(southwest, count)) else Placement {},
  }
}

type Position { latitude: F64, longitude: F64 }

// Returns none if the file has some other name.
fn position_of(file_name: Str) -> Position? {
  name = file_name.bytes.upper_ascii()
  latitude = try degrees(try name.slice(0, 3), 'N', 'S')
  longitude = try degrees(try name.slice(3, 7), 'E', 'W')
  Position { latitude, longitude }
}

fn placement_of(southwest: Position, side: Count) -> Placement {
  cell = 1.0 / F64(side - 1)
  Placement {
    west: southwest.longitude - cell / 2.0,
    south: southwest.latitude - cell / 2.0,
    cell_width: cell,
    cell_depth: cell,
  }
}

fn degrees(field: [u8], positive: u8, negative: u8) -> F64? {
  amount = F64(try field[1..].parse_digits(10))
  if field[0] == positive { amount } else if field[0] == negative { -amount } else { none }
}

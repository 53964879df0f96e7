// SRTM's .hgt format: a square of big-endian 16-bit heights, which spans one degree each way. It
// has no header, and the file's name gives the southwest sample's position, as in N47E011.hgt.
import ./grid { Count, Grid, Invalid, Placement }
import ./height { Height }

const no_data = -32768

pub fn is_named(file_name: Str) -> Bool { file_name.lower_ascii().ends_with(".hgt") }

// `fill` is the height for samples that have no data. Without it, a grid that has any is refused.
pub fn parse(file_name: Str, bytes: [u8], fill: Height?) -> Grid fails Invalid {
  side = (bytes.size / 2).isqrt()
  if bytes.size != 2 * side * side { fail :not_square }
  count = Count.of(side) else fail :too_small

  var heights = List<Height>.filled(side * side, 0)
  for at, edit sample in heights {
    meters = i16.wrap(bytes.load_be16(2 * at))
    sample = if meters == no_data {
      fill else fail :missing_height(at % side, at / side)
    } else {
      i32(meters) * height.per_unit
    }
  }

  Grid {
    columns: count,
    rows: count,
    heights,
    placement: placement_of(file_name, count) else Placement {},
  }
}

// Returns none if the file has some other name.
fn placement_of(file_name: Str, side: Count) -> Placement? {
  name = file_name.bytes.upper_ascii()
  latitude = try degrees(try name.slice(0, 3), 'N', 'S')
  longitude = try degrees(try name.slice(3, 7), 'E', 'W')
  cell = 1.0 / F64(side - 1)
  Placement {
    west: longitude - cell / 2.0,
    south: latitude - cell / 2.0,
    cell_width: cell,
    cell_depth: cell,
  }
}

fn degrees(field: [u8], positive: u8, negative: u8) -> F64? {
  amount = F64(try field[1..].parse_digits(10))
  if field[0] == positive { amount } else if field[0] == negative { -amount } else { none }
}

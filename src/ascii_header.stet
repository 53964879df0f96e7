// The keys and values at the start of an ESRI ASCII grid: its size, its place and its marker.
import ./grid { Count, Invalid, Placement }
import ./nodata { Marker }

// These are the bytes that `words` splits at.
pub const spaces = ascii_set(" \t\r\n\u{c}")

const byte_order_mark = "\u{feff}"

const known_keys: List<Text> = [
  "ncols", "nrows", "xllcorner", "yllcorner", "xllcenter", "yllcenter", "cellsize", "dx", "dy",
  "nodata_value",
]

pub data Header { columns: Count, rows: Count, placement: Placement, marker: Marker }

// Takes a whole grid, and returns its header and the text that follows it.
pub fn read(text: [u8]) -> (Header, [u8]) fails Invalid {
  (fields, body) = split_fields(text.strip_prefix(byte_order_mark) else text)
  (columns, rows) = (fields.count("ncols"), fields.count("nrows"))
  placement = fields.placement()
  if not placement.is_finite(columns, rows) { fail :off_map }
  (Header { columns, rows, placement, marker: Marker(fields.values.get("nodata_value")) }, body)
}

// A header's words as they're written, but with the keys in lower case.
type Fields { values: Map<Text, Text> }

fn split_fields(text: [u8]) -> (Fields, [u8]) fails Invalid {
  var values = Map<Text, Text>(), body = text.trim_start()
  loop {
    (word, rest) = first_word(body)
    key = word.lower_ascii().utf8_lossy()
    if not known_keys.has(key) { break }
    if values.has(key) { fail :bad_header(key) }
    (value, after) = first_word(rest)
    values[key] = value.utf8_lossy()
    body = after
  }

  (Fields { values }, body)
}

fn first_word(text: [u8]) -> ([u8], [u8]) {
  end = text.find_in(spaces) else text.size
  (text[..end], text[end..].trim_start())
}

fn Fields.count(self, key: Str) -> Count fails Invalid {
  value = @values.get(key) else fail :missing_header(key)
  count = value.parse_digits(10) else fail :bad_header(key)
  if count < 2 { fail :too_small }
  Count.of(count) else fail :bad_header(key)
}

fn Fields.number(self, key: Str) -> F64? fails Invalid {
  value = try @values.get(key)
  if value.to_float() is some(number) and number.is_finite() {
    number
  } else {
    fail :bad_header(key)
  }
}

fn Fields.length(self, key: Str) -> F64? fails Invalid {
  length = try @number(key)
  if length <= 0.0 { fail :not_positive(key) }
  length
}

// A grid that doesn't say where it is has cells of size 1, starting at 0. But what it says of one
// axis, it has to say of the other.
fn Fields.placement(self) -> Placement fails Invalid {
  cell_size = @length("cellsize")
  (cell_width, cell_depth) = match (@length("dx") else cell_size, @length("dy") else cell_size) {
    (some(width), some(depth)) => (width, depth)
    (none, none) => (1.0, 1.0)
    (some(_), none) => fail :one_axis("dx", "dy or cellsize")
    (none, some(_)) => fail :one_axis("dy", "dx or cellsize")
  }

  (west, south) = match (@side("x", cell_width), @side("y", cell_depth)) {
    (some(x), some(y)) => (x.at, y.at)
    (none, none) => (0.0, 0.0)
    (some(x), none) => fail :one_axis(x.key, "yllcorner or yllcenter")
    (none, some(y)) => fail :one_axis(y.key, "xllcorner or xllcenter")
  }

  Placement { west, south, cell_width, cell_depth }
}

// The grid's west or south side, and the key that it comes from.
type Side { key: Text, at: F64 }

fn Fields.side(self, axis: Str, cell_size: F64) -> Side? fails Invalid {
  (corner, center) = ("{axis}llcorner", "{axis}llcenter")
  if @values.has(corner) and @values.has(center) { fail :placed_twice(corner, center) }
  if @number(corner) is some(at) { return Side { key: corner, at } }
  Side { key: center, at: (try @number(center)) - cell_size / 2.0 }
}

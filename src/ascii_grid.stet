// Reads ESRI's ASCII grid format: a header of keys and values, and then the heights, row by row.
import parallel
import ./grid { Count, Grid, Invalid, OnHole, Placement }
import ./height { Height }
import ./nodata { Marker }

// These are the bytes that `words` splits at.
const spaces = ascii_set(" \t\r\n\u{c}")
const line_ends = ascii_set("\r\n")

const byte_order_mark = "\u{feff}"

const known_keys: List<Text> = [
  "ncols", "nrows", "xllcorner", "yllcorner", "xllcenter", "yllcenter", "cellsize", "dx", "dy",
  "nodata_value",
]

pub fn parse(text: [u8], on_hole: OnHole) -> Grid fails Invalid {
  (header, body) = split_header(text.strip_prefix(byte_order_mark) else text)
  (columns, rows) = (header.count("ncols"), header.count("nrows"))
  placement = header.placement()
  if not placement.is_finite(columns, rows) { fail :off_map }
  marker = Marker(header.values.get("nodata_value"))
  if columns != rows and has_lines(body, count: columns, length: rows) {
    fail :swapped(columns, rows)
  }

  pieces = parallel.map(cut_at_spaces(body, 1 << 18), piece => parse_piece(piece, marker, on_hole))
  var heights = List<Height>(), is_hole = List<Bool>()
  heights.reserve(pieces.sum(piece => piece.heights.size))
  for piece in pieces {
    if not piece.is_hole.is_empty() {
      is_hole.grow_to(heights.size, false)
      is_hole.extend(piece.is_hole)
    }

    heights.extend(piece.heights)
    (column, row) = (heights.size % columns, heights.size / columns)
    match piece.end {
      :finished => {}
      :at_bad_height => fail :bad_height(column, row)
      :at_missing_height => fail :missing_height(column, row)
    }
  }

  if heights.size != columns * rows { fail :wrong_count(columns * rows, heights.size) }
  Grid { columns, rows, heights, is_hole, is_cut: pieces.any(piece => piece.is_cut), placement }
}

// The keys are in lower case.
type Header { values: Map<Text, Text> }

fn split_header(text: [u8]) -> (Header, [u8]) fails Invalid {
  var values = Map<Text, Text>(), body = text.trim_start()
  loop {
    (word, rest) = first_word(body)
    key = word.lower_ascii().utf8_lossy()
    if not known_keys.has(key) { break }
    if values.has(key) { fail :bad_header(key) }
    (value, after) = first_word(rest)
    values[key] = value.utf8_lossy()
    body = after
  }

  (Header { values }, body)
}

fn first_word(text: [u8]) -> ([u8], [u8]) {
  end = text.find_in(spaces) else text.size
  (text[..end], text[end..].trim_start())
}

fn Header.count(self, key: Str) -> Count fails Invalid {
  value = @values.get(key) else fail :missing_header(key)
  count = value.parse_digits(10) else fail :bad_header(key)
  if count < 2 { fail :too_small }
  Count.of(count) else fail :bad_header(key)
}

fn Header.number(self, key: Str) -> F64? fails Invalid {
  value = try @values.get(key)
  if value.to_float() is some(number) and number.is_finite() {
    number
  } else {
    fail :bad_header(key)
  }
}

fn Header.length(self, key: Str) -> F64? fails Invalid {
  length = try @number(key)
  if length <= 0.0 { fail :not_positive(key) }
  length
}

// A grid that doesn't say where it is has cells of size 1, starting at 0. But what it says of one
// axis, it has to say of the other.
fn Header.placement(self) -> Placement fails Invalid {
  cell_size = @length("cellsize")
  (cell_width, cell_depth) = match (@length("dx") else cell_size, @length("dy") else cell_size) {
    (some(width), some(depth)) => (width, depth)
    (none, none) => (1.0, 1.0)
    (some(_), none) => fail :one_axis("dx", "dy or cellsize")
    (none, some(_)) => fail :one_axis("dy", "dx or cellsize")
  }

  (west, south) = match (@side("x", cell_width), @side("y", cell_depth)) {
    (some(x), some(y)) => (x.at, y.at)
    (none, none) => (0.0, 0.0)
    (some(x), none) => fail :one_axis(x.key, "yllcorner or yllcenter")
    (none, some(y)) => fail :one_axis(y.key, "xllcorner or xllcenter")
  }

  Placement { west, south, cell_width, cell_depth }
}

// The grid's west or south side, and the key that it comes from.
type Side { key: Text, at: F64 }

fn Header.side(self, axis: Str, cell_size: F64) -> Side? fails Invalid {
  (corner, center) = ("{axis}llcorner", "{axis}llcenter")
  if @values.has(corner) and @values.has(center) { fail :placed_twice(corner, center) }
  if @number(corner) is some(at) { return Side { key: corner, at } }
  Side { key: center, at: (try @number(center)) - cell_size / 2.0 }
}

// Whether the words are on just `count` lines, with `length` on each. Most grids that aren't are
// told by their first line.
fn has_lines(text: [u8], count: Count, length: Count) -> Bool {
  var rest = text
  for _ in 0..count {
    rest = rest.trim_start()
    end = rest.find_in_or_end(line_ends)
    if rest[..end].words_n(length + 1).size != length { return false }
    rest = rest[end..]
  }

  rest.trim_start().is_empty()
}

// Cuts text into pieces of at least `size` bytes, apart from the last, and never inside a word.
fn cut_at_spaces(text: [u8], size: Size) -> List<[u8]> {
  var pieces = List<[u8]>(), rest = text
  while rest.size > size and rest[size..].find_in(spaces) is some(extra) {
    pieces.push(rest[..size + extra])
    rest = rest[size + extra..]
  }

  pieces.push(rest)
  pieces
}

// A piece doesn't know which row it's in, so it stops at a fault and leaves `parse` to report it.
type Piece {
  heights: List<Height> = [],
  is_hole: List<Bool> = [],
  is_cut: Bool = false,
  end: PieceEnd = :finished,
}

type PieceEnd = finished | at_bad_height | at_missing_height

fn parse_piece(text: [u8], marker: Marker, on_hole: OnHole) -> Piece {
  var piece = Piece {}
  for word in text.words() {
    reading = height.parse(word)
    if marker.matches(word, reading) {
      match on_hole {
        :refuse => return Piece { ..piece, end: :at_missing_height }
        :fill(filler) => piece.heights.push(filler)
        :keep => {
          piece.is_hole.grow_to(piece.heights.size, false)
          piece.is_hole.push(true)
          piece.heights.push(0)
        }
      }
    } else {
      sample = reading else return Piece { ..piece, end: :at_bad_height }
      piece.heights.push(sample.height)
      if sample.is_cut { piece.is_cut = true }
    }
  }

  piece
}

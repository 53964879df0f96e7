// Reads ESRI's ASCII grid format: a header of keys and values, and then the heights, row by row.
import parallel
import ./ascii_header { Header, spaces }
import ./grid { Count, Grid, HoleSet, Invalid, OnHole }
import ./height { Height }
import ./nodata { Marker }

const line_ends = ascii_set("\r\n")

pub fn parse(text: [u8], on_hole: OnHole) -> Grid fails Invalid {
  (header, body) = ascii_header.read(text)
  Header { columns, rows, placement, marker } = header
  if columns != rows and has_lines(body, count: columns, length: rows) {
    fail :swapped(columns, rows)
  }

  pieces = parallel.map(cut_at_spaces(body, 1 << 18), piece => parse_piece(piece, marker, on_hole))
  var heights = List<Height>(), holes = HoleSet()
  heights.reserve(pieces.sum(piece => piece.heights.size))
  for piece in pieces {
    holes.append(piece.holes, start: heights.size)
    heights.extend(piece.heights)
    (column, row) = (heights.size % columns, heights.size / columns)
    match piece.end {
      :finished => {}
      :at_bad_height => fail :bad_height(column, row)
      :at_missing_height => fail :missing_height(column, row)
    }
  }

  if heights.size != columns * rows { fail :wrong_count(columns * rows, heights.size) }
  Grid {
    columns,
    rows,
    heights,
    holes,
    has_dropped_decimals: pieces.any(piece => piece.has_dropped_decimals),
    placement,
  }
}

// Whether the words are on just `count` lines, with `length` on each. Most grids that aren't are
// told by their first line.
fn has_lines(text: [u8], count: Count, length: Count) -> Bool {
  var rest = text
  for _ in 0..count {
    rest = rest.trim_start()
    end = rest.find_in_or_end(line_ends)
    if rest[..end].words_n(length + 1).size != length { return false }
    rest = rest[end..]
  }

  rest.trim_start().is_empty()
}

// Cuts text into pieces of at least `size` bytes, apart from the last, and never inside a word.
fn cut_at_spaces(text: [u8], size: Size) -> List<[u8]> {
  var pieces = List<[u8]>(), rest = text
  while rest.size > size and rest[size..].find_in(spaces) is some(extra) {
    pieces.push(rest[..size + extra])
    rest = rest[size + extra..]
  }

  pieces.push(rest)
  pieces
}

// A piece doesn't know which row it's in, so it stops at a fault and leaves `parse` to report it.
type Piece {
  heights: List<Height> = [],
  holes: HoleSet = HoleSet(),
  has_dropped_decimals: Bool = false,
  end: PieceEnd = :finished,
}

type PieceEnd = finished | at_bad_height | at_missing_height

fn parse_piece(text: [u8], marker: Marker, on_hole: OnHole) -> Piece {
  var piece = Piece {}
  for word in text.words() {
    reading = height.parse(word)
    if marker.matches(word, reading) {
      filler = on_hole.apply(piece.heights.size, edit piece.holes)
        else return Piece { ..piece, end: :at_missing_height }
      piece.heights.push(filler)
    } else {
      sample = reading else return Piece { ..piece, end: :at_bad_height }
      piece.heights.push(sample.height)
      if sample.has_dropped_decimals { piece.has_dropped_decimals = true }
    }
  }

  piece
}

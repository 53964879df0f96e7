// The command line, and all reading and writing of files.
import cli
import io
import system
import ./ascii_grid
import ./ascii_writer
import ./comparison
import ./geometry { Point, TileSize }
import ./grid { Grid, OnHole }
import ./header
import ./height { Height, Tolerance }
import ./nodata { Nodata }
import ./obj
import ./srtm
import ./terrain

const default_tile_size = 256

// Turns an elevation grid into compact tiles of right triangles.
// A grid is an ESRI ASCII grid, or an SRTM file whose name ends in .hgt.
type Command =
  | encode(grid: cli.File, Encode)    // write a grid's tiles to a file
  | decode(tiles: cli.File, Decode)   // write out the surface that a tile file holds
  | info(tiles: cli.File)             // print a tile file's grid size, tiles and tolerance
  | compare(grid: cli.File, Compare)  // print a table of tolerances and file sizes

data Encode {
  out: cli.File,               // the tile file to write
  tolerance: ToleranceOption,  // how far the surface may be from any height, in the grid's unit
  tiling: Tiling,
}

data Decode {
  out: cli.File?,         // where to write, in place of standard output
  tile: TileOption?,      // decode only this tile, counting from 0,0 in the northwest
  format: Format = :asc,  // an ESRI ASCII grid of heights, or a Wavefront model of triangles
  // the whole number that marks holes in an ASCII grid, in place of -9999999
  marker: NodataOption?,
}
  where marker is none or format is :asc,
    "--nodata can't be used with --format obj, which has no marker"

type Format = asc | obj

data Compare {
  tolerances: List<ToleranceOption>,  // a row of the table (eight from 0 to 50 by default)
  tiling: Tiling,
}

data Tiling {
  tile_size: TileSize = default_tile_size,  // the cells along a tile's side
  fill: HeightOption?,                      // the height for samples that have no data
  keep_holes: Bool,                         // leave those samples as holes in the surface
} where fill is none or not keep_holes, "--keep-holes and --fill can't be used together"

Command is cli.Cli
Tiling is cli.Cli { fill as "--fill HEIGHT" }

Compare is cli.Cli { tolerances as "-t --tolerance HEIGHT" }

Encode is cli.Cli { out as "-o --out FILE", tolerance as "-t --tolerance HEIGHT" }

Decode is cli.Cli {
  out as "-o --out FILE", tile as "--tile COLUMN,ROW", format as "--format", marker as "--nodata N"
}

type Thousandths = Decimal(3)
type ToleranceOption = Thousandths where 0 <= it <= 1_000_000, "has to be from 0 to 1000000"

type HeightOption = Thousandths
  where -1_000_000 <= it <= 1_000_000, "has to be from -1000000 to 1000000"

type TileOption { place: Point }

TileOption is Shown {
  fn text(self) -> Text { "{@place.x},{@place.y}" }
}

TileOption is FromText {
  misfit = "has to be a column and a row, such as 2,0"

  fn read(text: Str) -> TileOption? {
    (column, row) = text.cut(',')
    TileOption {
      place: Point { x: try column.parse_digits(10), y: try (try row).parse_digits(10) },
    }
  }
}

type NodataOption { number: Nodata }

NodataOption is Shown {
  fn text(self) -> Text { "{@number}" }
}

NodataOption is FromText {
  misfit =
    "has to be a whole number from -9999999 to 9999999, in plain digits with a minus only below 0"

  fn read(text: Str) -> NodataOption? {
    // `to_int` also takes +5 and -0.
    number = try text.to_int()
    if number >= 0 and not text[0].is_digit() { return none }
    NodataOption { number: try Nodata.of(number) }
  }
}

table Trouble | exit_code: u8 {
  bad_data    | 1
  bad_request | 2
  lost_output | 3
}

type Failure { trouble: Trouble, message: Text }

fn failure(trouble: Trouble, file: cli.File, reason: Str) -> Failure {
  Failure { trouble, message: "{file.text()}: {reason}" }
}

fn Tiling.on_hole(self) -> OnHole {
  if @fill is some(height) {
    :fill(Height(height.units))
  } else if @keep_holes {
    :keep
  } else {
    :refuse
  }
}

fn read_grid(file: cli.File, on_hole: OnHole) -> Grid fails Failure {
  bytes = io.read(file.path()) catch e {
    fail Failure { trouble: :bad_request, message: e.unquoted() }
  }

  name = file.text().cut_last('/').1 else file.text()
  (if srtm.is_named(name) {
    srtm.parse(name, bytes, on_hole)
  } else {
    ascii_grid.parse(bytes, on_hole)
  }) catch e {
    fail failure(:bad_data, file, "{e}")
  }
}

// Calls `use` with a tile file's size and a way to read its parts, and words whatever goes wrong.
fn with_tile_file<T: Owned>(
  file: cli.File,
  use: fn(
    Size,
    fn(Size, Size) -> List<u8> fails io.Error,
  ) -> T fails io.Error | terrain.Refusal | header.Damaged,
) -> T fails Failure {
  {
    opened = io.open(file.path())
    use(opened.size(), (start, end) => {
      opened.read_exact(start, end - start) else fail opened.error(:changed)
    })
  } catch e {
    fail match e {
      io.Error(error) => Failure { trouble: :bad_request, message: error.unquoted() }
      terrain.Refusal(refusal) => failure(:bad_request, file, "{refusal}")
      header.Damaged(damage) => failure(:bad_data, file, "{damage}")
    }
  }
}

// A file is written whole or not at all, and never over the input that it was made from.
fn write_output(input: cli.File, out: cli.File?, fill: fn(fn([u8]) fails io.Error) fails io.Error) {
  {
    if out is some(file) and io.is_same_file(input.path(), file.path()) {
      fail failure(:bad_request, file, "the output would replace the input")
    }

    io.save_or_print(out?.path(), fill)
  } catch io.Error(error) {
    fail Failure { trouble: :lost_output, message: error.unquoted() }
  }
}

fn encode(file: cli.File, options: Encode) {
  grid = read_grid(file, options.tiling.on_hole())
  tiles = terrain.encode(grid, options.tolerance.units, options.tiling.tile_size) catch e {
    fail failure(:bad_request, file, "{e}")
  }

  write_output(file, options.out, add => add(tiles))
}

fn decode(file: cli.File, options: Decode) {
  // A grid is only written with a marker that hides none of its real ground.
  claim before ascii_writer.write(written, stated, _) { nodata.for_header(written) returned stated }

  decoded = with_tile_file(file, (size, read) => match options.tile {
    some(tile) => terrain.decode_one(size, tile.place, read)
    none => terrain.decode_all(size, read)
  })

  match options.format {
    :asc => {
      // This comes before any output, since what's printed can't be taken back.
      marker = nodata.for_header(decoded, options.marker?.number) catch e {
        fail failure(:bad_request, file, "{e}")
      }

      write_output(file, options.out, add => ascii_writer.write(decoded, marker, add))
    }
    :obj => write_output(file, options.out, add => obj.write(decoded, add))
  }
}

fn info(file: cli.File) {
  head = with_tile_file(file, (size, read) => terrain.read_header(size, read))
  write_output(file, none, add => add(head.description.summary()))
}

fn compare(file: cli.File, options: Compare) {
  grid = read_grid(file, options.tiling.on_hole())
  tolerances = if options.tolerances.is_empty() {
    comparison.default_tolerances(grid)
  } else {
    options.tolerances.map(tolerance => Tolerance(tolerance.units))
  }

  outcomes = tolerances.map(
    tolerance => comparison.measure(grid, tolerance, options.tiling.tile_size)
  ) catch e {
    fail failure(:bad_request, file, "{e}")
  }

  write_output(file, none, add => add(comparison.report(grid, outcomes)))
}

fn main() -> u8 {
  command = cli.read<Command>("terrain") catch e { return cli.report(e) }
  {
    match command {
      :encode(file, options) => encode(file, options)
      :decode(file, options) => decode(file, options)
      :info(file) => info(file)
      :compare(file, options) => compare(file, options)
    }
  } catch e {
    return io.report(e.trouble.exit_code, "terrain: {system.unquoted_line(e.message)}")
  }

  0
}

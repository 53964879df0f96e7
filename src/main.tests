// These tests run the real main on a simulated machine.
import codec
import server/scenarios {
  CommandResult, check_all_or_nothing, check_concurrent, read_file, read_file_bytes, run_command,
  start_command, write_file,
}
import ./tile_files { header_of, version_1_file }

const peak = """
  ncols 5
  nrows 3
  xllcorner 100
  yllcorner 200
  cellsize 30
  0 0 0 0 0
  0 0 8 0 0
  0 0 0 0 1

  """

// Runs a test's commands on a machine that has peak.asc, and its exact tiles in peak.rtin.
fn with_tool(scene: fn()) {
  scenarios.run(main, autostart: false, files: [("peak.asc", peak)], () => {
    expect run_command("encode peak.asc -t 0 -o peak.rtin") == CommandResult {}
    scene()
  })
}

// Adds g.rtin, which has two tiles with holes, and w.rtin, which has no holes.
fn with_marker_files(scene: fn()) {
  with_tool(() => {
    write_file(
      "g.asc",
      "ncols 7\nnrows 2\nxllcorner 100\nyllcorner 200\ncellsize 10\nnodata_value nan\n"
        + "10 nan 12.5 nan 14 15 16\n-3 11 nan 13 14 15 17\n",
    )
    expect run_command("encode g.asc -t 0 --tile-size 4 --keep-holes -o g.rtin") == CommandResult {}
    write_file("w.asc", "ncols 3\nnrows 2\ndx 2\ndy 3\n5 6 7\n8 9.25 10\n")
    expect run_command("encode w.asc -t 0 -o w.rtin") == CommandResult {}
    scene()
  })
}

// The command has to print nothing but that message. If it takes -o, it's also tried with an old
// file and a new name, and has to leave both as they were.
fn expect_refusal(command: Str, exit_code: Int, message: Str) {
  outputs: List<Text> = match command.cut(' ').0 {
    "encode" => [" -o kept", " -o fresh"]
    "decode" => ["", " -o kept", " -o fresh"]
    else => [""]
  }

  write_file("kept", "as it was")
  for output in outputs {
    expect run_command(command + output) == refusal(exit_code, message)
  }

  expect read_file("kept") == "as it was" and read_file("fresh") is none
}

fn refusal(exit_code: Int, message: Str) -> CommandResult {
  CommandResult { exit_code, stderr: "terrain: {message}\n" }
}

// Both commands that read a grid have to refuse it, with those options.
fn expect_unread(file: Str, reason: Str, options: Str = "") {
  expect_refusal("encode {file} -t 0{options}", 1, "{file}: {reason}")
  expect_refusal("compare {file}{options}", 1, "{file}: {reason}")
}

// A grid with these contents has to be refused, whatever is to be done with its holes.
fn expect_invalid(contents: [u8], reason: Str, file: Str = "g.asc") {
  write_file(file, contents)
  for options in ["", " --keep-holes", " --fill 7"] { expect_unread(file, reason, options) }
}

fn expect_missing(file: Str, column: Int, row: Int) {
  advice = "give it a height with --fill, or use --keep-holes"
  expect_unread(file, "column {column} of row {row} has no data, so {advice}")
}

fn expect_hidden(file: Str, marker: Int, column: Int, row: Int, options: Str = "") {
  ground = "the real ground at column {column} of row {row}"
  message = "{file}: --nodata {marker} would make a hole of {ground}"
  expect_refusal("decode {file} --nodata {marker}{options}", 2, message)
}

// ---- Encoding, decoding and describing a grid ----

test "a grid comes back exactly with no tolerance, and flat with a wide one" with scenarios {
  with_tool(() => {
    expect run_command("decode peak.rtin") == CommandResult { stdout: peak }
    expect run_command("decode peak.rtin -o back.asc") == CommandResult {}
    expect read_file("back.asc") == peak

    expect run_command("encode peak.asc --tolerance 20.5 -o flat.rtin") == CommandResult {}
    expect run_command("decode flat.rtin").stdout.ends_with("30\n" + "0 0 0 0 0\n".repeat(3))
  })
}

test "one tile is decoded by its column and row" with scenarios {
  with_tool(() => {
    write_file("wide.asc", "ncols 6 nrows 2 1 2 3 4 5 6 7 8 9 10 11 12")
    expect run_command("encode wide.asc -t 0 --tile-size 4 -o wide.rtin") == CommandResult {}
    expect run_command("decode wide.rtin --tile 1,0").stdout
      == "ncols 2\nnrows 2\nxllcorner 4\nyllcorner 0\ncellsize 1\n5 6\n11 12\n"
    expect run_command("decode wide.rtin --tile 1,0 --format obj").stdout
      .starts_with("o tile_1_0\nv 4 5 0\n")
    expect_refusal("decode wide.rtin --tile 0,1", 2, "wide.rtin: its tiles only go from 0,0 to 1,0")
  })
}

test "a tile file describes itself" with scenarios {
  with_tool(() => {
    expect run_command("info peak.rtin").stdout
      == "samples    5 x 3\ntiles      1 x 1\ntile size  256\ntolerance  0\nstep       1\n"
  })
}

test "the table has a row for each tolerance, with the size that encode gives" with scenarios {
  with_tool(() => {
    lines = run_command("compare peak.asc -t 20 -t 0").stdout
      .lines()
      .map(line => line.words().map(word => Text(word)))
    expect lines.size == 3 and lines[1][..2] == ["20", "8"] and lines[2][..2] == ["0", "0"]
    expect lines[2][3].to_int() == read_file_bytes("peak.rtin")?.size
    expect run_command("compare peak.asc").stdout.lines().size == 9
  })
}

test "heights with more than three decimals need some tolerance" with scenarios {
  fine = each("2.00001", "2.0004")
  with_tool(() => {
    write_file("fine.asc", "ncols 2 nrows 2 1 {fine} 3 4")
    message = "fine.asc: some heights have more than three decimals, so the tolerance has to be at least 0.001"
    expect_refusal("encode fine.asc -t 0", 2, message)
    expect_refusal("compare fine.asc -t 0", 2, message)
    expect run_command("encode fine.asc -t 0.001 -o out") == CommandResult {}
  })
}

// ---- Reading an ASCII grid ----

test "one byte order mark is skipped, at the very start of an ASCII grid" with scenarios {
  with_tool(() => {
    mark = "\u{feff}"
    text = "ncols 2\nnrows 2\nnodata_value -999.9\n10 -9999\n-999.901 -999.900024\n"
    write_file("g.asc", mark + text)
    expect run_command("encode g.asc -t 0 -o out --fill 7") == CommandResult {}
    expect run_command("decode out").stdout
      == "ncols 2\nnrows 2\nxllcorner 0\nyllcorner 0\ncellsize 1\nnodata_value -9999999\n"
        + "10 -9999\n-999.901 7\n"
    expect run_command("compare g.asc --fill 7").exit_code == 0

    for start in ["{mark}{mark}", " {mark}"] {
      expect_invalid(start + text, "it isn't an ESRI ASCII grid, as it has no ncols")
    }

    // In an SRTM file, the same bytes are heights.
    write_file("plot.hgt", mark + "A!B!C")
    expect run_command("encode plot.hgt -t 0 -o out") == CommandResult {}
    expect run_command("decode out").stdout.ends_with("\n-4165 -16575\n8514 8515\n")
  })
}

test "a grid whose ncols and nrows look swapped is refused" with scenarios {
  text = each(
    "ncols 2\nnrows 3\n1 2 3\n4 5 6\n",
    "ncols 2\r\nnrows 3\r\n\r\n1 2 3\r\n4 5 6\r\n\r\n",
    "ncols 2\nnrows 3\n1 2 -9999\n4 5 6",
  )

  with_tool(() => {
    expect_invalid(
      text,
      "the header's ncols and nrows look swapped, as there are 2 lines of 3 heights",
    )
  })
}

test "a negative cell size is refused" with scenarios {
  with_tool(() => {
    text = "ncols 2\nnrows 2\ncellsize -30\n10 11\n12 13\n"
    expect_invalid(text, "the header's cellsize has to be above 0")
  })
}

test "half a place on the map is refused, and so is a double one" with scenarios {
  (keys, message) = each(
    ("xllcorner 500\nyllcorner 700\ndx 30", "the header has dx, but no dy or cellsize"),
    ("dy 30", "the header has dy, but no dx or cellsize"),
    ("xllcorner 500", "the header has xllcorner, but no yllcorner or yllcenter"),
    ("yllcenter 500", "the header has yllcenter, but no xllcorner or xllcenter"),
    (
      "xllcorner 0\nxllcenter 900\nyllcorner 0\ncellsize 10",
      "the header has both xllcorner and xllcenter",
    ),
    (
      "xllcorner 0\nyllcenter 5\nyllcorner 0\ncellsize 10",
      "the header has both yllcorner and yllcenter",
    ),
  )

  with_tool(() => expect_invalid("ncols 2\nnrows 2\n{keys}\n5 6\n7 8\n", message))
}

test "a grid that's odd in its place, its marker and its lines is still read" with scenarios {
  with_tool(() => {
    write_file(
      "g.asc",
      "ncols 3\nnrows 2\nxllcorner 500\nyllcenter 705\ncellsize 10\ndx 30\n"
        + "nodata_value -1.79769313486232e+308\n1 2\n3\n4 5 -1.79769313486232e+308",
    )
    expect run_command("encode g.asc -t 0 --keep-holes -o g.rtin") == CommandResult {}
    expect run_command("decode g.rtin").stdout
      == "ncols 3\nnrows 2\nxllcorner 500\nyllcorner 700\ndx 30\ndy 10\nnodata_value -9999999\n"
        + "1 2 3\n4 5 -9999999\n"
  })
}

test "a hole is known by the default marker, or as a 32-bit float" with scenarios {
  (text, filled) = each(
    ("10 11\n12 -9999\n", "10 11\n12 7\n"),
    (
      "nodata_value -999.9\n10 -9999\n-999.901 -999.900024\n",
      "nodata_value -9999999\n10 -9999\n-999.901 7\n",
    ),
    ("nodata_value -3.4028235e+38\n10 11\n12 -3.4028234663852886e+38\n", "10 11\n12 7\n"),
  )

  with_tool(() => {
    write_file("g.asc", "ncols 2\nnrows 2\n{text}")
    expect_missing("g.asc", column: 1, row: 1)
    expect run_command("encode g.asc -t 0 --fill 7 -o out") == CommandResult {}
    expect run_command("decode out").stdout
      == "ncols 2\nnrows 2\nxllcorner 0\nyllcorner 0\ncellsize 1\n{filled}"
  })
}

test "sea level is ground under a tiny marker" with scenarios {
  with_tool(() => {
    write_file("g.asc", "ncols 2 nrows 2 nodata_value 2.2250738585072014e-308 5 0 7 8")
    expect run_command("encode g.asc -t 0 --fill 100 -o g.rtin") == CommandResult {}
    expect run_command("decode g.rtin").stdout.ends_with("cellsize 1\n5 0\n7 8\n")

    write_file(
      "g.asc",
      "ncols 7\nnrows 2\nnodata_value 2.2250738585072014e-308\n"
        + "-9990 -9999 -500 -20 0 5 2.22507e-308\n-9981 -9972 -400 0.0 3 7 2.2250738585072014e-308\n",
    )
    expect run_command("encode g.asc -t 0 --tile-size 4 --fill 100 -o g.rtin") == CommandResult {}
    expect run_command("decode g.rtin").stdout
      == "ncols 7\nnrows 2\nxllcorner 0\nyllcorner 0\ncellsize 1\nnodata_value -9999999\n"
        + "-9990 -9999 -500 -20 0 5 100\n-9981 -9972 -400 0 3 7 100\n"
    expect run_command("decode g.rtin --tile 1,0").stdout
      == "ncols 3\nnrows 2\nxllcorner 4\nyllcorner 0\ncellsize 1\n0 5 100\n3 7 100\n"
  })
}

test "a marker that's nearly a number is refused" with scenarios {
  marker = each("-9999,0", "\"-9999\"", "\u{2212}9999", "-9999\u{a0}")
  with_tool(() => {
    expect_invalid(
      "ncols 2\nnrows 2\nnodata_value {marker}\n10 11\n12 -9999\n",
      "the header's nodata_value has a digit, but isn't a plain number such as -9999",
    )
  })
}

// ---- Reading an SRTM file ----

test "an SRTM file is known by its name" with scenarios {
  with_tool(() => {
    write_file("N47E011.HGT", [u8(0), 1, 0, 2, 0, 3, 1, 0] + List.filled(2 * 61 * 61 - 8, u8(0)))
    expect run_command("encode ./N47E011.HGT -t 0 -o out") == CommandResult {}
    expect run_command("decode out").stdout
      == "ncols 61\nnrows 61\nxllcorner 10.991666666666667\nyllcorner 46.99166666666667\n"
        + "cellsize 0.016666666666666666\n1 2 3 256{" 0".repeat(57)}\n"
        + "0{" 0".repeat(60)}\n".repeat(60)
  })
}

test "an SRTM download that was cut to a square is refused" with scenarios {
  with_tool(() => {
    reason = "its size is wrong for an SRTM file, so it may be cut short"
    expect_invalid(List.filled(2 << 20, u8(1)), reason, file: "N47E011.hgt")
    expect_invalid("!A!B!C!D", reason, file: "N47E011.hgt")

    write_file("plot.hgt", "!A!B!C!D")
    expect run_command("encode plot.hgt -t 0 -o out") == CommandResult {}
  })
}

test "an SRTM file that's all voids can be kept" with scenarios {
  with_tool(() => {
    write_file("sea.hgt", [u8(0x80), 0, 0x80, 0, 0x80, 0, 0x80, 0])
    expect run_command("encode sea.hgt -t 0 --keep-holes -o out") == CommandResult {}
    expect run_command("decode out").stdout.ends_with("\n-9999999 -9999999\n-9999999 -9999999\n")
    expect run_command("decode out --format obj").stdout == "o tile_0_0\n"
  })
}

// ---- Refusing, filling and keeping holes ----

test "a hole in the data is refused by default, and can be filled" with scenarios {
  with_tool(() => {
    write_file("hole.asc", "ncols 2 nrows 2 nodata_value -9999 1 -9999 3 4")
    expect_missing("hole.asc", column: 1, row: 0)
    expect run_command("encode hole.asc -t 0 --fill -2.5 -o out") == CommandResult {}
    expect run_command("decode out").stdout.ends_with("\n1 -2.5\n3 4\n")
    expect run_command("compare hole.asc --fill -2.5").stdout.lines().size == 9
  })
}

test "kept holes come back under a marker of their own, and are counted once" with scenarios {
  with_tool(() => {
    rows = """
      10 11 12 13 -32768 -32768 -32768 -32768 5 6
      10 11 12 13 14 -32768 7 -32768 5 6
      -9999 11 12 13 14 -32768 -32768 -32768 5 6

      """

    write_file("g.asc", "ncols 10\nnrows 3\nnodata_value -32768\n{rows}")
    expect run_command("encode g.asc -t 0 --tile-size 4 --keep-holes -o g.rtin") == CommandResult {}
    expect run_command("decode g.rtin").stdout
      == "ncols 10\nnrows 3\nxllcorner 0\nyllcorner 0\ncellsize 1\nnodata_value -9999999\n"
        + rows.replace("-32768", "-9999999")
    expect run_command("decode g.rtin --tile 2,0").stdout
      == "ncols 2\nnrows 3\nxllcorner 8\nyllcorner 0\ncellsize 1\nnodata_value -9999999\n"
        + "5 6\n5 6\n5 6\n"
    expect run_command("info g.rtin").stdout
      == "samples    10 x 3\ntiles      3 x 1\ntile size  4\ntolerance  0\nstep       1\n"
        + "holes      9\n"
  })
}

test "a model has every real vertex, and no face that touches a hole" with scenarios {
  with_tool(() => {
    write_file(
      "g.asc",
      """
        ncols 6
        nrows 3
        101 102 -9999 118 -9999 -9999
        103 109 104 -9999 -9999 -9999
        112 -9999 -9999 -9999 -9999 -9999
        """,
    )

    expect run_command("encode g.asc -t 5 --tile-size 4 --keep-holes -o g.rtin") == CommandResult {}
    expect run_command("decode g.rtin --format obj").stdout
      == "o tile_0_0\nv 0 100 0\nv 1 100 0\nv 3 120 0\nv 1 110 1\nv 2 105 1\nv 0 110 2\n"
        + "f 4 1 6\nf 2 1 4\no tile_1_0\n"

    size = read_file_bytes("g.rtin")?.size else panic("it was just written")
    report = run_command("compare g.asc -t 5 --tile-size 4 --keep-holes").stdout
    expect report.lines()[1].words().list().join(" ")
      == "5 2 2 {size} {(F64(8 * size) / 18.0).to_fixed(3)}"
  })
}

test "three real corners get no face if the cell's diagonal ends at the hole" with scenarios {
  with_tool(() => {
    write_file("h.asc", "ncols 2\nnrows 2\n-9999 2\n3 4\n")
    expect run_command("encode h.asc -t 0 --keep-holes -o h.rtin") == CommandResult {}
    expect run_command("decode h.rtin --format obj").stdout
      == "o tile_0_0\nv 1 2 0\nv 0 3 1\nv 1 4 1\n"
  })
}

test "--keep-holes changes nothing for a grid that has none" with scenarios {
  with_tool(() => {
    expect run_command("encode peak.asc -t 0 --keep-holes -o out") == CommandResult {}
    expect read_file_bytes("out") == read_file_bytes("peak.rtin")
    expect run_command("compare peak.asc --keep-holes") == run_command("compare peak.asc")
  })
}

test "holes can't be both kept and filled" with scenarios {
  command = each("encode peak.asc -t 0", "compare peak.asc")
  with_tool(() => {
    message = "--keep-holes and --fill can't be used together (see --help)"
    expect_refusal("{command} --keep-holes --fill 0", 2, message)
  })
}

// ---- The marker of a decoded grid ----

test "a trench that's rounded to -9999 gets a marker, in any version's file" with scenarios {
  hex = "5254494e013600000002028002d00fb81700000000000000000000000000000000000000000000f0"
    + "3f000000000000f03f0c0e743cf1000024d0121ac800d55b2993"
  with_tool(() => {
    write_file("old.rtin", codec.from_hex(hex) else panic("that's hex"))
    write_file("g.asc", "ncols 2 nrows 2 -9998 -9990 -9981 -9972")
    expect run_command("encode g.asc -t 2 -o g.rtin") == CommandResult {}
    for file in ["g.rtin", "old.rtin"] {
      expect run_command("decode {file}").stdout
        == "ncols 2\nnrows 2\nxllcorner 0\nyllcorner 0\ncellsize 1\nnodata_value -9999999\n"
          + "-9999 -9990\n-9981 -9972\n"
      expect_hidden(file, -9999, column: 0, row: 0)
    }
  })
}

test "a slope that passes -9999 between its vertices gets a marker" with scenarios {
  with_tool(() => {
    rows = "-10001 -10000 -9999 -9998 -9997\n".repeat(5)
    write_file("g.asc", "ncols 5\nnrows 5\nnodata_value nan\n{rows}")

    // Only the last tolerance counts.
    expect run_command("encode g.asc -t 9 -t 0 --tile-size 4 -o g.rtin") == CommandResult {}
    expect run_command("decode g.rtin").stdout
      == "ncols 5\nnrows 5\nxllcorner 0\nyllcorner 0\ncellsize 1\nnodata_value -9999999\n{rows}"
    expect_hidden("g.rtin", -9998, column: 3, row: 0)
    expect_refusal("decode g.rtin --tile 1,0", 2, "g.rtin: its tiles only go from 0,0 to 0,0")
    expect run_command("compare g.asc -t 0 --tile-size 4").stdout == """
      tolerance  worst error  triangles  bytes  bits/sample
              0            0          2     73       23.360

      """
  })
}

test "--nodata chooses the marker, printed or saved" with scenarios {
  (given, n) = each(
    ("-9999", "-9999"),
    ("0", "0"),
    ("-9999999", "-9999999"),
    ("9999999", "9999999"),
    ("007", "7"),
  )

  with_marker_files(() => {
    text = "ncols 7\nnrows 2\nxllcorner 100\nyllcorner 200\ncellsize 10\nnodata_value {n}\n"
      + "10 {n} 12.5 {n} 14 15 16\n-3 11 {n} 13 14 15 17\n"
    expect run_command("decode g.rtin --nodata {given}") == CommandResult { stdout: text }
    expect run_command("decode g.rtin --nodata {given} --format asc -o out") == CommandResult {}
    expect read_file("out") == text
  })
}

test "--nodata works for one tile, and for a file with no holes" with scenarios {
  with_marker_files(() => {
    expect run_command("decode g.rtin --tile 0,0 --nodata 0") == CommandResult {
      stdout: "ncols 5\nnrows 2\nxllcorner 100\nyllcorner 200\ncellsize 10\nnodata_value 0\n"
        + "10 0 12.5 0 14\n-3 11 0 13 14\n",
    }

    expect run_command("decode w.rtin --nodata -32768") == CommandResult {
      stdout: "ncols 3\nnrows 2\nxllcorner 0\nyllcorner 0\ndx 2\ndy 3\nnodata_value -32768\n"
        + "5 6 7\n8 9.25 10\n",
    }
  })
}

test "--nodata works for a version 1 file" with scenarios {
  with_tool(() => {
    write_file("old.rtin", version_1_file())
    plain = run_command("decode old.rtin").stdout
    expect run_command("decode old.rtin --nodata -9999")
      == CommandResult { stdout: plain.replace("dy 20\n", "dy 20\nnodata_value -9999\n") }
    expect plain.contains("dy 20\n")
  })
}

test "--nodata takes only a plain whole number in its range" with scenarios {
  word = each(
    "1.5",
    "nan",
    "10000000",
    "-10000000",
    "99999999999999999999",
    "+5",
    "-0",
    "5.0",
    "5e3",
    "1_000",
    "0x10",
  )
  with_marker_files(
    () => expect_refusal(
      "decode g.rtin --nodata {word}",
      2,
      "--nodata has to be a whole number from -9999999 to 9999999, "
        + "in plain digits with a minus only below 0 (see --help)",
    )
  )
}

test "a model has no marker" with scenarios {
  with_marker_files(
    () => expect_refusal(
      "decode g.rtin --format obj --nodata -9999",
      2,
      "--nodata can't be used with --format obj, which has no marker (see --help)",
    )
  )
}

test "a marker is refused if real ground has it, in the tiles that are written" with scenarios {
  with_marker_files(() => {
    expect_hidden("w.rtin", 8, column: 0, row: 1)
    expect_hidden("g.rtin", 17, column: 6, row: 1)
    expect_hidden("g.rtin", 17, column: 6, row: 1, options: " --tile 1,0")
    expect run_command("decode g.rtin --tile 0,0 --nodata 17").stdout
      .ends_with("nodata_value 17\n10 17 12.5 17 14\n-3 11 17 13 14\n")
  })
}

test "a marker is refused if real ground is the same 32-bit float" with scenarios {
  with_tool(() => {
    write_file("g.asc", "ncols 2 nrows 2 1 -32768.001 -9999.001 4")
    expect run_command("encode g.asc -t 0 -o g.rtin") == CommandResult {}
    expect_hidden("g.rtin", -32_768, column: 1, row: 0)
    expect run_command("decode g.rtin --nodata -9999").stdout
      .ends_with("nodata_value -9999\n1 -32768.001\n-9999.001 4\n")
  })
}

test "a marker clashes with the decoded slope, and not with the original heights" with scenarios {
  with_tool(() => {
    write_file("g.asc", "ncols 5 nrows 5" + " -10 -4 1 6 10".repeat(5))
    expect run_command("encode g.asc -t 5 --tile-size 4 -o g.rtin") == CommandResult {}
    expect_hidden("g.rtin", 0, column: 2, row: 0)
    expect run_command("decode g.rtin --nodata 1").stdout
      .ends_with("nodata_value 1\n" + "-10 -5 0 5 10\n".repeat(5))
  })
}

// ---- Options and help ----

test "an option that's out of range is refused" with scenarios {
  (options, message) = each(
    ("-t -1", "--tolerance: has to be from 0 to 1000000"),
    ("-t 0.0001", "--tolerance has to be a number with at most 3 decimal places"),
    ("-t 1000001", "--tolerance: has to be from 0 to 1000000"),
    ("-t 1 --tile-size 100", "--tile-size: has to be a power of two from 4 to 1024"),
    ("-t 1 --fill 2000000", "--fill: has to be from -1000000 to 1000000"),
  )

  with_tool(() => expect_refusal("encode peak.asc {options}", 2, "{message} (see --help)"))
}

test "the help of encode and compare ends with the options that they share" with scenarios {
  command = each("encode", "compare")
  with_tool(() => {
    expect run_command("{command} --help").stdout.lines().last_items(4) == [
      "  --tile-size N           the cells along a tile's side (256 by default)",
      "  --fill HEIGHT           the height for samples that have no data",
      "  --keep-holes            leave those samples as holes in the surface",
      "  -h, --help",
    ]
  })
}

test "decode's help shows --nodata" with scenarios {
  with_tool(() => {
    expect run_command("decode --help").stdout.contains("--nodata N")
  })
}

// ---- Damage, failures and other commands at the same time ----

test "each kind of trouble has its message and exit code" with scenarios {
  with_tool(() => {
    expect_refusal("decode peak.asc", 1, "peak.asc: it isn't a tile file")
    expect_refusal(
      "encode peak.rtin -t 1",
      1,
      "peak.rtin: it isn't an ESRI ASCII grid, as it has no ncols",
    )
    expect_refusal("decode x", 2, "x: no such file or folder")
    expect run_command("encode peak.asc -t 1 -o ./peak.asc")
      == refusal(2, "./peak.asc: the output would replace the input")
    expect run_command("decode peak.rtin -o x/y") == refusal(3, "x/y: no such file or folder")
  })
}

test "a tile from another file is damaged, even if its seam matches" with scenarios {
  with_tool(() => {
    zeros = "0 ".repeat(2 * 9)
    for (name, middle) in [("a", "0 0 6 0 0 0 7 0 0"), ("b", "0 0 7 0 0 0 6 0 0")] {
      write_file("grid.asc", "ncols 9 nrows 5 {zeros}{middle} {zeros}")
      expect run_command("encode grid.asc -t 0 --tile-size 4 -o {name}") == CommandResult {}
    }

    first = read_file_bytes("a") else panic("it was just written")
    second = read_file_bytes("b") else panic("it was just written")
    last_tile = header_of(first).offset_of(1)
    write_file("mix", concat([first[..last_tile], second[last_tile..]]))
    expect_refusal("decode mix", 1, "mix: tile 1,0 is damaged")
    expect_refusal("decode mix --tile 1,0", 1, "mix: tile 1,0 is damaged")
    expect run_command("decode mix --tile 0,0")
      == CommandResult { stdout: run_command("decode a --tile 0,0").stdout }
  })
}

test "whatever fails, the tile file is the old one or the new one" with scenarios {
  with_tool(() => check_all_or_nothing("encode peak.asc -t 9 -o peak.rtin", reads: [
    "decode peak.rtin",
  ]))
}

test "a reader that goes away ends the tool with 141" with scenarios {
  with_tool(() => {
    process = start_command("decode peak.rtin")
    process.close_output()
    expect process.wait_for_exit(1m) == 141
  })
}

table Concurrent | arguments: Str {
  encode_exact   | "encode peak.asc -t 0 -o peak.rtin"
  encode_rough   | "encode peak.asc -t 9 -o peak.rtin"
  decode         | "decode peak.rtin"
}

test "two commands at once act as if one ran after the other" (
  first: Concurrent,
  second: Concurrent,
) with scenarios {
  with_tool(() => check_concurrent(first.arguments, second.arguments))
}

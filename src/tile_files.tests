// Helpers for the tests that read tile files.
import codec
import ./ascii_writer
import ./header { Header }
import ./nodata { Nodata }
import ./terrain { Terrain }

pub fn header_of(file: [u8]) -> Header {
  terrain.read_header(file.size, (start, end) => copy file[start..end])
}

// What version 1 wrote for the hills in src/terrain.tests, with a tolerance of 4 and tiles of 8.
pub fn version_1_file() -> List<u8> {
  hex = "5254494e0135000000090708a01f8827000000000000594000000000000069400000000000002440"
    + "00000000000034401df529dfe6ffff3da7d40b03061272dc3f4ea2d389072d311311d1cc67012382e6fa"
  codec.from_hex(hex) else panic("that's hex")
}

// Returns decoded tiles as an ASCII grid. Unlike `decode`, this takes a marker that hides real
// ground, so that a test can see what would be lost.
pub fn text_of(decoded: Terrain, chosen: Nodata? = none) -> List<u8> {
  var text = List<u8>()
  ascii_writer.write(
    decoded,
    chosen else nodata.for_header(decoded, none),
    piece => text.extend(piece),
  )
  text
}

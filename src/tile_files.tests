// Helpers for the tests that read tile files.
import ./ascii_writer
import ./nodata { Nodata }
import ./terrain { Terrain }

// Returns decoded tiles as an ASCII grid. Unlike `decode`, this takes a marker that hides real
// ground, so that a test can see what would be lost.
pub fn text_of(decoded: Terrain, chosen: Nodata? = none) -> List<u8> {
  var text = List<u8>()
  ascii_writer.write(
    decoded,
    chosen else nodata.for_header(decoded, none),
    piece => text.extend(piece),
  )
  text
}

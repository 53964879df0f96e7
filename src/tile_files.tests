// Helpers for the tests that read tile files.
import ./ascii_writer
import ./nodata { Nodata }
import ./terrain { Terrain }

// Returns decoded tiles as an ASCII grid.
pub fn text_of(decoded: Terrain, chosen: Nodata? = none) -> List<u8> {
  var text = List<u8>()
  ascii_writer.write(decoded, chosen, piece => text.extend(piece))
  text
}

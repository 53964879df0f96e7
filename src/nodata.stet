// The number that a decoded ASCII grid has for each hole.

pub type Nodata = Int where -9_999_999 <= it <= 9_999_999

// This is out of the range of heights, even once they're rounded.
pub const usual: Nodata = -9_999_999

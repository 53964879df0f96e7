// How the heights of vertices are rounded.
//
// A vertex is stored as a level, which is its height in whole steps. That depends on nothing but
// its own sample, so two tiles that share a vertex can't give it different heights.
import parallel
import ./height { Height, Tolerance, limit }

pub type Step = Int where 1 <= it <= 3 * limit

// A number that all of a grid's heights are multiples of, such as 1000 if they're whole meters.
pub type Grain = Int where 1 <= it <= limit

// The range of a height that has been rounded.
pub type Rounded = i32 where -2 * limit <= it <= 2 * limit
pub const lowest = -2 * limit

pub fn grain_of(heights: [Height]) -> Grain {
  claim every height in heights { Int(height) % result == 0 }

  var grain = heights.first_where(height => height != 0).map(height => Int(height).abs()) else 1
  loop {
    // Each round at least halves the grain, and most find their height near the start.
    stray = parallel.find_where(heights, height => Int(height) % grain != 0) else return grain
    grain = grain.gcd(heights[stray])
  }
}

// Larger steps make smaller corrections, but leave less of the tolerance for the ground between the
// vertices. Rounding by up to half of it gave about the smallest files on fractal terrain. The step
// is an odd number of grains, since one grain less would round no closer.
pub fn step_for(tolerance: Tolerance, grain: Grain) -> Step {
  (2 * (tolerance / 2 / grain) + 1) * grain
}

// Whether a level is the nearest to some height, or at least no further out than one could be.
pub spec fn is_in_range(level: Int, step: Step) -> Bool { level.abs() <= 2 * limit / step }

// Returns the nearest level.
pub fn level_of(height: Height, step: Step) -> Int {
  claim 2 * (result * step - height).abs() <= step
  claim is_in_range(result, step)

  (Int(height) + step / 2).floor_div(step)
}

// Whether rounding leaves a height within the tolerance.
pub spec fn is_near_enough(height: Int, step: Step, tolerance: Int) -> Bool {
  ((height + step / 2).floor_div(step) * step - height).abs() <= tolerance
}

// So a triangle that has no sample but its corners always fits, and splitting can always stop.
pub proof fn vertex_is_within_tolerance(height: Height, tolerance: Tolerance, grain: Grain) {
  require Int(height) % grain == 0

  claim (level_of(height, step_for(tolerance, grain)) * step_for(tolerance, grain) - height).abs()
    <= tolerance
  claim is_near_enough(height, step_for(tolerance, grain), tolerance)
}

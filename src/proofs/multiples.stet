// Lemmas about the multiples of a power of two, so that other proofs needn't look at bits.

// Whether this is the size of a diamond or a triangle in some tile.
pub spec fn is_reach(reach: Int) -> Bool {
  reach is 1 | 2 | 4 | 8 | 16 | 32 | 64 | 128 | 256 | 512 | 1024
}

pub spec fn is_multiple(n: Int, power: Int) -> Bool {
  opaque
  n & (power - 1) == 0
}

pub spec fn is_odd_multiple(n: Int, reach: Int) -> Bool {
  is_multiple(n, reach) and not is_multiple(n, 2 * reach)
}

// The lemmas only cover numbers that are near a tile, which keeps their proofs short.
pub spec fn is_near(n: Int) -> Bool { -8192 <= n <= 8192 }

pub spec fn is_power(power: Int) -> Bool { is_reach(power) or power == 2048 }

pub proof fn parity(n: Int, power: Int) {
  require is_power(power), is_near(n)

  claim is_multiple(n, 1) and is_multiple(0, power) and is_multiple(0, 2 * power) by bits
  claim is_multiple(n, 2 * power) == (is_multiple(n, power) and n & power == 0) by bits
}

pub proof fn neighbors(n: Int, power: Int) {
  require is_power(power), is_near(n)

  claim is_multiple(n + power, power) == is_multiple(n, power) by bits
  claim is_multiple(n - power, power) == is_multiple(n, power) by bits
  claim is_multiple(n + power, 2 * power) == is_odd_multiple(n, power) by bits
  claim is_multiple(n - power, 2 * power) == is_odd_multiple(n, power) by bits
}

pub proof fn spacing(a: Int, b: Int, power: Int) {
  require is_power(power), is_near(a), is_near(b)

  claim if is_multiple(a, power) and is_multiple(b, power) {
    a == b or (a - b).abs() >= power
  } by bits
}

pub proof fn difference(a: Int, b: Int, power: Int) {
  require is_power(power), is_near(a), is_near(b)

  claim if is_multiple(a, power) and is_multiple(b, power) {
    is_multiple(a - b, 2 * power) == (is_multiple(a, 2 * power) == is_multiple(b, 2 * power))
  } by bits
}

pub proof fn finer(n: Int, reach: Int, larger: Int) {
  require is_reach(reach), is_reach(larger), is_near(n)

  claim if reach < larger and is_multiple(n, larger) { is_multiple(n, 2 * reach) } by bits
}

pub proof fn lowest_bit(x: Int, y: Int, reach: Int) {
  require 0 <= x <= 1024, 0 <= y <= 1024, x + y > 0, reach == 1 << (x | y).trailing_zeros()

  claim is_reach(reach) by bits
  claim is_multiple(x, reach) and is_multiple(y, reach) by bits
  claim not (is_multiple(x, 2 * reach) and is_multiple(y, 2 * reach)) by bits
}

pub proof fn diagonal(x: Int, y: Int, reach: Int) {
  require is_reach(reach), is_near(x), is_near(y)

  claim if is_odd_multiple(x, reach) and is_odd_multiple(y, reach) {
    is_multiple(x - y, 2 * reach) and is_multiple(x - y, 4 * reach) == ((x ^ y) & (2 * reach) == 0)
  } by bits
}

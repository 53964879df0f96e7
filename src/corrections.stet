// Writes a series of corrections in few bits, by a Rice code that adapts to their recent size.
//
// The corrections 0, -1, 1, -2, 2… have the codes 0, 1, 2, 3, 4… A code is cut into a high part and
// as many low bits as the recent codes suggest. A high part below 6 is written as that many 0 bits
// and a 1. Any other is 5 + 2^n + r, which is 6 + n zeros, a 1, and r in n bits, so that a cliff in
// a plain stays cheap. The low bits come last.
import cursor
import cursor/low_bits { Reader, Writer }
import ./bit_stream { has_number, has_written, source }

const unary_limit = 6

pub type TooLarge {}

// `recent` is about eight times the mean of the last few codes.
pub type Coder { recent: Recent = 0 }
type Recent = Int where 0 <= it < 1 << 35

pub fn Coder.new() -> Coder { Coder {} }

// Whether `data` has this correction from bit `at` on.
pub spec fn Coder.is_at(self, correction: i32, data: [u8], at: Int) -> Bool {
  opaque
  Parts { zeros, excess, excess_width, low, width } = @parts_of(to_code(correction))
  has_number(data, at, zeros + 1, 1 << zeros)
    and has_number(data, at + zeros + 1, excess_width, excess)
    and has_number(data, at + zeros + 1 + excess_width, width, low)
}

// The number of bits that a correction takes.
pub spec fn Coder.size_of(self, correction: i32) -> Int {
  opaque
  parts = @parts_of(to_code(correction))
  parts.zeros + 1 + parts.excess_width + parts.width
}

pub spec fn Coder.after(self, correction: i32) -> Coder {
  opaque
  Coder { recent: @recent - @recent / 8 + to_code(correction) }
}

pub inline fn Coder.write(edit self, edit out: Writer, correction: i32) {
  spec at = (old out).position()
  claim self == (old self).after(correction), out.position() == at + (old self).size_of(correction)
  claim every data: List<u8> {
    if has_written(data, out) {
      has_written(data, old out) and (old self).is_at(correction, data, at)
    }
  }

  code = to_code(correction)
  parts = @parts_of(code)
  bit_stream.put_unary(edit out, parts.zeros)
  if parts.excess_width > 0 { bit_stream.put(edit out, parts.excess, parts.excess_width) }
  bit_stream.put(edit out, parts.low, parts.width)
  @learn(code)
}

pub inline fn Coder.read(edit self, edit input: Reader) -> i32 fails cursor.Error | TooLarge {
  claim never panics
  claim source(input) == source(old input)
  claim every correction: i32 {
    if (old self).is_at(correction, source(input), old input.position) {
      succeeds
        and result == correction
        and self == (old self).after(correction)
        and input.position == old input.position + (old self).size_of(correction)
    }
  }

  width = @low_width()
  var high = bit_stream.read_unary(edit input)
  if high >= unary_limit {
    excess_width = high - unary_limit
    if excess_width + width > 32 { fail TooLarge {} }
    high = unary_limit - 1 + (1 << excess_width) + bit_stream.read(edit input, excess_width)
  }

  code = u32.of((high << width) + bit_stream.read(edit input, width)) else fail TooLarge {}
  @learn(code)
  from_code(code)
}

// What a code is written as: some zeros and a 1, then `excess`, and then `low`.
data Parts { zeros: Int, excess: Int = 0, excess_width: Int = 0, low: Int, width: Int }

inline fn Coder.parts_of(self, code: u32) -> Parts {
  claim 0 <= result.width <= 31
    and result.width == @low_width()
    and 0 <= result.low < 1 << result.width
  claim result.zeros >= 0 and result.excess_width == max(result.zeros - unary_limit, 0)
  claim result.excess_width + result.width <= 32 and 0 <= result.excess < 1 << result.excess_width
  claim code
    == result.low
      + if result.zeros < unary_limit {
        result.zeros << result.width
      } else {
        (unary_limit - 1 + (1 << result.excess_width) + result.excess) << result.width
      }

  width = @low_width()
  (high, low) = (Int(code) >> width, Int(code) & ((1 << width) - 1))
  if high < unary_limit { return Parts { zeros: high, low, width } }

  beyond = high - unary_limit + 1
  excess_width = beyond.bit_width() - 1
  Parts {
    zeros: unary_limit + excess_width,
    excess: beyond - (1 << excess_width),
    excess_width,
    low,
    width,
  }
}

fn Coder.low_width(self) -> Int { (@recent / 16).bit_width() }

fn Coder.learn(edit self, code: u32) { @recent = @recent - @recent / 8 + code }

fn to_code(correction: i32) -> u32 {
  claim from_code(result) == correction

  u32(if correction < 0 { -2 * Int(correction) - 1 } else { 2 * Int(correction) })
}

fn from_code(code: u32) -> i32 { i32(Int(code >> 1) ^ -Int(code & 1)) }

// Writes a series of corrections in few bits, by a Rice code that adapts to their recent size.
//
// The corrections 0, -1, 1, -2, 2… have the codes 0, 1, 2, 3, 4… A code is cut into a high part and
// as many low bits as the recent codes suggest. A high part below 6 is written as that many 0 bits
// and a 1. Any other is 5 + 2^n + r, which is 6 + n zeros, a 1, and r in n bits, so that a cliff in
// a plain stays cheap. The low bits come last.
import cursor
import cursor/low_bits { Reader, Writer }

const unary_limit = 6

pub type TooLarge {}

// `recent` is about eight times the mean of the last few codes.
pub type Coder { recent: Recent = 0 }
type Recent = Int where 0 <= it < 1 << 35

pub fn Coder.new() -> Coder { Coder {} }

pub fn Coder.write(edit self, edit out: Writer, correction: i32) {
  code = to_code(correction)
  width = @low_width()
  high = Int(code) >> width
  if high < unary_limit {
    out.put(1 << high, high + 1)
  } else {
    excess = high - unary_limit + 1
    excess_width = excess.bit_width() - 1
    out.unary(u32(unary_limit + excess_width))
    out.put(excess, excess_width)
  }

  out.put(code, width)
  @learn(code)
}

pub fn Coder.read(edit self, edit input: Reader) -> i32 fails cursor.Error | TooLarge {
  claim never panics

  width = @low_width()
  var high = input.unary()
  if high >= unary_limit {
    excess_width = high - unary_limit
    if excess_width + width > 32 { fail TooLarge {} }
    high = unary_limit - 1 + (1 << excess_width) + input.unsigned(excess_width)
  }

  code = u32.of((high << width) + input.unsigned(width)) else fail TooLarge {}
  @learn(code)
  from_code(code)
}

fn Coder.low_width(self) -> Int { (@recent / 16).bit_width() }

fn Coder.learn(edit self, code: u32) { @recent = @recent - @recent / 8 + code }

fn to_code(correction: i32) -> u32 {
  claim from_code(result) == correction

  u32(if correction < 0 { -2 * Int(correction) - 1 } else { 2 * Int(correction) })
}

fn from_code(code: u32) -> i32 { i32(Int(code >> 1) ^ -Int(code & 1)) }

// The few calls on lib's bit streams that a tile is made of, with claims that tie what's read to
// what was written.
import cursor
import cursor/low_bits { Reader, Writer, bit_at, number_at, written_bit }

// Whether `data` has the `width` bits of `value` from bit `at` on.
pub spec fn has_number(data: [u8], at: Int, width: Int, value: Int) -> Bool {
  low_bits.has_bits_at(data, at, width) and number_at(data, at, width) == value
}

// Whether nothing follows `at` but the zeros that fill a byte.
pub spec fn ends_at(data: [u8], at: Int) -> Bool {
  8 * data.size - at < 8 and has_number(data, at, 8 * data.size - at, 0)
}

// Whether `data` starts with all that has been written.
pub spec fn has_written(data: [u8], out: Writer) -> Bool {
  opaque
  out.position() <= 8 * data.size and every at in 0..out.position() {
    bit_at(data, at) == written_bit(out.out, out.out.size, out.buffer, at)
  }
}

// All the bytes of a reader, whether it has read them yet or not.
pub spec fn source(input: Reader) -> [u8] {
  var at_end = input
  at_end.skip(at_end.remaining()) catch _ { return [] }
  at_end.bytes_read()
}

pub inline fn put(edit out: Writer, value: Int, width: Int) {
  require 0 <= width <= 32
  proved require 0 <= value < 1 << width
  claim out.position() == (old out).position() + width
  claim every data: List<u8> {
    if has_written(data, out) {
      has_written(data, old out) and has_number(data, (old out).position(), width, value)
    }
  }

  spec at = out.position()
  out.put(value, width)
  proof pow2_is_shift(width)
  prove every data: List<u8> {
    if has_written(data, out) { has_number(data, at, width, value) }
  } by {
    low_bits.written_number_reads_back(data, out.out, out.out.size, out.buffer, at, width)
  }
}

// Writes some zeros and then a 1.
pub inline fn put_unary(edit out: Writer, zeros: Int) {
  proved require 0 <= zeros <= 56
  claim out.position() == (old out).position() + zeros + 1
  claim every data: List<u8> {
    if has_written(data, out) {
      has_written(data, old out) and has_number(data, (old out).position(), zeros + 1, 1 << zeros)
    }
  }

  if zeros < 32 { return put(edit out, 1 << zeros, zeros + 1) }

  spec at = out.position()
  put(edit out, 0, 32)
  put(edit out, 1 << (zeros - 32), zeros - 31)
  prove every data: List<u8> {
    if has_written(data, out) { has_number(data, at, zeros + 1, 1 << zeros) }
  } by {
    low_bits.number_splits(data, at, 32, zeros - 31)
  }
}

// Fills the last byte with zeros, and returns all the bytes.
pub fn finish(take out: Writer) -> List<u8> {
  claim has_written(result, out) and ends_at(result, out.position())

  var filled = out
  put(edit filled, 0, (8 - filled.pending % 8) % 8)
  spec whole = filled
  filled.align()
  prove has_written(filled.out, whole)
  filled.finish()
}

pub inline fn read(edit input: Reader, width: Int) -> Int fails cursor.Error {
  require 0 <= width <= 57
  claim source(input) == source(old input)
  claim if succeeds {
    0 <= result < 1 << width and input.position == old input.position + width
  }

  claim succeeds == low_bits.has_bits_at(source(input), old input.position, width)
  claim if succeeds { has_number(source(input), old input.position, width, result) }

  input.unsigned(width)
}

// Reads what `put_unary` wrote. A longer run of zeros reads as some number above 56.
pub inline fn read_unary(edit input: Reader) -> Int fails cursor.Error {
  claim source(input) == source(old input)
  claim if succeeds { 0 <= result <= 64 }
  claim every zeros in 0..=56 {
    if has_number(source(input), old input.position, zeros + 1, 1 << zeros) {
      succeeds and result == zeros and input.position == old input.position + zeros + 1
    }
  }

  word = input.peek()
  prove every zeros in 0..=56 {
    if has_number(source(input), input.position, zeros + 1, 1 << zeros) {
      word.trailing_zeros() == zeros
    }
  } by {
    low_bits.buffer_has_number(
      word,
      source(input),
      input.position,
      64 - (input.position & 7),
      zeros + 1,
    )
    lowest_one(word, zeros)
  }

  input.skip(word.trailing_zeros() + 1)
  word.trailing_zeros()
}

proof fn lowest_one(word: u64, zeros: Int) {
  require 0 <= zeros <= 56, word & low_bits.low_mask(zeros + 1) == 1 << zeros

  claim word.trailing_zeros() == zeros by bits
}

fn written(corrections: [i32]) -> List<u8> {
  var out = Writer.new(), coder = Coder()
  for correction in corrections { coder.write(edit out, correction) }
  out.finish()
}

fn read_back(bytes: [u8], count: Size) -> List<i32> {
  var input = low_bits.reader(bytes), coder = Coder(), corrections = List<i32>()
  for _ in 0..count { corrections.push(coder.read(edit input)) }
  corrections
}

test "the format, worked by hand" {
  // The codes are 0, 1 and 2, and each byte fills from its lowest bit.
  expect written([0, -1, 1]) == [0b100_10_1]

  // The code 16 is 5 + 2^3 + 3, so it's nine zeros, a 1 and 011. The next code, 3, has one low bit.
  expect written([8, -2]) == [0, 0b1_10_011_10]
}

test "corrections read back as they were written" (corrections: List<i32>) {
  expect read_back(written(corrections), corrections.size) == corrections
}

test "the largest corrections read back, after a calm stretch or each other" {
  extreme = i32(each(-(1 << 31), (1 << 31) - 1))
  corrections = List.filled(9, i32(0)) + List.filled(300, extreme) + List.filled(300, i32(0))
  expect read_back(written(corrections), corrections.size) == corrections
}

test "a code that's cut short or too large is refused" {
  expect read_back([0], 1) fails cursor.Error { .. }
  expect read_back([0, 0, 0, 0, 0, 255, 255, 255, 255, 255, 255], 1) fails TooLarge {}
}

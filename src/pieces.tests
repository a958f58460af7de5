import random

type Side = Int where 1 <= it <= 70

fn noise(count: Size, seed: u16) -> List<u8> {
  var rng = random.new(seed)
  List.filled_by(count, _ => u8(rng.below(16)))
}

test "decoding undoes encoding" (height: Side, width: Side, seed: u16) {
  digits = noise(height * width, seed)
  expect decode(encode(digits, width), height, width) == digits
}

// A round trip would pass if both directions changed together, and old stores would be misread.
test "a piece matches a plain version of the format" (height: Side, width: Side, seed: u16) {
  digits = noise(height * width, seed)
  var expected = List.filled(digits.size.ceil_div(2), u8(0))
  for i, digit in digits {
    has_left = i % width > 0
    left = if has_left { Int(digits[i - 1]) } else { 0 }
    above = if i >= width { Int(digits[i - width]) } else { 0 }
    corner = if has_left and i >= width { Int(digits[i - width - 1]) } else { 0 }
    expected[i / 2] += u8((Int(digit) - left - above + corner).floor_mod(16) << (4 * (i % 2)))
  }

  expect entropy.decompress(encode(digits, width), expected.size) == expected
}

test "a slope takes little room, and noise no more than its bits" {
  slope = List.filled_by(128 * 128, i => u8((3 * (i / 128) + 5 * (i % 128)) % 16))
  expect encode(slope, 128).size < 220  // Only its top row and left column cost much.
  expect encode(noise(128 * 128, 1), 128).size <= 128 * 128 / 2
}

test "a piece of another size, or one that's cut short, is refused" {
  piece = encode(noise(36, 1), 6)
  expect decode(piece, each(5, 7), 6) is none
  for size in 0..piece.size { expect decode(piece[..size], 6, 6) is none }
}

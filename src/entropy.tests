import random

// Returns bytes below 2^bits, where each is rarer than the one before.
fn skewed(size: Size, bits: Int, seed: u16) -> List<u8> {
  var rng = random.new(seed)
  List.filled_by(size, _ => u8(rng.below(1 << rng.below(bits + 1))))
}

type Bits = Int where 0 <= it <= 8

test "the format, worked by hand" {
  // One byte owns every slot, so the states never move and no words are needed.
  expect compress(List.filled(1000, u8(7)))
    == [0, 7, 0, 16, 0, 0, 1, 0, 0, 0, 1, 0, 0, 0, 1, 0, 0, 0, 1, 0]

  // With equal shares each byte doubles its state, and a 1 adds 2,048. Each coder has eight 0s or
  // 1s.
  alternating = List.filled_by(32, i => u8(i % 2))
  stored = compress(alternating)
  expect stored[..7] == [1, 0, 0, 8, 1, 0, 8] and stored.size == 23
  expect stored.le32(7) == 1 << 24 and stored.le32(11) == (1 << 24) + 255 * 2048
  expect compress([1, 2, 3]) == [1, 2, 3]
}

test "decompressing undoes compressing" (size: u16, bits: Bits, seed: u16) {
  input = skewed(Int(size) % 5000 + 1, bits, seed)
  stored = compress(input)
  expect stored.size <= input.size
  expect decompress(stored, input.size) == input
}

test "bytes too rare for a slot of their own still read back" {
  input = List.filled(100_000, u8(0)) + List.filled_by(256, i => u8(i))
  expect compress(input).size < 3000
  expect decompress(compress(input), input.size) == input
}

test "damage doesn't cause a panic" (position: u16, byte: u8) {
  var stored = compress(skewed(500, 3, 1))
  at = Int(position) % stored.size
  expect decompress(stored[..at], 500) is none
  stored[at] = byte
  if decompress(stored, 500) is some(output) { expect output.size == 500 }
}

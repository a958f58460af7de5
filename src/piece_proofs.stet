// A piece's format, as a slow decoder that only proofs run, and why it undoes the encoder.
part of pieces

// Returns the `count` digits that a piece holds, or none if it isn't well formed.
pub spec fn digits_in(piece: [u8], count: Int, width: Int) -> [u8]? {
  require count >= 0
  claim if result is some(digits) { digits.size == count }

  steps = halves(try entropy.expanded(piece, (count + 1) / 2), count)
  range_list(0, count).map(i => restored(steps, width, i))
}

spec fn halves(packed: [u8], count: Int) -> [u8] { range_list(0, count).map(i => half(packed, i)) }

spec fn half(packed: [u8], i: Int) -> u8 {
  byte = packed.get(i / 2) else 0
  if i % 2 == 0 { byte % 16 } else { byte / 16 }
}

// A digit is the one above it, plus its row's steps as far as its own.
spec fn restored(steps: [u8], width: Int, i: Int) -> u8 {
  above = if 0 < width <= i { Int(restored(steps, width, i - width)) } else { 0 }
  u8((above + summed(steps, width, i)) % 16)
}

spec fn summed(steps: [u8], width: Int, i: Int) -> u8 {
  claim result < 16

  left = if width > 0 and i > 0 and i % width > 0 { Int(summed(steps, width, i - 1)) } else { 0 }
  u8((left + (steps.get(i) else 0)) % 16)
}

spec fn step_down(digits: [u8], width: Int, i: Int) -> u8 {
  (digits.get(i) else 0) -% (digits.get(i - width) else 0)
}

spec fn step_across(digits: [u8], width: Int, i: Int) -> u8 {
  require width > 0

  step_down(digits, width, i) -% if i % width > 0 { step_down(digits, width, i - 1) } else { 0 }
}

proof fn restores(digits: [u8], steps: [u8], width: Int, i: Int) {
  require width > 0, 0 <= i < digits.size, steps.size == digits.size
  require every j in 0..digits.size {
    digits[j] < 16 and steps[j] == step_across(digits, width, j) % 16
  }

  claim summed(steps, width, i) == step_down(digits, width, i) % 16
  claim restored(steps, width, i) == digits[i]

  if i > 0 { restores(digits, steps, width, i - 1) }
  if i >= width { restores(digits, steps, width, i - width) }
}

proof fn is_a_row(start: Int, width: Int, size: Int) {
  require width > 0, 0 <= start < size, start % width == 0, size % width == 0
  claim start + width <= size and (start + width) % width == 0 and (start == 0 or start >= width)
  claim every i in start..start + width { i % width == i - start }
}

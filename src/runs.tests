import random

test "unpacking undoes packing, and needs the right count" (flags: List<Bool>) {
  packed = pack(flags)
  expect unpack(packed, flags.size) == flags
  expect unpack(packed, flags.size + 1) is none
  if not flags.is_empty() { expect unpack(packed, flags.size - 1) is none }
}

test "steps, worked by hand" {
  flags = "..##...###..".bytes.map(cell => cell == '#')
  expect steps_of(flags).map(step => (step.gap, step.blank)) == [(2, 2), (1, 1), (-1, -3)]
}

test "steps that no packer writes are refused" {
  gap = each(-2, 3, Int.max_value(), Int.min_value())
  expect flags_of([Step { gap: 1, blank: 1 }, Step { gap, blank: 0 }], 4) is none
}

test "a solid body takes under two bytes a row, and scattered cells under two bits each" {
  disc = List.filled_by(128 * 1000, i => (i / 1000 - 200).pow(2) + (i % 1000 - 500).pow(2) < 90_000)
  expect pack(disc).compressed.size < 2 * 128
  expect unpack(pack(disc), disc.size) == disc

  var rng = random.new(1)
  scattered = List.filled_by(128 * 1000, _ => rng.chance(0.5))
  expect pack(scattered).compressed.size < 2 * scattered.size / 8
  expect unpack(pack(scattered), scattered.size) == scattered
}

// Packs flags that say which cells are blank, as runs.
//
// A run is a gap of cells that have values, and then some that are blank. It goes on from the end
// of one row to the start of the next. A solid body has a run in each row that's much like the one
// before, so each is written as its difference from that one, and those are compressed.
import bytes { Bytes }
import ./entropy

data Step { gap: Int, blank: Int }
data Steps { list: List<Step> }

Steps is Bytes { is_saved = true }

// `size` is what `compressed` expands to.
pub data Packed { compressed: List<u8>, size: Size }

pub fn pack(flags: [Bool]) -> Packed {
  claim are_packed(flags, result.compressed, result.size)

  encoded = bytes.encode(Steps { list: steps_of(flags) })
  Packed { compressed: entropy.compress(encoded), size: encoded.size }
}

// Returns none unless it holds just `count` flags.
pub fn unpack(packed: Packed, count: Size) -> List<Bool>? {
  claim every flags: List<Bool> {
    if are_packed(flags, packed.compressed, packed.size) and flags.size == count { result == flags }
  }

  steps = try bytes.try_decode<Steps>(try entropy.decompress(packed.compressed, packed.size))
  flags_of(steps.list, count)
}

fn steps_of(flags: [Bool]) -> List<Step> {
  claim painted(result) == flags

  var steps = List<Step>(), last_gap = 0, last_blank = 0, at = 0
  while at < flags.size {
    invariant 0 <= at <= flags.size and painted(steps) == flags[..at]
    invariant last_gap == steps.sum(step => step.gap)
      and last_blank == steps.sum(step => step.blank)

    gap = flags[at..].find(true) else flags.size - at
    blank = flags[at + gap..].find(false) else flags.size - at - gap
    steps.push(Step { gap: gap - last_gap, blank: blank - last_blank })
    (last_gap, last_blank) = (gap, blank)
    at += gap + blank
  }

  steps
}

fn flags_of(steps: [Step], count: Size) -> List<Bool>? {
  claim if painted(steps) is some(flags) and flags.size == count { result == flags }

  var flags = List<Bool>(), gap = 0, blank = 0
  for at, step in steps {
    invariant painted(steps[..at]) == flags[..]
    invariant gap == steps[..at].sum(step => step.gap)
      and blank == steps[..at].sum(step => step.blank)

    proof starts_with_prefix(steps, at + 1)
    gap = try Size.of(try gap.checked_add(step.gap))
    blank = try Size.of(try blank.checked_add(step.blank))
    if gap + blank > count - flags.size { return none }
    flags.grow_by(gap, false)
    flags.grow_by(blank, true)
  }

  if flags.size == count { flags } else { none }
}

pub spec fn are_packed(flags: [Bool], compressed: [u8], size: Size) -> Bool {
  entropy.expanded(compressed, size) is some(encoded) and any steps: Steps {
    bytes.spells(encoded, steps) and painted(steps.list) == flags
  }
}

// Returns the flags that the steps stand for, or none if a run's size is negative.
spec fn painted(steps: [Step]) -> [Bool]? {
  if steps.is_empty() { return [] }
  gap = steps.sum(step => step.gap)
  blank = steps.sum(step => step.blank)
  if gap < 0 or blank < 0 { return none }
  (try painted(steps[..steps.size - 1])) + range_list(0, gap + blank).map(i => i >= gap)
}

proof fn starts_with_prefix(steps: [Step], count: Int) {
  require 0 <= count <= steps.size
  claim if painted(steps) is some(all) {
    painted(steps[..count]) is some(first) and first.size <= all.size
  }

  if count < steps.size { starts_with_prefix(steps[..steps.size - 1], count) }
}

// The format, as a slow decoder that only proofs run.
part of entropy

// Returns the `size` bytes that `stored` holds, or none if it isn't well formed.
pub spec fn expanded(stored: [u8], size: Int) -> [u8]? {
  claim if result is some(output) { output.size == size }

  if stored.size == size { return stored }
  table_end = 4 + 3 * Int(try stored.first())
  if stored.size < table_end + 16 or not is_whole_table(stored[1..table_end]) { return none }
  states = Turns {
    first: state_at(stored, table_end),
    second: state_at(stored, table_end + 4),
    third: state_at(stored, table_end + 8),
    fourth: state_at(stored, table_end + 12),
  }

  decoded(stored[1..table_end], states, stored[table_end + 16..], [], size)
}

spec fn state_at(stored: [u8], at: Int) -> Int { stored.le32(at) else 0 }

// The coders' states, in the order that their turns come.
spec data Turns { first: Int, second: Int, third: Int, fourth: Int }

spec fn in_turn(states: [u32; coders], i: Int) -> Turns {
  require i >= 0

  Turns {
    first: states[i % 4],
    second: states[(i + 1) % 4],
    third: states[(i + 2) % 4],
    fourth: states[(i + 3) % 4],
  }
}

// The first coder takes its turn, and goes to the back with a new state.
spec fn Turns.then(self, state: Int) -> Turns {
  Turns { first: @second, second: @third, third: @fourth, fourth: state }
}

// Decodes the bytes that follow those that are `done`.
spec fn decoded(table: [u8], states: Turns, words: [u8], done: [u8], size: Int) -> [u8]? {
  claim if result is some(output) { output.size == size }
  decreases max(size - done.size, 0)

  if done.size >= size {
    are_spent = states == Turns { first: 65536, second: 65536, third: 65536, fourth: 65536 }
    return if are_spent and words.size == 0 and done.size == size { done } else { none }
  }

  more = done + [owner(table, states.first % slots).byte]
  rest = emptied(table, states.first)
  if rest >= 65536 { return decoded(table, states.then(rest), words, more, size) }
  if words.size < 2 { return none }
  decoded(table, states.then(rest * 65536 + words[0] + 256 * words[1]), words[2..], more, size)
}

// Returns what's left of a state once a byte has been taken out of it.
spec fn emptied(table: [u8], state: Int) -> Int {
  share = owner(table, state % slots)
  share.size * (state / slots) + state % slots - share.start
}

spec data Owner { byte: u8, start: Int, size: Int }

spec fn owner(table: [u8], slot: Int) -> Owner { owner_among(table, table.size / 3, slot) }

// Returns which of the table's first `count` entries has this slot.
spec fn owner_among(table: [u8], count: Int, slot: Int) -> Owner {
  if count <= 0 { return Owner { byte: 0, start: 0, size: 0 } }
  start = slots_before(table, count - 1)
  if slot < start { return owner_among(table, count - 1, slot) }
  Owner { byte: byte_in(table, count - 1), start, size: size_in(table, count - 1) }
}

spec fn byte_in(table: [u8], n: Int) -> u8 { table.get(3 * n) else 0 }

spec fn size_in(table: [u8], n: Int) -> Int {
  Int(table.get(3 * n + 1) else 0) + 256 * Int(table.get(3 * n + 2) else 0)
}

spec fn slots_before(table: [u8], n: Int) -> Int {
  claim result >= 0

  if n <= 0 { 0 } else { slots_before(table, n - 1) + size_in(table, n - 1) }
}

spec fn is_whole_table(table: [u8]) -> Bool {
  slots_before(table, table.size / 3) == slots and has_no_repeats(table, table.size / 3)
}

spec fn has_no_repeats(table: [u8], count: Int) -> Bool {
  every n in 0..count { not has_slots(table, n, byte_in(table, n)) }
}

spec fn has_slots(table: [u8], count: Int, byte: Int) -> Bool {
  any n in 0..count { byte_in(table, n) == byte and size_in(table, n) > 0 }
}

// The arrays agree with the table's first `count` entries.
spec fn looks_up(shares: [Share; 256], owners: [u8; slots], table: [u8], count: Int) -> Bool {
  every slot in 0..min(slots_before(table, count), slots) {
    share = shares[owners[slot]]
    share.size > 0
      and owner_among(table, count, slot)
        == Owner { byte: owners[slot], start: share.start, size: share.size }
  }
}

// The shares lie end to end, and take up all the slots.
spec fn fills_slots(shares: [Share; 256]) -> Bool {
  end_of(shares, 256) == slots
    and every byte in 0..256 { shares[byte].start == end_of(shares, byte) }
}

// Returns where the first `count` shares end.
spec fn end_of(shares: [Share; 256], count: Int) -> Int {
  if 0 < count <= 256 { Int(shares[count - 1].start) + shares[count - 1].size } else { 0 }
}

// A decoder that reads this table finds the byte in each slot of the share.
spec fn owns(table: [u8], byte: u8, share: Share) -> Bool {
  Int(share.start) + share.size <= slots_before(table, table.size / 3)
    and every slot in Int(share.start)..Int(share.start) + share.size {
      owner(table, slot) == Owner { byte, start: share.start, size: share.size }
    }
}

// The encoder makes the words in the opposite order to the one that they're stored in.
spec fn as_stored(words: [u16]) -> [u8] {
  claim result.size == 2 * words.size

  last = words.last() else return []
  [u8(last % 256), u8(last / 256)] + as_stored(words[..words.size - 1])
}

proof fn stored_last(words: [u16]) {
  require words.size > 0
  claim as_stored(words) == as_stored(words[1..]) + as_stored(words[..1])

  if words.size > 1 { stored_last(words[..words.size - 1]) }
}

// Returns the state that holds `rest` and a byte with this share.
spec fn filled(share: Share, rest: Int) -> Int {
  require share.size > 0

  rest / share.size * slots + rest % share.size + share.start
}

proof fn step_is_undone(table: [u8], byte: u8, share: Share, rest: Int) {
  require is_whole_table(table), owns(table, byte, share), share.size > 0, rest >= 16 * share.size
  claim filled(share, rest) >= 65536
  claim owner(table, filled(share, rest) % slots).byte == byte
  claim emptied(table, filled(share, rest)) == rest
}

// Rounding down never hands out more than the spare slots.
proof fn proportions_fit(counts: [Int], sizes: [Int], spare: Int, total: Int) {
  require sizes.size == counts.size, spare >= 0, total > 0
  require every i in 0..counts.size {
    counts[i] >= 0 and sizes[i] == if counts[i] == 0 { 0 } else { 1 + counts[i] * spare / total }
  }

  claim (sizes.sum() - counts.count(count => count > 0)) * total <= counts.sum() * spare

  if counts.size > 0 { proportions_fit(counts[1..], sizes[1..], spare, total) }
}

proof fn adds_entry(before: [u8], table: [u8], byte: u8, share: Share) {
  spec count = before.size / 3

  require before.size % 3 == 0, table.size == before.size + 3, before.is_prefix_of(table)
  require byte_in(table, count) == byte, size_in(table, count) == share.size
  require share.start == slots_before(before, count)

  claim slots_before(table, count + 1) == Int(share.start) + share.size
  claim every n in 0..count {
    byte_in(table, n) == byte_in(before, n) and size_in(table, n) == size_in(before, n)
  }

  claim every slot in 0..Int(share.start) { owner(table, slot) == owner(before, slot) }
  claim owns(table, byte, share)
}

proof fn owner_has_slot(table: [u8], count: Int, slot: Int) {
  require 0 <= slot < slots_before(table, count)

  spec share = owner_among(table, count, slot)
  claim share.start <= slot < share.start + share.size <= slots_before(table, count)
}

// Compresses bytes by how often each one occurs, with rANS (range asymmetric numeral systems).
//
//   1 byte    how many different bytes there are, less 1
//   3 each    a byte, and its share of the 4,096 slots
//   4 each    the four coders' states. Byte i belongs to coder i % 4
//   the rest  16-bit words, in the order that the coders need them
//
// Numbers are little-endian. If that wouldn't be smaller than the input, as with noise, the input
// is stored as it is. The reader knows the input's size, so it can tell which it has.

part entropy_proofs

const slot_bits = 12
const slots = 1 << slot_bits
const coders = 4  // A processor can work on several at once.
const lowest_state: u32 = 1 << 16

// A byte owns the `size` slots from `start`.
data Share { start: u32 = 0, size: u32 = 0 }

pub fn compress(input: [u8]) -> List<u8> {
  require not input.is_empty()
  claim expanded(result, input.size) == input
  claim never panics

  shares = shares_for(input)
  table = write_table(shares)

  // The decoder undoes these steps last first, so they run backward.
  var states = [lowest_state; coders], words = List.filled(input.size, u16(0)), word_count = 0
  for i in reverse 0..input.size {
    invariant every coder in 0..coders { states[coder] >= lowest_state }

    // A decoder that had got this far would read the rest of the input from what's been made.
    invariant decoded(
      table,
      in_turn(states, i),
      as_stored(words[..word_count]),
      input[..i],
      input.size,
    ) == input

    spec later = in_turn(states, i + 1)
    spec written = words[..word_count]
    share = shares[input[i]]
    state = states[i % coders]

    // Whether a word is due is too hard to predict for a branch.
    is_full = (state >> (32 - slot_bits)) >= share.size
    words[word_count] = u16.wrap(state)
    word_count += Int(is_full)
    rest = state >> (16 * Int(is_full))
    prove rest == if is_full { state / 65536 } else { state }
    proof step_is_undone(table, input[i], share, rest)
    states[i % coders] = ((rest / share.size) << slot_bits) + rest % share.size + share.start
    prove in_turn(states, i).then(state) == later
    prove words[..word_count] == if is_full { written + [u16.wrap(state)] } else { written }
  }

  if 1 + table.size + 4 * coders + 2 * word_count >= input.size { return copy input }
  assemble(table, states, words[..word_count])
}

inline fn assemble(table: [u8], states: [u32; coders], words: [u16]) -> List<u8> {
  proved require is_whole_table(table) and table.size % 3 == 0 and 0 < table.size <= 3 * 256
  claim result.size == 1 + table.size + 4 * coders + 2 * words.size
  claim every size: Size {
    if size != result.size {
      expanded(result, size) == decoded(table, in_turn(states, 0), as_stored(words), [], size)
    }
  }

  var out: List<u8> = [u8(table.size / 3 - 1)]
  out.extend(table)
  for state in states { out.put_le32(state) }
  spec head = out
  prove every coder in 0..coders { head.le32(1 + table.size + 4 * coder) == states[coder] }
  for at, word in reverse words {
    invariant out == head + as_stored(words[at..])

    proof stored_last(words[at..])
    out.put_le16(word)
  }

  prove out[1..1 + table.size] == table and out[17 + table.size..] == as_stored(words)
  out
}

// Every byte that occurs gets one slot, and the rest are shared out in proportion.
fn shares_for(input: [u8]) -> [Share; 256] {
  proved require input.size > 0
  claim fills_slots(result) and every byte in input { result[byte].size > 0 }

  var counts = [0; 256]
  for at, byte in input {
    invariant counts.sum() == at and counts.all(count => count >= 0)
    invariant every seen in input[..at] { counts[seen] > 0 }

    counts[byte] += 1
  }

  spare = slots - counts.count(count => count > 0)
  var sizes = counts.map(count => if count == 0 { 0 } else { 1 + count * spare / input.size })
  proof proportions_fit(counts, sizes, spare, input.size)
  prove sizes.sum() <= slots
  commonest = counts.find_max_by(count => count) else panic("there are 256 counts")
  sizes[commonest] += slots - sizes.sum()
  prove sizes.sum() == slots and sizes.all(size => size >= 0)
  prove every byte in 0..256 {
    if counts[byte] > 0 { sizes[byte] > 0 }
  }

  var shares = [Share {}; 256], start = 0
  for byte, size in sizes {
    invariant start == sizes[..byte].sum() and start == end_of(shares, byte)
    invariant every other in 0..byte {
      shares[other].start == end_of(shares, other) and shares[other].size == sizes[other]
    }

    prove sizes.sum() == sizes[..byte].sum() + size + sizes[byte + 1..].sum()
    prove size >= 0 and start >= 0 and sizes[byte + 1..].sum() >= 0
    shares[byte] = Share { start: u32(start), size: u32(size) }
    start += size
  }

  shares
}

fn write_table(shares: [Share; 256]) -> List<u8> {
  proved require fills_slots(shares)
  claim is_whole_table(result) and result.size % 3 == 0 and 0 < result.size <= 3 * 256
  claim every byte: u8 { owns(result, byte, shares[byte]) }

  var table = List<u8>()
  for byte, share in shares {
    invariant table.size % 3 == 0 and slots_before(table, table.size / 3) == end_of(shares, byte)
    invariant has_no_repeats(table, table.size / 3) and table.size <= 3 * byte
    invariant every n in 0..table.size / 3 { byte_in(table, n) < byte }

    if share.size == 0 { continue }
    spec before = table
    table.push(u8(byte))
    table.put_le16(u16(share.size))
    proof adds_entry(before, table, u8(byte), share)
  }

  table
}

// Returns none unless `stored` holds just `size` bytes.
pub fn decompress(stored: [u8], size: Size) -> List<u8>? {
  claim result == expanded(stored, size)
  claim never panics

  if stored.size == size { return copy stored }
  table_end = 1 + 3 * (Int(try stored.first()) + 1)
  table = try stored.slice(1, table_end)
  Lookup { shares, owners } = try read_table(table)
  var states = [lowest_state; coders]
  for coder in 0..coders { states[coder] = try stored.le32(table_end + 4 * coder) }

  // The padding lets each step load a word before it knows that it needs one.
  spec unpadded = stored[table_end + 4 * coders..]
  words = concat([stored[table_end + 4 * coders..], [0, 0]])
  var out = List.filled(size, u8(0)), at = 0
  for i in 0..size {
    invariant if at > unpadded.size {
      expanded(stored, size) is none
    } else {
      expanded(stored, size) == decoded(table, in_turn(states, i), unpadded[at..], out[..i], size)
    }

    spec done = out[..i]
    state = states[i % coders]
    slot = state % slots
    out[i] = owners[slot]
    share = shares[owners[slot]]
    proof owner_has_slot(table, table.size / 3, slot)
    rest = share.size * (state >> slot_bits) + (slot - share.start)
    is_low = rest < lowest_state
    word = try words.le16(at)
    refilled = (rest <<% 16) | u32(word)
    states[i % coders] = if is_low { refilled } else { rest }
    at += 2 * Int(is_low)
    prove rest == emptied(table, state)
    prove if is_low { refilled == rest * 65536 + word }
    prove out[..i + 1] == done + [owner(table, state % slots).byte]
  }

  if at == words.size - 2 and states.all(state => state == lowest_state) { out } else { none }
}

// Each byte's share, and each slot's byte.
data Lookup { shares: [Share; 256], owners: [u8; slots] }

inline fn read_table(table: [u8]) -> Lookup? {
  proved require table.size % 3 == 0
  claim (result is not none) == is_whole_table(table)
  claim if result is some(lookup) {
    looks_up(lookup.shares, lookup.owners, table, table.size / 3)
  }

  var shares = [Share {}; 256], owners = [u8(0); slots], taken = 0
  for n in 0..table.size / 3 {
    invariant taken == slots_before(table, n) and 0 <= taken <= slots and has_no_repeats(table, n)
    invariant every byte in 0..256 { (shares[byte].size > 0) == has_slots(table, n, byte) }

    byte = table[3 * n]
    share_size = Int(table.load_le16(3 * n + 1))
    prove share_size == size_in(table, n)
    if share_size > slots - taken or shares[byte].size > 0 { return none }
    shares[byte] = Share { start: u32(taken), size: u32(share_size) }
    owners[taken..taken + share_size].fill(byte)
    taken += share_size
  }

  if taken == slots { Lookup { shares, owners } } else { none }
}

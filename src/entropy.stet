// Compresses bytes by how often each one occurs, with rANS (range asymmetric numeral systems).
//
//   1 byte    how many different bytes there are, less 1
//   3 each    a byte, and its share of the 4,096 slots
//   4 each    the four coders' states. Byte i belongs to coder i % 4
//   the rest  16-bit words, in the order that the coders need them
//
// Numbers are little-endian. If that wouldn't be smaller than the input, as with noise, the input
// is stored as it is. The reader knows the input's size, so it can tell which it has.

part entropy_proofs

const slot_bits = 12
const slots = 1 << slot_bits
const coders = 4  // A processor can work on several at once.
const lowest_state: u32 = 1 << 16

// A byte owns the `size` slots from `start`.
data Share { start: u32 = 0, size: u32 = 0 }

pub fn compress(input: [u8]) -> List<u8> {
  require not input.is_empty()

  shares = shares_for(input)
  var out: List<u8> = [u8(shares.count(share => share.size > 0) - 1)]
  for byte, share in shares {
    if share.size == 0 { continue }
    out.push(u8(byte))
    out.put_le16(u16(share.size))
  }

  // The decoder undoes these steps last first, so they run backward.
  var states = [lowest_state; coders], words = List.filled(input.size, u16(0)), word_count = 0
  for i in reverse 0..input.size {
    share = shares[input[i]]
    state = states[i % coders]

    // Whether a word is due is too hard to predict for a branch.
    is_full = (state >> (32 - slot_bits)) >= share.size
    words[word_count] = u16.wrap(state)
    word_count += Int(is_full)
    rest = state >> (16 * Int(is_full))
    states[i % coders] = ((rest / share.size) << slot_bits) + rest % share.size + share.start
  }

  if out.size + 4 * coders + 2 * word_count >= input.size { return copy input }
  for state in states { out.put_le32(state) }
  for word in reverse words[..word_count] { out.put_le16(word) }
  out
}

// Every byte that occurs gets one slot, and the rest are shared out in proportion.
fn shares_for(input: [u8]) -> [Share; 256] {
  var counts = [0; 256]
  for byte in input { counts[byte] += 1 }
  spare = slots - counts.count(count => count > 0)
  var sizes = counts.map(count => if count == 0 { 0 } else { 1 + count * spare / input.size })
  commonest = counts.find_max_by(count => count) else panic("there are 256 counts")
  sizes[commonest] += slots - sizes.sum()

  var shares = [Share {}; 256], start = 0
  for byte, size in sizes {
    shares[byte] = Share { start: u32(start), size: u32(size) }
    start += size
  }

  shares
}

// Returns none unless `stored` holds just `size` bytes.
pub fn decompress(stored: [u8], size: Size) -> List<u8>? {
  claim result == expanded(stored, size)

  if stored.size == size { return copy stored }
  table_end = 1 + 3 * (Int(try stored.first()) + 1)
  table = try stored.slice(1, table_end)
  Lookup { shares, owners } = try read_table(table)
  var states = [lowest_state; coders]
  for coder in 0..coders { states[coder] = try stored.le32(table_end + 4 * coder) }

  // The padding lets each step load a word before it knows that it needs one.
  spec unpadded = stored[table_end + 4 * coders..]
  words = concat([stored[table_end + 4 * coders..], [0, 0]])
  var out = List.filled(size, u8(0)), at = 0
  for i in 0..size {
    invariant out.size == size and at >= 0
    invariant if at > unpadded.size {
      expanded(stored, size) is none
    } else {
      expanded(stored, size) == decoded(table, in_turn(states, i), unpadded[at..], out[..i], size)
    }

    spec before = in_turn(states, i)
    spec done = out[..i]
    spec was_at = at
    state = states[i % coders]
    slot = state % slots
    out[i] = owners[slot]
    share = shares[owners[slot]]
    rest = share.size * (state >> slot_bits) + (slot - share.start)
    is_low = rest < lowest_state
    word = try words.le16(at)
    refilled = (rest <<% 16) | u32(word)
    states[i % coders] = if is_low { refilled } else { rest }
    at += 2 * Int(is_low)
    prove rest == emptied(table, state)
    prove if is_low { refilled == rest * 65536 + word }
    prove out[..i + 1] == done + [owner(table, state % slots).byte]
    prove in_turn(states, i + 1) == before.then(if is_low { rest * 65536 + word } else { rest })
    prove if was_at + 2 <= unpadded.size { word == unpadded[was_at] + 256 * unpadded[was_at + 1] }
  }

  if at == words.size - 2 and states.all(state => state == lowest_state) { out } else { none }
}

// Each byte's share, and each slot's byte.
data Lookup { shares: [Share; 256], owners: [u8; slots] }

inline fn read_table(table: [u8]) -> Lookup? {
  proved require table.size % 3 == 0
  claim (result is not none) == is_whole_table(table)
  claim if result is some(lookup) {
    looks_up(lookup.shares, lookup.owners, table, table.size / 3)
  }

  var shares = [Share {}; 256], owners = [u8(0); slots], taken = 0
  for n in 0..table.size / 3 {
    invariant taken == slots_before(table, n) and 0 <= taken <= slots and has_no_repeats(table, n)
    invariant looks_up(shares, owners, table, n)
    invariant every byte in 0..256 { (shares[byte].size > 0) == has_slots(table, n, byte) }

    byte = table[3 * n]
    share_size = Int(table.load_le16(3 * n + 1))
    prove share_size == size_in(table, n)
    proof slots_add_up(table, n + 1, table.size / 3)
    if share_size > slots - taken or shares[byte].size > 0 { return none }
    shares[byte] = Share { start: u32(taken), size: u32(share_size) }
    owners[taken..taken + share_size].fill(byte)
    taken += share_size
  }

  if taken == slots { Lookup { shares, owners } } else { none }
}

// A piece is one layer of one tile, as it's stored.
//
// Each digit is replaced by how far it is, modulo 16, from the plane through its three neighbors to
// the left and above. In a smooth field most of those differences are near 0. They're packed two to
// a byte, with the first in the low half, and compressed. No piece depends on another, so
// any layer can go and any tile can be read alone.
import ./entropy

part piece_proofs

pub fn encode(digits: [u8], width: Size) -> List<u8> {
  require width > 0, digits.size > 0, digits.size % width == 0
  proved require digits.all(digit => digit < 16)
  claim digits_in(result, digits.size, width) == digits

  packed = pack(differences(digits, width))
  prove every i in 0..digits.size {
    restored(halves(packed, digits.size), width, i) == digits[i]
  } by {
    restores(digits, halves(packed, digits.size), width, i)
  }

  entropy.compress(packed)
}

// Returns none unless the piece holds a tile of this size.
pub fn decode(piece: [u8], height: Size, width: Size) -> List<u8>? {
  require width > 0
  claim result == digits_in(piece, height * width, width)

  count = height * width
  packed = try entropy.decompress(piece, count.ceil_div(2))
  var digits = unpack(packed)
  digits.truncate(count)
  add_up(edit digits, width)
  digits
}

// Subtracts the digit above, and then the difference to the left. `pack` drops the high halves.
simd fn differences(digits: [u8], width: Size) -> List<u8> {
  proved require width > 0, digits.size % width == 0
  claim result.size == digits.size
  claim every i in 0..digits.size { result[i] == step_across(digits, width, i) }

  var down = copy digits
  for i in width..digits.size { down[i] -%= digits[i - width] }

  var across = copy down
  for start in 0..down.size by width {
    invariant across.size == down.size and start % width == 0 and every j in 0..down.size {
      across[j] == if j < start { step_across(digits, width, j) } else { down[j] }
    }

    proof is_a_row(start, width, down.size)
    for i in start + 1..start + width { across[i] -%= down[i - 1] }
  }

  across
}

// Undoes `differences`.
simd fn add_up(edit digits: [u8], width: Size) {
  proved require width > 0, digits.size % width == 0
  claim every i in 0..digits.size { digits[i] == restored(old digits, width, i) }

  for start in 0..digits.size by width {
    invariant start % width == 0 and every j in 0..digits.size {
      digits[j] == if j < start { restored(old digits, width, j) } else { (old digits)[j] }
    }

    add_along(edit digits[start..start + width])
    prove every j in start..start + width { digits[j] == summed(old digits, width, j) }

    if start > 0 {
      add_row(edit digits[start..start + width], digits[start - width..start])
    }
  }
}

inline fn add_along(edit row: [u8]) {
  claim every i in 0..row.size { row[i] == (old row)[..i + 1].sum() % 16 }

  var sum = u8(0)
  for edit digit in row {
    sum +%= digit
    digit = sum & 15
  }
}

inline fn add_row(edit row: [u8], above: [u8]) {
  require row.size == above.size
  claim every i in 0..row.size { row[i] == ((old row)[i] + above[i]) % 16 }

  for i in 0..row.size { row[i] = (row[i] +% above[i]) & 15 }
}

simd fn pack(digits: [u8]) -> List<u8> {
  claim result.size == (digits.size + 1) / 2
  claim every i in 0..digits.size { half(result, i) == digits[i] % 16 }

  var packed = List.filled(digits.size / 2, u8(0))
  for i in 0..packed.size {
    invariant packed.size == digits.size / 2 and every j in 0..i {
      packed[j] == digits[2 * j] % 16 + 16 * (digits[2 * j + 1] % 16)
    }

    packed[i] = (digits[2 * i] & 15) | (digits[2 * i + 1] <<% 4)
  }

  if digits.size % 2 == 1 { packed.push(digits[digits.size - 1] & 15) }
  packed
}

simd fn unpack(packed: [u8]) -> List<u8> {
  claim result.size == 2 * packed.size
    and every i in 0..result.size { result[i] == half(packed, i) }

  var digits = List.filled(2 * packed.size, u8(0))
  for i in 0..packed.size {
    digits[2 * i] = packed[i] & 15
    digits[2 * i + 1] = packed[i] >> 4
  }

  digits
}

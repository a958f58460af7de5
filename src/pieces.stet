// A piece is one layer of one tile, as it's stored.
//
// Each digit is replaced by how far it is, modulo 16, from the plane through its three neighbors to
// the left and above. In a smooth field most of those differences are near 0. They're packed two to
// a byte, with the first in the low half, and compressed. No piece depends on another, so
// any layer can go and any tile can be read alone.
import ./entropy

pub fn encode(digits: [u8], width: Size) -> List<u8> {
  require width > 0, digits.size > 0, digits.size % width == 0

  entropy.compress(pack(differences(digits, width)))
}

// Returns none unless the piece holds a tile of this size.
pub fn decode(piece: [u8], height: Size, width: Size) -> List<u8>? {
  require width > 0

  count = height * width
  var digits = unpack(try entropy.decompress(piece, count.ceil_div(2)))
  digits.truncate(count)
  add_up(edit digits, width)
  digits
}

// Subtracts the digit above, and then the difference to the left. `pack` drops the high halves.
simd fn differences(digits: [u8], width: Size) -> List<u8> {
  var down = copy digits
  for i in width..digits.size { down[i] -%= digits[i - width] }
  var across = copy down
  for start in 0..down.size by width {
    for i in start + 1..start + width { across[i] -%= down[i - 1] }
  }

  across
}

// Undoes `differences`.
simd fn add_up(edit digits: [u8], width: Size) {
  for start in 0..digits.size by width {
    var sum = u8(0)
    for edit digit in digits[start..start + width] {
      sum +%= digit
      digit = sum & 15
    }

    if start > 0 {
      add_row(edit digits[start..start + width], digits[start - width..start])
    }
  }
}

inline fn add_row(edit row: [u8], above: [u8]) {
  require row.size == above.size

  for i in 0..row.size { row[i] = (row[i] +% above[i]) & 15 }
}

simd fn pack(digits: [u8]) -> List<u8> {
  var packed = List.filled(digits.size / 2, u8(0))
  for i in 0..packed.size { packed[i] = (digits[2 * i] & 15) | (digits[2 * i + 1] <<% 4) }
  if digits.size % 2 == 1 { packed.push(digits[digits.size - 1] & 15) }
  packed
}

simd fn unpack(packed: [u8]) -> List<u8> {
  var digits = List.filled(2 * packed.size, u8(0))
  for i in 0..packed.size {
    digits[2 * i] = packed[i] & 15
    digits[2 * i + 1] = packed[i] >> 4
  }

  digits
}

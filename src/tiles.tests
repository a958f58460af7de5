fn read_back(values: [Int], dropped: Size) -> List<Int> {
  tile = split(values)
  rebuild(tile.outline, tile.layers[min(dropped, tile.layers.size)..], values.size)
}

fn check_every_depth(values: [Int]) {
  outline = split(values).outline
  expect read_back(values, 0) == values
  for dropped in 0..=max_layers {
    guesses = read_back(values, dropped)
    misses = List.filled_by(values.size, i => i128(guesses[i]) - i128(values[i]))
    expect misses.map(miss => max(miss, -miss)).max() == i128(outline.error(dropped))
    expect outline.error(dropped) <= outline.error(dropped + 1)
    expect guesses.all(guess => values.any(v => v <= guess) and values.any(v => v >= guess))
  }
}

test "a tile, worked by hand" {
  values = [1000, 1000 + 0x2a, 1000 + 0x135]
  tile = split(values)
  expect tile.layers == [[0, 0xa, 5], [0, 2, 3], [0, 0, 1]]
  expect tile.outline == Outline { lowest: 1000, span: 0x135, errors: [5, 27, 155] }
  expect read_back(values, 1) == [1005, 1037, 1309]
  expect read_back(values, 3) == [1155, 1155, 1155]
}

test "a flat tile needs no layers" { expect split([-7, -7]).layers.is_empty() }

test "digits that are all zero cost nothing to lose" {
  expect split([3, 259, 515]).outline.errors == [0, 0, 256]
}

test "the stated error is the largest error" (first: Int, rest: List<Int>) {
  check_every_depth([first] + rest)
}

test "the widest tile" {
  values = [Int.min_value(), -1, 0, Int.max_value()]
  check_every_depth(values)
  expect split(values).outline.error(max_layers) == 1 << 63
}

test "a tile with blank cells is split as its values would be alone" (
  first: Int,
  rest: List<(Int, Bool)>,
) {
  cells = rest + [(first, false)]
  tile = split(cells.map(cell => cell.0), cells.map(cell => cell.1))
  alone = split(cells.filter(cell => not cell.1).map(cell => cell.0))
  expect tile.outline == alone.outline

  places = List.filled_by(cells.size, i => i).filter(i => not cells[i].1)
  expect tile.layers.map(digits => places.map(i => digits[i])) == alone.layers
}

test "a tile that's all blank needs no layers" {
  expect split([Int.min_value(), 7], [true, true]).layers.is_empty()
}

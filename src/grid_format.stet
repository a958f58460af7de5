// What a grid's files say that its values are, as a slow reader that only proofs run.
part of grid_files

// `files` has the bytes of each layer's file, of which the `skipped` finest aren't used.
spec data Stored { shape: Shape, index: TileIndex, files: List<List<u8>>, skipped: Size }

spec fn Stored.value(self, y: Int, x: Int) -> Int {
  side = @index.tile_side
  values = @tile(y / side, x / side)
  values.get(y % side * extent(x / side, side, @shape.columns) + x % side) else 0
}

spec fn Stored.row(self, y: Int, start: Int, end: Int) -> [Int] {
  range_list(start, end).map(x => @value(y, x))
}

spec fn Stored.band(self, band: Int, wanted: Span) -> [List<Int>] {
  range_list(wanted.start, wanted.end).map(n => @tile(band, n))
}

// Returns the values of a band's nth tile. If the index lacks it, nothing is read, so any will do.
spec fn Stored.tile(self, band: Int, n: Int) -> [Int] {
  side = @index.tile_side
  height = extent(band, side, @shape.rows)
  width = extent(n, side, @shape.columns)
  entry = @index.entries.get(band * @shape.columns.ceil_div(side) + n)
    else return range_list(0, height * width)
  tile_in(entry.outline, pieces_in(entry, @files, @skipped), height, width)
}

// Returns the height or the width of the nth tile along a side of the grid.
spec fn extent(n: Int, tile_side: Int, grid_side: Int) -> Int {
  max(min(tile_side, grid_side - n * tile_side), 0)
}

spec fn tile_in(outline: Outline, stored: [List<u8>], height: Int, width: Int) -> [Int] {
  tiles.rebuilt(outline, layers_in(stored, height, width), height * width)
}

spec fn layers_in(stored: [List<u8>], height: Int, width: Int) -> [List<u8>] {
  stored.map(piece => pieces.digits_in(piece, max(height * width, 0), width) else [])
}

spec fn pieces_in(entry: Entry, files: [List<u8>], skipped: Size) -> [List<u8>] {
  range_list(skipped, entry.pieces.size).map(level => piece_in(entry, files, level))
}

spec fn piece_in(entry: Entry, files: [List<u8>], level: Int) -> [u8] {
  piece = entry.pieces.get(level) else return []
  file = files.get(level) else return []
  if piece.at + piece.size <= file.size { file[piece.at..piece.at + piece.size] } else { [] }
}

spec fn joined_row(band: [List<Int>], height: Int, y: Int) -> [Int] {
  require height > 0

  values = band.last() else return []
  width = values.size / height
  joined_row(band[..band.size - 1], height, y)
    + if 0 <= y * width and y * width + width <= values.size {
      values[y * width..y * width + width]
    } else {
      []
    }
}

proof fn cuts_row(stored: Stored, band: Int, wanted: Span, columns: Span, y: Int) {
  spec side = stored.index.tile_side

  require band >= 0,
    band * side <= y < min(band * side + side, stored.shape.rows),
    columns.end <= stored.shape.columns
  require wanted.start == columns.start / side, wanted.end == columns.end.ceil_div(side)

  spec row =
    joined_row(stored.band(band, wanted), extent(band, side, stored.shape.rows), y - band * side)
  claim columns.start % side + columns.end - columns.start <= row.size
  claim row[columns.start % side..][..columns.end - columns.start]
    == stored.row(y, columns.start, columns.end)

  prove (wanted.end - 1) * side < columns.end <= wanted.end * side
  prove wanted.start * side + columns.start % side == columns.start
  joins_tiles(stored, band, wanted.start, stored.band(band, wanted), y)
}

proof fn joins_tiles(stored: Stored, band: Int, first: Size, rebuilt: [List<Int>], y: Int) {
  spec side = stored.index.tile_side
  spec height = extent(band, side, stored.shape.rows)
  spec last = first + rebuilt.size - 1

  require band >= 0,
    band * side <= y < min(band * side + side, stored.shape.rows),
    last * side < stored.shape.columns
  require every n in 0..rebuilt.size { rebuilt[n] == stored.tile(band, first + n) }

  claim joined_row(rebuilt, height, y - band * side)
    == stored.row(y, first * side, min(last * side + side, stored.shape.columns))

  if rebuilt.size > 0 {
    spec width = extent(last, side, stored.shape.columns)
    spec values = rebuilt[rebuilt.size - 1]
    spec top = (y - band * side) * width
    joins_tiles(stored, band, first, rebuilt[..rebuilt.size - 1], y)
    prove values.size == height * width and values.size / height == width
    prove 0 <= top and top + width <= values.size
    divides(y, band, side)
    prove every x in last * side..last * side + width {
      stored.value(y, x) == values[top + x - last * side]
    } by {
      divides(x, last, side)
    }
  }
}

proof fn divides(position: Int, n: Int, side: Int) {
  require n >= 0, side > 0, n * side <= position < n * side + side
  claim position / side == n and position % side == position - n * side
}

// The proof that a writer's files hold its rows, to within just the error that it records.
part of grid_files

// This joins the claims of `Writer.finish` and `Reader.each_row`. Say that a reader finds the index
// and the files that a writer left. Then whatever layers the grid has lost since, no value that it
// gives is off by more than the error that it states, and one in the grid is off by just that much.
pub proof fn reads_back_as_stated(writer: Writer, finished: Grid, reader: Reader, window: Window) {
  require writer.has_stored(finished), reader.index == writer.index
  require reader.grid.is_after_losing(finished, reader.grid.dropped - finished.dropped)
  require window.fits(reader.grid.shape)

  spec stored = reader.stored(writer.files)
  spec left = window.columns.start
  claim every y in window.rows.start..window.rows.end {
    every n, value in stored.row(y, left, window.columns.end) {
      tiles.is_within(value, writer.added[y][left + n], reader.error())
    }
  }

  claim reader.error() == 0 or any y, row in writer.added {
    any x, cell in row {
      tiles.is_over_by(stored.row(y, 0, row.size)[x], cell, reader.error())
    }
  }

  // With all its layers, it reads back exactly.
  claim every y, row in writer.added {
    every x, cell in row {
      reader.skipped > 0 or cell is none or cell == stored.row(y, 0, row.size)[x]
    }
  }

  prove stored == writer.stored(finished.shape, reader.skipped)
  prove stored.is_off_by(writer.added, reader.error())
}

// This joins the same claims for blank cells. Say that a reader finds the record that a writer
// left. Then whatever layers it uses, it flags just the cells that were blank, in any window.
pub proof fn blanks_read_back(
  writer: Writer,
  finished: Grid,
  reader: Reader,
  blank: [Bool],
  y: Size,
  columns: Span,
) {
  require writer.has_stored(finished)
  require reader.grid.is_after_losing(finished, reader.grid.dropped - finished.dropped)
  require (reader.record is none) == (reader.grid.blanks is none)
  require y < finished.shape.rows, columns.end <= finished.shape.columns
  require reader.gives_flags(blank, writer.record.flags, y, columns)

  claim every x in columns.start..columns.end {
    (blank.get(x - columns.start) == true) == (writer.added[y][x] is none)
  }

  cut_row(writer.added, 0, writer.columns, y)
}

// No value is off from `rows` by more than the error, and one is off by just that much.
spec fn Stored.is_off_by(self, rows: [List<Int?>], error: Int) -> Bool {
  (every y, row in rows {
    every x, cell in row { tiles.is_within(@value(y, x), cell, error) }
  }) and (error == 0 or @reaches(rows, error))
}

spec fn Stored.reaches(self, rows: [List<Int?>], error: Int) -> Bool {
  any y, row in rows {
    any x, cell in row { tiles.is_over_by(@value(y, x), cell, error) }
  }
}

// This many bands are in the files, and the rows after them are waiting in `band`.
spec fn Writer.has_written(self, bands: Int) -> Bool {
  side = @index.tile_side
  bands >= 0
    and @rows == @added.size
    and are_rows(@added, @columns)
    and is_band(@band, @blank, @added[min(max(bands * side, 0), @rows)..], @columns)
    and @blank.size == (if @fill is none { 0 } else { @band.size })
    and @has_files()
    and @index.entries.size == bands * @columns.ceil_div(side)
    and holds_tiles(@index.entries, @files, @added, @columns, side)
}

// The record has been told just which cells are blank. Without a fill, none is.
spec fn Writer.has_flags(self) -> Bool {
  cells = cut(@added, 0, @columns)
  (@fill is none or @record.flags.size == cells.size)
    and every i, cell in cells { (cell is none) == (@fill is not none and @record.flags[i]) }
}

spec fn Writer.has_files(self) -> Bool {
  @files.size == @layers.size and every level, layer in @layers {
    layer.size == @files[level].size
      and layer.file.name == @turn.grids.name_of(layer_name(@id, level))
  }
}

spec fn Writer.is_same_grid(self, other: Writer) -> Bool {
  @turn.grids.name == other.turn.grids.name
    and @id == other.id
    and @columns == other.columns
    and @fill == other.fill
    and @index.tile_side == other.index.tile_side
    and @rows == other.rows
    and @added == other.added
    and identical(@record, other.record)
}

spec fn are_rows(rows: [List<Int?>], columns: Int) -> Bool {
  every row in rows { row.size == columns }
}

spec fn is_band(band: [Int], blank: [Bool], rows: [List<Int?>], columns: Int) -> Bool {
  are_rows(rows, columns)
    and (blank.is_empty() or blank.size == band.size)
    and tiles.cells_of(band, blank) == cut(rows, 0, columns)
}

// Returns these columns of each row, end to end.
spec fn cut(rows: [List<Int?>], start: Int, end: Int) -> [Int?] {
  row = rows.last() else return []
  cut(rows[..rows.size - 1], start, end)
    + if 0 <= start <= end <= row.size { row[start..end] } else { [] }
}

// A tile's true values, with none in each blank cell.
spec data Original { cells: List<Int?>, height: Int, width: Int }

// Returns the nth tile of a band's rows.
spec fn cut_tile(band: [List<Int?>], columns: Int, side: Int, n: Int) -> Original {
  width = extent(n, side, columns)
  Original { cells: cut(band, n * side, n * side + width), height: band.size, width }
}

// Returns a grid's kth tile, in reading order.
spec fn tile_of(rows: [List<Int?>], columns: Positive, side: Positive, k: Int) -> Original {
  across = max(columns.ceil_div(side), 1)
  cut_tile(band_of(rows, side, k / across), columns, side, k % across)
}

spec fn band_of(rows: [List<Int?>], side: Positive, band: Int) -> [List<Int?>] {
  top = min(max(band * side, 0), rows.size)
  rows[top..min(top + side, rows.size)]
}

spec fn encodes(outline: Outline, encoded: [List<u8>], tile: Original) -> Bool {
  tile.cells.size <= Size.max_items()
    and tiles.is_split_of(outline, layers_in(encoded, tile.height, tile.width), tile.cells)
}

spec fn holds_tiles(
  entries: [Entry],
  files: [List<u8>],
  rows: [List<Int?>],
  columns: Positive,
  side: Positive,
) -> Bool {
  every k, entry in entries { holds_tile(entry, files, tile_of(rows, columns, side, k)) }
}

spec fn holds_tile(entry: Entry, files: [List<u8>], tile: Original) -> Bool {
  encoded = pieces_in(entry, files, 0)
  are_placed(entry.pieces, files, encoded) and encodes(entry.outline, encoded, tile)
}

spec fn are_placed(places: [Piece], files: [List<u8>], encoded: [List<u8>]) -> Bool {
  places.size == encoded.size
    and places.size <= files.size
    and every level, place in places { is_placed(place, files, level, encoded[level]) }
}

spec fn is_placed(place: Piece, files: [List<u8>], level: Int, piece: [u8]) -> Bool {
  0 <= level < files.size
    and place.at + place.size <= files[level].size
    and files[level][place.at..place.at + place.size] == piece
}

// Nothing has changed but that bytes or files have been added.
spec fn extends(files: [List<u8>], before: [List<u8>]) -> Bool {
  before.size <= files.size and every level, file in before { file.is_prefix_of(files[level]) }
}

proof fn cut_size(rows: [List<Int?>], start: Int, end: Int) {
  require 0 <= start <= end, every row in rows { end <= row.size }
  claim cut(rows, start, end).size == rows.size * (end - start)
}

proof fn cut_row(rows: [List<Int?>], start: Int, end: Int, y: Int) {
  require 0 <= start <= end, 0 <= y < rows.size, every row in rows { end <= row.size }

  spec top = y * (end - start)
  claim 0 <= top and top + end - start <= cut(rows, start, end).size
  claim cut(rows, start, end)[top..top + end - start] == rows[y][start..end]

  cut_size(rows[..rows.size - 1], start, end)
  if y < rows.size - 1 { cut_row(rows[..rows.size - 1], start, end, y) }
}

// Another row doesn't change the tiles of the bands that are full.
proof fn keeps_tiles(
  rows: [List<Int?>],
  row: [Int?],
  columns: Positive,
  side: Positive,
  bands: Int,
) {
  require bands * side <= rows.size

  spec across = columns.ceil_div(side)
  claim every k in 0..bands * across {
    tile_of(rows + [row], columns, side, k) == tile_of(rows, columns, side, k)
  }
}

proof fn adds_tile(
  entries: [Entry],
  before: [List<u8>],
  entry: Entry,
  encoded: [List<u8>],
  files: [List<u8>],
  rows: [List<Int?>],
  columns: Positive,
  side: Positive,
) {
  require holds_tiles(entries, before, rows, columns, side), extends(files, before)
  require are_placed(entry.pieces, files, encoded)
  require encodes(entry.outline, encoded, tile_of(rows, columns, side, entries.size))
  claim holds_tiles(entries + [entry], files, rows, columns, side)

  finds_pieces(entry, files, files, encoded)
  prove every k, earlier in entries {
    holds_tile(earlier, files, tile_of(rows, columns, side, k))
  } by {
    finds_pieces(earlier, before, files, pieces_in(earlier, before, 0))
  }
}

proof fn finds_pieces(entry: Entry, before: [List<u8>], files: [List<u8>], encoded: [List<u8>]) {
  require are_placed(entry.pieces, before, encoded), extends(files, before)
  claim are_placed(entry.pieces, files, encoded)
  claim pieces_in(entry, files, 0) == encoded
}

spec fn Stored.holds(self, rows: [List<Int?>]) -> Bool {
  side = @index.tile_side
  rows.size == @shape.rows
    and are_rows(rows, @shape.columns)
    and @index.entries.size == @shape.rows.ceil_div(side) * @shape.columns.ceil_div(side)
    and holds_tiles(@index.entries, @files, rows, @shape.columns, side)
}

proof fn grid_is_off_by(stored: Stored, rows: [List<Int?>], error: Int) {
  spec entries = stored.index.entries

  require stored.holds(rows)
  require every entry in entries { entry.outline.error(stored.skipped) <= error }
  require error == 0 or any entry in entries { entry.outline.error(stored.skipped) == error }

  claim stored.is_off_by(rows, error)

  prove every y, row in rows {
    every x, cell in row { tiles.is_within(stored.value(y, x), cell, error) }
  } by {
    value_is_within(stored, rows, y, x, error)
  }

  spec k = entries.find_where(entry => entry.outline.error(stored.skipped) == error) else 0
  if error != 0 { some_value_is_off_by(stored, rows, k, error) }
}

proof fn value_is_within(stored: Stored, rows: [List<Int?>], y: Int, x: Int, error: Int) {
  spec side = stored.index.tile_side

  require stored.holds(rows), 0 <= y < rows.size, 0 <= x < stored.shape.columns
  require every entry in stored.index.entries { entry.outline.error(stored.skipped) <= error }

  claim tiles.is_within(stored.value(y, x), rows[y][x], error)

  tile_is_off_by(stored, rows, y / side, x / side)
  finds_value(rows, stored.shape.columns, side, y, x)
}

proof fn some_value_is_off_by(stored: Stored, rows: [List<Int?>], k: Int, error: Int) {
  spec side = stored.index.tile_side
  spec columns = stored.shape.columns

  require stored.holds(rows), 0 <= k < stored.index.entries.size
  require stored.index.entries[k].outline.error(stored.skipped) == error, error != 0

  claim stored.reaches(rows, error)

  spec across = columns.ceil_div(side)
  spec band = k / across
  spec n = k % across
  tile_is_off_by(stored, rows, band, n)
  spec tile = cut_tile(band_of(rows, side, band), columns, side, n)
  spec guesses = stored.tile(band, n)
  prove every i in 0..tile.cells.size {
    if tiles.is_over_by(guesses[i], tile.cells[i], error) { stored.reaches(rows, error) }
  } by {
    prove 0 <= i / tile.width < tile.height and i == i / tile.width * tile.width + i % tile.width
    spec y = band * side + i / tile.width
    spec x = n * side + i % tile.width
    divides(y, band, side)
    finds_value(rows, columns, side, y, x)
  }
}

proof fn tile_is_off_by(stored: Stored, rows: [List<Int?>], band: Int, n: Int) {
  spec side = stored.index.tile_side
  spec columns = stored.shape.columns
  spec across = columns.ceil_div(side)
  spec tile = cut_tile(band_of(rows, side, band), columns, side, n)
  spec k = band * across + n

  require stored.holds(rows), band >= 0, band * side < rows.size, n >= 0, n * side < columns

  claim 0 <= k < stored.index.entries.size
  claim tile.height == extent(band, side, rows.size) and tile.cells.size == tile.height * tile.width
  claim tiles.is_off_by(
    stored.tile(band, n),
    tile.cells,
    stored.index.entries[k].outline.error(stored.skipped),
  )

  cut_size(band_of(rows, side, band), n * side, n * side + tile.width)
  reads_tile(stored.index.entries[k], stored.files, stored.skipped, tile)
}

proof fn reads_tile(entry: Entry, files: [List<u8>], skipped: Size, tile: Original) {
  require holds_tile(entry, files, tile), tile.cells.size == tile.height * tile.width

  spec guesses = tile_in(entry.outline, pieces_in(entry, files, skipped), tile.height, tile.width)
  claim tiles.is_off_by(guesses, tile.cells, entry.outline.error(skipped))

  spec layers = layers_in(pieces_in(entry, files, 0), tile.height, tile.width)
  spec dropped = min(skipped, layers.size)
  prove layers_in(pieces_in(entry, files, skipped), tile.height, tile.width) == layers[dropped..]
  tiles.rebuilds(entry.outline, layers, tile.cells, dropped)
}

proof fn finds_value(rows: [List<Int?>], columns: Positive, side: Positive, y: Int, x: Int) {
  require are_rows(rows, columns), 0 <= y < rows.size, 0 <= x < columns

  spec tile = cut_tile(band_of(rows, side, y / side), columns, side, x / side)
  spec i = y % side * tile.width + x % side
  claim 0 <= i < tile.cells.size and tile.cells[i] == rows[y][x]

  spec left = x / side * side
  cut_row(band_of(rows, side, y / side), left, left + tile.width, y % side)
}

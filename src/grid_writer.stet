// Writes a new grid's files from its rows.
part of grid_files

type LayerFile { file: io.File, size: Size }

pub type Writer {
  turn: read Turn,
  id: Size,
  pub readonly columns: Positive,
  pub readonly fill: Fill?,
  index: TileIndex,
  record: BlankWriter,
  rows: Size = 0,
  band: List<Int> = [],
  blank: List<Bool> = [],  // a flag for each cell of `band`, if there's a fill
  layers: List<LayerFile> = [],
  added: ProofOnly<List<List<Int?>>> = proof_only([]),  // every row so far
  files: ProofOnly<List<List<u8>>> = proof_only([]),    // what it has written to each layer's file
}

pub fn Writer.new(
  turn: Turn,
  id: Size,
  columns: Positive,
  tile_side: Positive,
  fill: Fill? = none,
) -> Writer {
  claim result.is_ready() and result.added.is_empty()

  record = BlankWriter { turn, name: blanks_name(id) }
  Writer { turn, id, columns, fill, index: TileIndex { tile_side, entries: [] }, record }
}

// It can take another row. No caller can prove that of a writer that has failed or finished.
pub spec fn Writer.is_ready(self) -> Bool {
  @has_written(@rows / @index.tile_side)
    and @has_flags()
    and @record.is_ready()
    and @record.path() == @turn.grids.name_of(blanks_name(@id))
}

// If there's a fill, `blank` says which cells are blank, and what `row` has in those is ignored.
pub fn Writer.add_row(edit self, row: [Int], blank: [Bool] = []) {
  require row.size == @columns, blank.size == if @fill is none { 0 } else { row.size }
  proved require @is_ready()
  claim if succeeds {
    @is_ready() and @added == old @added + [tiles.cells_of(row, blank)]
  }

  spec side = @index.tile_side
  spec bands = @rows / side
  proof keeps_tiles(@added, tiles.cells_of(row, blank), @columns, side, bands)
  @band.extend(row)
  @blank.extend(blank)
  @record.add_row(blank)
  @rows += 1
  @added = proof_only(@added + [tiles.cells_of(row, blank)])
  if @rows % @index.tile_side == 0 { @write_band() }
}

// At each depth, the files are off from the rows that were added by just the recorded error.
spec fn Writer.has_stored(self, grid: Grid) -> Bool {
  grid.shape.rows == @added.size
    and grid.shape.columns == @columns
    and grid.blanks?.fill == @fill
    and @has_flags()
    and (@fill is none or @record.table.holds(@record.contents, @record.flags))
    and are_rows(@added, grid.shape.columns)
    and every skipped in 0..=grid.layers.size {
      @stored(grid.shape, skipped).is_off_by(@added, grid.error_skipping(skipped))
    }
}

spec fn Writer.stored(self, shape: Shape, skipped: Size) -> Stored {
  Stored { shape, index: @index, files: @files, skipped }
}

// Returns once all of the grid's files are durable.
pub fn Writer.finish(edit self) -> Grid {
  require @rows > 0
  proved require @is_ready()
  claim if succeeds { @has_stored(result) and @added == old @added }
  claim if succeeds and result.blanks is some(blanks) {
    any BlankWriter.finish(record, _) returned written {
      record.path() == @turn.grids.name_of(blanks_name(result.id)) and written == blanks
    }
  }

  claim if succeeds {
    any write_index(turn, id, index, tag) returned _ {
      turn.grids.name == @turn.grids.name
        and id == result.id
        and index == @index
        and tag == result.tag
    }
  }

  spec side = @index.tile_side
  prove @rows / side * side <= @rows
  if not @band.is_empty() { @write_band() }

  // Stated here, before the record changes, this keeps the last step quick.
  prove @stored(Shape { rows: @rows, columns: @columns }, 0).holds(@added)
  blanks: Blanks? = if @fill is some(fill) { @record.finish(fill) } else { none }
  for layer in @layers { layer.file.sync() }

  // A sweep deletes a whole grid if its put is marked as unfinished and the marks have its tag. A
  // backup that's taken during the put could bring those marks back after the grid is stored. So
  // the tag is recorded as late as it can be, and the marks in any earlier backup are harmless.
  tag = u32(1 + Random.below(u32.max_value()))
  marks.record_tag(@turn, @id, tag)
  index = write_index(@turn, @id, @index, tag)
  @turn.grids.sync()

  layers = List.filled_by(@layers.size, level => {
    Layer { bytes: @layers[level].size, error_without: worst_error(@index.entries, level + 1) }
  })

  grid = Grid.new(@id, Shape { rows: @rows, columns: @columns }, index, layers, blanks, tag)
  prove every skipped in 0..=grid.layers.size {
    @stored(grid.shape, skipped).is_off_by(@added, grid.error_skipping(skipped))
  } by {
    grid_is_off_by(@stored(grid.shape, skipped), @added, grid.error_skipping(skipped))
  }

  grid
}

fn write_index(turn: Turn, id: Size, index: TileIndex, tag: u32) -> Digest {
  claim if succeeds { io.File.add.calls.size == 1 }
  claim before io.File.add(file, encoded) {
    file.name == turn.grids.name_of(index_name(id))
      and bytes.try_decode<TileIndex>(toggle_tag(encoded, tag)) == index
  }

  encoded = toggle_tag(bytes.encode(index), tag)
  file = turn.create_grid_file(index_name(id))
  file.add(encoded)
  file.sync()
  Digest { bytes: encoded.size, checksum: crc.crc32c(0, encoded) }
}

fn worst_error(entries: [Entry], dropped: Size) -> u64 {
  claim every entry in entries { entry.outline.error(dropped) <= result }
  claim result == 0 or any entry in entries { entry.outline.error(dropped) == result }

  var worst = u64(0)
  for entry in entries { worst = max(worst, entry.outline.error(dropped)) }
  worst
}

fn Writer.write_band(edit self) {
  proved require @rows > 0 and @has_written((@rows - 1) / @index.tile_side)
  claim if succeeds { @has_written((@rows - 1) / @index.tile_side + 1) }
  claim @is_same_grid(old self)

  spec side = @index.tile_side
  spec band = (@rows - 1) / side
  spec across = @columns.ceil_div(side)
  band_tiles =
    encode_band(@band, @blank, proof_only(@added[band * side..]), @columns, @index.tile_side)
  for n, (outline, encoded) in take band_tiles {
    // Files only grow, so each tile that's in the index still reads as it did.
    invariant holds_tiles(@index.entries, @files, @added, @columns, side)

    proof divides(band * across + n, band, across)
    spec before = @files
    entry = Entry { outline, pieces: @write_pieces(encoded) }
    proof adds_tile(@index.entries, before, entry, encoded, @files, @added, @columns, side)
    @index.entries.push(entry)
  }

  @band.clear()
  @blank.clear()
}

fn Writer.write_pieces(edit self, encoded: [List<u8>]) -> List<Piece> {
  proved require @has_files()
  claim @is_same_grid(old self) and @index == old @index
  claim if succeeds {
    @has_files() and extends(@files, old @files) and are_placed(result, @files, encoded)
  }

  var placed = List<Piece>()
  for level, piece in encoded { placed.push(@write_piece(level, piece)) }
  placed
}

// A layer's file is made when the first tile turns out to need it.
fn Writer.write_piece(edit self, level: Size, piece: [u8]) -> Piece {
  proved require @has_files() and level <= @layers.size
  claim @is_same_grid(old self) and @index == old @index
  claim if succeeds {
    @has_files() and extends(@files, old @files) and is_placed(result, @files, level, piece)
  }

  // `files` gains just what the real file does.
  claim if succeeds {
    io.File.write_at.calls.size == 1 and @files[level] == ((old @files).get(level) else []) + piece
  }

  claim before io.File.write_at(file, at, written) {
    file.name == (old self).turn.grids.name_of(layer_name(old @id, level))
      and at == ((old @files).get(level) else []).size
      and written == piece
  }

  if level == @layers.size {
    file = @turn.create_grid_file(layer_name(@id, level))
    @layers.push(LayerFile { file, size: 0 })
    @files = proof_only(@files + [[]])
  }

  edit layer = @layers[level]
  at = layer.size
  layer.file.write_at(at, piece)
  layer.size += piece.size
  @files = proof_only(@files.with_item_at(level, @files[level] + piece))
  Piece { at, size: piece.size, checksum: crc.crc32c(0, piece) }
}

// `band` and `blank` are the `rows` end to end.
fn encode_band(
  band: [Int],
  blank: [Bool],
  rows: ProofOnly<List<List<Int?>>>,
  columns: Positive,
  side: Positive,
) -> List<(Outline, List<List<u8>>)> {
  proved require is_band(band, blank, rows, columns)
  claim result.size == columns.ceil_div(side)
  claim every n, tile in result { encodes(tile.0, tile.1, cut_tile(rows, columns, side, n)) }

  parallel.filled_by(columns.ceil_div(side), n => encode_tile(band, blank, rows, columns, side, n))
}

fn encode_tile(
  band: [Int],
  blank: [Bool],
  rows: ProofOnly<List<List<Int?>>>,
  columns: Positive,
  side: Positive,
  n: Size,
) -> (Outline, List<List<u8>>) {
  proved require is_band(band, blank, rows, columns)
  claim encodes(result.0, result.1, cut_tile(rows, columns, side, n))

  across = tile_span(n, side, columns)
  proof cut_size(rows, 0, columns)
  prove band.size / columns == rows.size
  var values = List<Int>(), flags = List<Bool>()
  for y in 0..band.size / columns {
    invariant flags.size == if blank.is_empty() { 0 } else { values.size }
    invariant tiles.cells_of(values, flags) == cut(rows[..y], across.start, across.end)

    proof cut_row(rows, 0, columns, y)
    spec (from, to) = (y * columns + across.start, y * columns + across.end)
    spec more = if blank.is_empty() { blank } else { blank[from..to] }
    prove tiles.cells_of(band[from..to], more) == tiles.cells_of(band, blank)[from..to]
    prove tiles.cells_of(band[from..to], more) == rows[y][across.start..across.end]
    prove tiles.cells_of(values + band[from..to], flags + more)
      == tiles.cells_of(values, flags) + tiles.cells_of(band[from..to], more)
    values.extend(band[y * columns..][across.start..across.end])
    if not blank.is_empty() { flags.extend(blank[y * columns..][across.start..across.end]) }
  }

  proof cut_size(rows, across.start, across.end)
  prove across.size() == extent(n, side, columns)
    and tiles.cells_of(values, flags) == cut_tile(rows, columns, side, n).cells
  tile = tiles.split(values, flags)
  encoded = tile.layers.map(digits => pieces.encode(digits, across.size()))
  prove layers_in(encoded, rows.size, across.size()) == tile.layers
  (tile.outline, encoded)
}

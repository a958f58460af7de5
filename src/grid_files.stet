// Writes and reads a grid's files, one row of tiles (a band) at a time.
//
//   ID.layerN   layer N's piece of each tile that has one, end to end
//   ID.index    each tile's outline, and the place and checksum of each of its pieces
//   ID.blanks   which cells are blank, if the grid has a fill
//
// A file is written once, under a name that the catalog has never used, and is never changed. The
// catalog has the index's checksum, so every byte that's read has been checked.
//
// Two grids may have the same values and, after a backup is restored, the same id. So each has a
// random tag that's mixed into its index, and the index's checksum then says whose it is.
import bytes { Bytes }
import crc
import io
import parallel
import ./file_names { blanks_name, blanks_path, index_name, index_path, layer_name, layer_path }
import ./grids { Blanks, Fill, Grid, Index, Layer, Positive, Shape }
import ./marks
import ./pieces
import ./runs
import ./tiles { Outline }
import ./turns { Turn }
import ./windows { Span, Window }

part blank_record, grid_format, grid_proofs, ownership

pub data Damaged { file: Text, is_missing: Bool = false }

pub Damaged is Shown {
  fn text(self) -> LogLine {
    if @is_missing { "the file {@file} is missing" } else { "the file {@file} is damaged" }
  }
}

data Piece { at: Size, size: Size, checksum: u32 }
data Entry { outline: Outline, pieces: List<Piece> } where pieces.size == outline.errors.size

// The tiles are in reading order. Those at the right and bottom edges may be smaller than the rest.
data TileIndex { tile_side: Positive, entries: List<Entry> }

TileIndex is Bytes { is_saved = true }

// Returns the rows or the columns of the nth tile along a side of the grid.
fn tile_span(n: Size, tile_side: Positive, grid_side: Size) -> Span {
  Span { start: n * tile_side, end: min((n + 1) * tile_side, grid_side) }
}

type LayerFile { file: io.File, size: Size }

pub type Writer {
  turn: read Turn,
  id: Size,
  pub readonly columns: Positive,
  pub readonly fill: Fill?,
  index: TileIndex,
  record: BlankWriter,
  rows: Size = 0,
  band: List<Int> = [],
  blank: List<Bool> = [],  // a flag for each cell of `band`, if there's a fill
  layers: List<LayerFile> = [],
  added: ProofOnly<List<List<Int?>>> = proof_only([]),  // every row so far
  files: ProofOnly<List<List<u8>>> = proof_only([]),    // what it has written to each layer's file
}

pub fn Writer.new(
  turn: Turn,
  id: Size,
  columns: Positive,
  tile_side: Positive,
  fill: Fill? = none,
) -> Writer {
  claim result.is_ready() and result.added.is_empty()

  record = BlankWriter { turn, name: blanks_name(id) }
  Writer { turn, id, columns, fill, index: TileIndex { tile_side, entries: [] }, record }
}

// It can take another row. No caller can prove that of a writer that has failed or finished.
pub spec fn Writer.is_ready(self) -> Bool {
  @has_written(@rows / @index.tile_side)
    and @has_flags()
    and @record.is_ready()
    and @record.path() == @turn.grids.name_of(blanks_name(@id))
}

// If there's a fill, `blank` says which cells are blank, and what `row` has in those is ignored.
pub fn Writer.add_row(edit self, row: [Int], blank: [Bool] = []) {
  require row.size == @columns, blank.size == if @fill is none { 0 } else { row.size }
  proved require @is_ready()
  claim if succeeds {
    @is_ready() and @added == old @added + [tiles.cells_of(row, blank)]
  }

  spec side = @index.tile_side
  spec bands = @rows / side
  proof keeps_tiles(@added, tiles.cells_of(row, blank), @columns, side, bands)
  @band.extend(row)
  @blank.extend(blank)
  @record.add_row(blank)
  @rows += 1
  @added = proof_only(@added + [tiles.cells_of(row, blank)])
  if @rows % @index.tile_side == 0 { @write_band() }
}

// At each depth, the files are off from the rows that were added by just the recorded error.
spec fn Writer.has_stored(self, grid: Grid) -> Bool {
  grid.shape.rows == @added.size
    and grid.shape.columns == @columns
    and grid.blanks?.fill == @fill
    and @has_flags()
    and (@fill is none or @record.table.holds(@record.contents, @record.flags))
    and are_rows(@added, grid.shape.columns)
    and every skipped in 0..=grid.layers.size {
      @stored(grid.shape, skipped).is_off_by(@added, grid.error_skipping(skipped))
    }
}

spec fn Writer.stored(self, shape: Shape, skipped: Size) -> Stored {
  Stored { shape, index: @index, files: @files, skipped }
}

// Returns once all of the grid's files are durable.
pub fn Writer.finish(edit self) -> Grid {
  require @rows > 0
  proved require @is_ready()
  claim if succeeds { @has_stored(result) and @added == old @added }
  claim if succeeds and result.blanks is some(blanks) {
    any BlankWriter.finish(record, _) returned written {
      record.path() == @turn.grids.name_of(blanks_name(result.id)) and written == blanks
    }
  }

  claim if succeeds {
    any write_index(turn, id, index, tag) returned _ {
      turn.grids.name == @turn.grids.name
        and id == result.id
        and index == @index
        and tag == result.tag
    }
  }

  spec side = @index.tile_side
  prove @rows / side * side <= @rows
  if not @band.is_empty() { @write_band() }

  // Stated here, before the record changes, this keeps the last step quick.
  prove @stored(Shape { rows: @rows, columns: @columns }, 0).holds(@added)
  blanks: Blanks? = if @fill is some(fill) { @record.finish(fill) } else { none }
  for layer in @layers { layer.file.sync() }

  // This comes last, since a backup's copy of the marks could condemn the grid if it had the tag.
  tag = u32(1 + Random.below(u32.max_value()))
  marks.record_tag(@turn, @id, tag)
  index = write_index(@turn, @id, @index, tag)
  @turn.grids.sync()

  layers = List.filled_by(@layers.size, level => {
    Layer { bytes: @layers[level].size, error_without: worst_error(@index.entries, level + 1) }
  })

  grid = Grid.new(@id, Shape { rows: @rows, columns: @columns }, index, layers, blanks, tag)
  prove every skipped in 0..=grid.layers.size {
    @stored(grid.shape, skipped).is_off_by(@added, grid.error_skipping(skipped))
  } by {
    grid_is_off_by(@stored(grid.shape, skipped), @added, grid.error_skipping(skipped))
  }

  grid
}

fn write_index(turn: Turn, id: Size, index: TileIndex, tag: u32) -> Index {
  claim if succeeds { io.File.add.calls.size == 1 }
  claim before io.File.add(file, encoded) {
    file.name == turn.grids.name_of(index_name(id))
      and bytes.try_decode<TileIndex>(toggle_tag(encoded, tag)) == index
  }

  encoded = toggle_tag(bytes.encode(index), tag)
  file = turn.create_grid_file(index_name(id))
  file.add(encoded)
  file.sync()
  Index { bytes: encoded.size, checksum: crc.crc32c(0, encoded) }
}

// Returns none if the index is damaged, or is another grid's.
fn decode_index(take encoded: List<u8>, grid: Grid) -> TileIndex? {
  if crc.crc32c(0, encoded) != grid.index.checksum { return none }
  bytes.try_decode<TileIndex>(toggle_tag(encoded, grid.tag))
}

// Mixes a tag into an index's first bytes, or takes it out again. Those bytes are otherwise the
// same in every index, so the tag takes no room.
fn toggle_tag(take encoded: List<u8>, tag: u32) -> List<u8> {
  claim result.size == (old encoded).size
    and every at, byte in old encoded { result[at] == byte ^ (tag.le_bytes().get(at) else 0) }

  for at, byte in tag.le_bytes() {
    if at < encoded.size { encoded[at] ^= byte }
  }

  encoded
}

fn worst_error(entries: [Entry], dropped: Size) -> u64 {
  claim every entry in entries { entry.outline.error(dropped) <= result }
  claim result == 0 or any entry in entries { entry.outline.error(dropped) == result }

  var worst = u64(0)
  for entry in entries { worst = max(worst, entry.outline.error(dropped)) }
  worst
}

fn Writer.write_band(edit self) {
  proved require @rows > 0 and @has_written((@rows - 1) / @index.tile_side)
  claim if succeeds { @has_written((@rows - 1) / @index.tile_side + 1) }
  claim @is_same_grid(old self)

  spec side = @index.tile_side
  spec band = (@rows - 1) / side
  spec across = @columns.ceil_div(side)
  band_tiles =
    encode_band(@band, @blank, proof_only(@added[band * side..]), @columns, @index.tile_side)
  for n, (outline, encoded) in take band_tiles {
    // Files only grow, so each tile that's in the index still reads as it did.
    invariant holds_tiles(@index.entries, @files, @added, @columns, side)

    proof divides(band * across + n, band, across)
    spec before = @files
    entry = Entry { outline, pieces: @write_pieces(encoded) }
    proof adds_tile(@index.entries, before, entry, encoded, @files, @added, @columns, side)
    @index.entries.push(entry)
  }

  @band.clear()
  @blank.clear()
}

fn Writer.write_pieces(edit self, encoded: [List<u8>]) -> List<Piece> {
  proved require @has_files()
  claim @is_same_grid(old self) and @index == old @index
  claim if succeeds {
    @has_files() and extends(@files, old @files) and are_placed(result, @files, encoded)
  }

  var placed = List<Piece>()
  for level, piece in encoded { placed.push(@write_piece(level, piece)) }
  placed
}

// A layer's file is made when the first tile turns out to need it.
fn Writer.write_piece(edit self, level: Size, piece: [u8]) -> Piece {
  proved require @has_files() and level <= @layers.size
  claim @is_same_grid(old self) and @index == old @index
  claim if succeeds {
    @has_files() and extends(@files, old @files) and is_placed(result, @files, level, piece)
  }

  // `files` gains just what the real file does.
  claim if succeeds {
    io.File.write_at.calls.size == 1 and @files[level] == ((old @files).get(level) else []) + piece
  }

  claim before io.File.write_at(file, at, written) {
    file.name == (old self).turn.grids.name_of(layer_name(old @id, level))
      and at == ((old @files).get(level) else []).size
      and written == piece
  }

  if level == @layers.size {
    file = @turn.create_grid_file(layer_name(@id, level))
    @layers.push(LayerFile { file, size: 0 })
    @files = proof_only(@files + [[]])
  }

  edit layer = @layers[level]
  at = layer.size
  layer.file.write_at(at, piece)
  layer.size += piece.size
  @files = proof_only(@files.with_item_at(level, @files[level] + piece))
  Piece { at, size: piece.size, checksum: crc.crc32c(0, piece) }
}

// `band` and `blank` are the `rows` end to end.
fn encode_band(
  band: [Int],
  blank: [Bool],
  rows: ProofOnly<List<List<Int?>>>,
  columns: Positive,
  side: Positive,
) -> List<(Outline, List<List<u8>>)> {
  proved require is_band(band, blank, rows, columns)
  claim result.size == columns.ceil_div(side)
  claim every n, tile in result { encodes(tile.0, tile.1, cut_tile(rows, columns, side, n)) }

  parallel.filled_by(columns.ceil_div(side), n => encode_tile(band, blank, rows, columns, side, n))
}

fn encode_tile(
  band: [Int],
  blank: [Bool],
  rows: ProofOnly<List<List<Int?>>>,
  columns: Positive,
  side: Positive,
  n: Size,
) -> (Outline, List<List<u8>>) {
  proved require is_band(band, blank, rows, columns)
  claim encodes(result.0, result.1, cut_tile(rows, columns, side, n))

  across = tile_span(n, side, columns)
  proof cut_size(rows, 0, columns)
  prove band.size / columns == rows.size
  var values = List<Int>(), flags = List<Bool>()
  for y in 0..band.size / columns {
    invariant flags.size == if blank.is_empty() { 0 } else { values.size }
    invariant tiles.cells_of(values, flags) == cut(rows[..y], across.start, across.end)

    proof cut_row(rows, 0, columns, y)
    spec (from, to) = (y * columns + across.start, y * columns + across.end)
    spec more = if blank.is_empty() { blank } else { blank[from..to] }
    prove tiles.cells_of(band[from..to], more) == tiles.cells_of(band, blank)[from..to]
    prove tiles.cells_of(band[from..to], more) == rows[y][across.start..across.end]
    prove tiles.cells_of(values + band[from..to], flags + more)
      == tiles.cells_of(values, flags) + tiles.cells_of(band[from..to], more)
    values.extend(band[y * columns..][across.start..across.end])
    if not blank.is_empty() { flags.extend(blank[y * columns..][across.start..across.end]) }
  }

  proof cut_size(rows, across.start, across.end)
  prove across.size() == extent(n, side, columns)
    and tiles.cells_of(values, flags) == cut_tile(rows, columns, side, n).cells
  tile = tiles.split(values, flags)
  encoded = tile.layers.map(digits => pieces.encode(digits, across.size()))
  prove layers_in(encoded, rows.size, across.size()) == tile.layers
  (tile.outline, encoded)
}

// Its files are open, so it can finish even if another command drops them.
pub type Reader {
  pub readonly grid: Grid,
  pub readonly skipped: Size,
  index: TileIndex,
  files: List<io.File>,
  record: BlankReader?,
} where skipped <= grid.layers.size

// Opens the index, any record of blank cells, and every layer but the `skipped` finest.
pub fn Reader.open(folder: Path, grid: Grid, skipped: Size) -> Reader {
  require grid.dropped <= skipped <= grid.layers.size
  claim if succeeds { result.grid == grid and result.skipped == skipped }
  claim if succeeds {
    result.files.size == grid.layers.size - skipped and every n, file in result.files {
      file.name == layer_path(folder, grid.id, skipped + n).display()
    }
  }

  claim if succeeds {
    last io.read(path, _) returned encoded
      and path == index_path(folder, grid.id)
      and bytes.try_decode<TileIndex>(toggle_tag(encoded, grid.tag)) == result.index
  }

  claim if succeeds { (result.record is none) == (grid.blanks is none) }
  claim if succeeds and result.record is some(record) {
    any BlankReader.open(from, id, blanks) returned opened {
      from == folder
        and id == grid.id
        and blanks == grid.blanks
        and opened.table == record.table
        and opened.file.name == record.file.name
    }
  }

  claim never uses files except [files.read]
  claim before io.open(path) {
    path == blanks_path(folder, grid.id)
      or any level in skipped..grid.layers.size { path == layer_path(folder, grid.id, level) }
  }

  index = decode_index(io.read(index_path(folder, grid.id)), grid)
    else fail Damaged { file: index_name(grid.id) }
  var files = List<io.File>()
  for level in skipped..grid.layers.size {
    file = io.open(layer_path(folder, grid.id, level))
    if file.size() != grid.layers[level].bytes { fail Damaged { file: layer_name(grid.id, level) } }
    files.push(file)
  }

  var record: BlankReader? = none
  if grid.blanks is some(blanks) { record = BlankReader.open(folder, grid.id, blanks) }
  Reader { grid, skipped, index, files, record }
}

// Returns the most by which any value that it reads is off.
pub fn Reader.error(self) -> u64 { @grid.error_skipping(@skipped) }

// Every read so far has agreed with `files`, which has the bytes of each layer's file.
spec fn Reader.reads(self, files: [List<u8>]) -> Bool {
  every n, file in @files { io.holds(file.name, files.get(@skipped + n) else []) }
}

// Every read of the record so far has agreed with `contents`, which hold the `flags`.
spec fn Reader.reads_flags(self, contents: [u8], flags: [Bool]) -> Bool {
  @record is not some(record) or record.reads(contents, flags)
}

// `blank` is what the grid's `flags` have for some columns of row `y`.
spec fn Reader.gives_flags(self, blank: [Bool], flags: [Bool], y: Int, columns: Span) -> Bool {
  if @record is none { return blank.is_empty() }
  first = y * @grid.shape.columns
  0 <= first
    and first + columns.end <= flags.size
    and blank == flags[first + columns.start..first + columns.end]
}

spec fn Reader.stored(self, files: [List<u8>]) -> Stored {
  Stored { shape: @grid.shape, index: @index, files, skipped: @skipped }
}

// Passes the window's rows to `visit` in order, and reads only the tiles that they touch. With
// each goes a flag for each cell that says whether it's blank, or no flags if the grid has no fill.
pub fn Reader.each_row<E>(
  self,
  window: Window,
  visit: fn([Int], [Bool]) fails E | io.Error | Damaged,
) {
  require window.fits(@grid.shape)
  claim never uses files except [files.read, visit]
  claim if succeeds { give_row.calls.size == window.rows.size() }
  claim before give_row(row, _, _) {
    every files: List<List<u8>> {
      if @reads(files) {
        row == @stored(files)
          .row(window.rows.start + give_row.calls.size, window.columns.start, window.columns.end)
      }
    }
  }

  claim before give_row(_, blank, _) {
    every contents: List<u8> {
      every flags: List<Bool> {
        if @reads_flags(contents, flags) {
          @gives_flags(blank, flags, window.rows.start + give_row.calls.size, window.columns)
        }
      }
    }
  }

  side = @index.tile_side
  wanted = Span { start: window.columns.start / side, end: window.columns.end.ceil_div(side) }
  var row = List<Int>(), strip = Unpacked {}
  for band in window.rows.start / side..window.rows.end.ceil_div(side) {
    invariant window.rows.start + give_row.calls.size
      == min(max(band * side, window.rows.start), window.rows.end)
    invariant every contents: List<u8> {
      every flags: List<Bool> {
        if @reads_flags(contents, flags) { strip.is_part_of(flags) }
      }
    }

    down = tile_span(band, side, @grid.shape.rows)
    rebuilt = @read_band(band, wanted)
    for y in max(down.start, window.rows.start)..min(down.end, window.rows.end) {
      invariant window.rows.start + give_row.calls.size == y
      invariant every contents: List<u8> {
        every flags: List<Bool> {
          if @reads_flags(contents, flags) { strip.is_part_of(flags) }
        }
      }

      join_row(rebuilt, down.size(), y - down.start, edit row)
      inside = row[window.columns.start % side..][..window.columns.size()]
      prove every files: List<List<u8>> {
        if @reads(files) {
          inside == @stored(files).row(y, window.columns.start, window.columns.end)
        }
      } by {
        cuts_row(@stored(files), band, wanted, window.columns, y)
      }

      give_row(inside, @blank_in_row(y, window.columns, edit strip), visit)
    }
  }
}

// A claim can't name a callback's calls, so they go through here.
inline fn give_row<E>(row: [Int], blank: [Bool], visit: fn([Int], [Bool]) fails E) {
  visit(row, blank)
}

fn Reader.blank_in_row(self, y: Size, columns: Span, edit latest: Unpacked) -> List<Bool> {
  claim every contents: List<u8> {
    every flags: List<Bool> {
      if succeeds and @reads_flags(contents, flags) and (old latest).is_part_of(flags) {
        latest.is_part_of(flags) and @gives_flags(result, flags, y, columns)
      }
    }
  }

  record = @record else return []
  first = y * @grid.shape.columns
  record.flags(Span { start: first + columns.start, end: first + columns.end }, edit latest)
}

// Puts row `y` of each tile end to end.
fn join_row(rebuilt: [List<Int>], height: Positive, y: Size, edit row: List<Int>) {
  claim row == joined_row(rebuilt, height, y)

  row.clear()
  for values in rebuilt {
    width = values.size / height
    row.extend(values[y * width..][..width])
  }
}

// Returns the values of each of the `wanted` tiles of a band.
fn Reader.read_band(self, band: Size, wanted: Span) -> List<List<Int>> {
  claim every files: List<List<u8>> {
    if succeeds and @reads(files) { result == @stored(files).band(band, wanted) }
  }

  Reader { grid, index, skipped, .. } = self
  shape = grid.shape
  side = index.tile_side
  entries = index.entries[band * shape.columns.ceil_div(side)..][wanted.start..wanted.end]
  var stored = List<List<List<u8>>>()
  for n, entry in entries {
    invariant stored.size == n and every files: List<List<u8>> {
      if @reads(files) {
        every k in 0..n { stored[k] == pieces_in(entries[k], files, skipped) }
      }
    }

    stored.push(@read_pieces(entry))
  }

  height = tile_span(band, side, shape.rows).size()
  rebuilt = parallel.filled_by(entries.size, n => {
    width = tile_span(wanted.start + n, side, shape.columns).size()
    decode_tile(entries[n].outline, stored[n], height, width, grid.id, skipped)
  })

  prove every n in 0..entries.size {
    rebuilt[n] == tile_in(
      entries[n].outline,
      stored[n],
      height,
      extent(wanted.start + n, side, shape.columns),
    )
  }

  prove every n in 0..entries.size {
    index.entries.get(band * shape.columns.ceil_div(side) + wanted.start + n) == entries[n]
  }

  rebuilt
}

// `stored` has the tile's pieces from layer `skipped` on, of the grid with this `id`.
fn decode_tile(
  outline: Outline,
  stored: [List<u8>],
  height: Size,
  width: Size,
  id: Size,
  skipped: Size,
) -> List<Int> {
  claim if succeeds { result == tile_in(outline, stored, height, width) }

  var layers = List<List<u8>>()
  for at, piece in stored {
    invariant layers == layers_in(stored[..at], height, width)

    digits = pieces.decode(piece, height, width)
      else fail Damaged { file: layer_name(id, skipped + at) }
    layers.push(digits)
  }

  tiles.rebuild(outline, layers, height * width)
}

fn Reader.read_pieces(self, entry: Entry) -> List<List<u8>> {
  claim every files: List<List<u8>> {
    if succeeds and @reads(files) { result == pieces_in(entry, files, @skipped) }
  }

  var found = List<List<u8>>()
  for level in @skipped..entry.pieces.size {
    invariant found.size == level - @skipped and every files: List<List<u8>> {
      if @reads(files) {
        every n in 0..found.size { found[n] == piece_in(entry, files, @skipped + n) }
      }
    }

    stored = read_checked(@files[level - @skipped], entry.pieces[level])
      else fail Damaged { file: layer_name(@grid.id, level) }
    found.push(stored)
  }

  found
}

// Returns none if the piece is cut short or damaged.
fn read_checked(file: io.File, piece: Piece) -> List<u8>? {
  claim every contents: List<u8> {
    if succeeds and result is some(found) and io.holds(file.name, contents) {
      found
        == if piece.at + piece.size <= contents.size {
          contents[piece.at..piece.at + piece.size]
        } else {
          []
        }
    }
  }

  stored = try file.read_exact(piece.at, piece.size)
  if crc.crc32c(0, stored) == piece.checksum { stored } else { none }
}

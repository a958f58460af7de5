// Writes and reads a grid's files, one row of tiles (a band) at a time.
//
//   ID.layerN   layer N's piece of each tile that has one, end to end
//   ID.index    each tile's outline, and the place and checksum of each of its pieces
//
// A file is written once, under a name that the catalog has never used, and is never changed. The
// catalog has the index's checksum, so every byte that's read has been checked.
import bytes { Bytes }
import crc
import io
import parallel
import ./grids { Grid, Index, Layer, Positive, Shape }
import ./pieces
import ./tiles { Outline }

// The positions from `start` up to but not including `end`.
pub data Span { start: Size, end: Size } where start < end

pub data Window { rows: Span, columns: Span }
pub data Damaged { file: Text, is_missing: Bool = false }

pub Damaged is Shown {
  fn text(self) -> LogLine {
    if @is_missing { "the file {@file} is missing" } else { "the file {@file} is damaged" }
  }
}

data Piece { at: Size, size: Size, checksum: u32 }
data Entry { outline: Outline, pieces: List<Piece> } where pieces.size == outline.errors.size

// The tiles are in reading order. Those at the right and bottom edges may be smaller than the rest.
data TileIndex { tile_side: Positive, entries: List<Entry> }

TileIndex is Bytes { is_saved = true }

pub fn index_name(id: Size) -> Text { "{id}.index" }
pub fn layer_name(id: Size, level: Size) -> Text { "{id}.layer{level}" }

// Returns which layer a file holds, counting the index as the coarsest of all, or none if the file
// isn't a grid's.
pub fn level_of(name: Str) -> Int? {
  (id, kind) = name.cut('.')
  _ = try id.to_u64()
  if kind == "index" { tiles.max_layers } else { (try (try kind).strip_prefix("layer")).to_int() }
}

pub Span is Shown {
  fn text(self) -> Text { "{@start}:{@end}" }
}

pub Span is FromText {
  misfit = "must be START:END, where START is less than END"

  fn read(text: Str) -> Span? {
    (before, after) = text.cut(':')
    start = try Size.of(try before.to_int())
    end = try Size.of(try (try after).to_int())
    if start < end { Span { start, end } } else { none }
  }
}

pub fn Span.size(self) -> Size { @end - @start }

pub fn Window.whole(shape: Shape) -> Window {
  Window {
    rows: Span { start: 0, end: shape.rows },
    columns: Span { start: 0, end: shape.columns },
  }
}

pub fn Window.fits(self, shape: Shape) -> Bool {
  @rows.end <= shape.rows and @columns.end <= shape.columns
}

// Returns the rows or the columns of the nth tile along a side of the grid.
fn tile_span(n: Size, tile_side: Positive, grid_side: Size) -> Span {
  Span { start: n * tile_side, end: min((n + 1) * tile_side, grid_side) }
}

type LayerFile { file: io.File, size: Size }

pub type Writer {
  folder: Path,
  id: Size,
  columns: Positive,
  index: TileIndex,
  rows: Size = 0,
  band: List<Int> = [],
  layers: List<LayerFile> = [],
}

pub fn Writer.new(folder: Path, id: Size, columns: Positive, tile_side: Positive) -> Writer {
  Writer { folder, id, columns, index: TileIndex { tile_side, entries: [] } }
}

pub fn Writer.add_row(edit self, row: [Int]) {
  require row.size == @columns

  @band.extend(row)
  @rows += 1
  if @rows % @index.tile_side == 0 { @write_band() }
}

// Returns once all of the grid's files are durable.
pub fn Writer.finish(edit self) -> Grid {
  require @rows > 0

  if not @band.is_empty() { @write_band() }
  encoded = bytes.encode(@index)
  index_file = io.create_new("{@folder}/{index_name(@id)}", none)
  index_file.add(encoded)
  index_file.sync()
  for layer in @layers { layer.file.sync() }
  io.sync(@folder)

  layers = List.filled_by(@layers.size, level => {
    Layer { bytes: @layers[level].size, error_without: worst_error(@index.entries, level + 1) }
  })

  index = Index { bytes: encoded.size, checksum: crc.crc32c(0, encoded) }
  Grid.new(@id, Shape { rows: @rows, columns: @columns }, index, layers)
}

fn worst_error(entries: [Entry], dropped: Size) -> u64 {
  claim every entry in entries { entry.outline.error(dropped) <= result }
  claim result == 0 or any entry in entries { entry.outline.error(dropped) == result }

  var worst = u64(0)
  for entry in entries { worst = max(worst, entry.outline.error(dropped)) }
  worst
}

fn Writer.write_band(edit self) {
  for (outline, encoded) in take encode_band(@band, @columns, @index.tile_side) {
    var placed = List<Piece>()
    for level, piece in encoded { placed.push(@write_piece(level, piece)) }
    @index.entries.push(Entry { outline, pieces: placed })
  }

  @band.clear()
}

// A layer's file is made when the first tile turns out to need it.
fn Writer.write_piece(edit self, level: Size, piece: [u8]) -> Piece {
  if level == @layers.size {
    file = io.create_new("{@folder}/{layer_name(@id, level)}", none)
    @layers.push(LayerFile { file, size: 0 })
  }

  edit layer = @layers[level]
  at = layer.size
  layer.file.write_at(at, piece)
  layer.size += piece.size
  Piece { at, size: piece.size, checksum: crc.crc32c(0, piece) }
}

fn encode_band(band: [Int], columns: Positive, side: Positive) -> List<(Outline, List<List<u8>>)> {
  parallel.filled_by(columns.ceil_div(side), n => {
    across = tile_span(n, side, columns)
    var values = List<Int>()
    for row in band.chunks(columns) { values.extend(row[across.start..across.end]) }
    tile = tiles.split(values)
    (tile.outline, tile.layers.map(digits => pieces.encode(digits, across.size())))
  })
}

// Its files are open, so it can finish even if another command drops them.
pub type Reader {
  pub readonly grid: Grid,
  pub readonly skipped: Size,
  index: TileIndex,
  files: List<io.File>,
} where skipped <= grid.layers.size

// Opens the index, and every layer but the `skipped` finest.
pub fn Reader.open(folder: Path, grid: Grid, skipped: Size) -> Reader {
  require grid.dropped <= skipped <= grid.layers.size
  claim if succeeds { result.grid == grid and result.skipped == skipped }

  name = index_name(grid.id)
  encoded = io.read("{folder}/{name}")
  if crc.crc32c(0, encoded) != grid.index.checksum { fail Damaged { file: name } }
  index = bytes.try_decode<TileIndex>(encoded) else fail Damaged { file: name }
  var files = List<io.File>()
  for level in skipped..grid.layers.size {
    file = io.open("{folder}/{layer_name(grid.id, level)}")
    if file.size() != grid.layers[level].bytes { fail Damaged { file: layer_name(grid.id, level) } }
    files.push(file)
  }

  Reader { grid, skipped, index, files }
}

// Returns the most by which any value that it reads is off.
pub fn Reader.error(self) -> u64 { @grid.error_skipping(@skipped) }

// Passes the window's rows to `visit` in order, and reads only the tiles that they touch.
pub fn Reader.each_row<E>(self, window: Window, visit: fn([Int]) fails E | io.Error | Damaged) {
  require window.fits(@grid.shape)

  side = @index.tile_side
  first_tile = window.columns.start / side
  var row = List<Int>()
  for band in window.rows.start / side..window.rows.end.ceil_div(side) {
    down = tile_span(band, side, @grid.shape.rows)
    rebuilt = @read_band(band, Span { start: first_tile, end: window.columns.end.ceil_div(side) })
    for y in max(down.start, window.rows.start)..min(down.end, window.rows.end) {
      row.clear()
      for values in rebuilt {
        width = values.size / down.size()
        row.extend(values[(y - down.start) * width..][..width])
      }

      visit(row[window.columns.start % side..][..window.columns.size()])
    }
  }
}

// Returns the values of each of the `wanted` tiles of a band.
fn Reader.read_band(self, band: Size, wanted: Span) -> List<List<Int>> {
  Reader { grid, index, skipped, .. } = self
  shape = grid.shape
  side = index.tile_side
  entries = index.entries[band * shape.columns.ceil_div(side)..][wanted.start..wanted.end]
  stored = entries.map(entry => @read_pieces(entry))
  height = tile_span(band, side, shape.rows).size()
  parallel.filled_by(entries.size, n => {
    width = tile_span(wanted.start + n, side, shape.columns).size()
    var layers = List<List<u8>>()
    for at, piece in stored[n] {
      digits = pieces.decode(piece, height, width)
        else fail Damaged { file: layer_name(grid.id, skipped + at) }
      layers.push(digits)
    }

    tiles.rebuild(entries[n].outline, layers, height * width)
  })
}

fn Reader.read_pieces(self, entry: Entry) -> List<List<u8>> {
  var found = List<List<u8>>()
  for level in @skipped..entry.pieces.size {
    piece = entry.pieces[level]
    stored = @files[level - @skipped].read_exact(piece.at, piece.size)
      else fail Damaged { file: layer_name(@grid.id, level) }
    if crc.crc32c(0, stored) != piece.checksum {
      fail Damaged { file: layer_name(@grid.id, level) }
    }

    found.push(stored)
  }

  found
}

// Reads a window of a grid from its files.
part of grid_files

// Its files are open, so it can finish even if another command drops them.
pub type Reader {
  pub readonly grid: Grid,
  pub readonly skipped: Size,
  index: TileIndex,
  files: List<io.File>,
  record: BlankReader?,
} where skipped <= grid.layers.size

// Opens the index, any record of blank cells, and every layer but the `skipped` finest.
pub fn Reader.open(folder: Path, grid: Grid, skipped: Size) -> Reader {
  require grid.dropped <= skipped <= grid.layers.size
  claim if succeeds { result.grid == grid and result.skipped == skipped }
  claim if succeeds {
    result.files.size == grid.layers.size - skipped and every n, file in result.files {
      file.name == layer_path(folder, grid.id, skipped + n).display()
    }
  }

  claim if succeeds {
    last io.read(path, _) returned encoded
      and path == index_path(folder, grid.id)
      and bytes.try_decode<TileIndex>(toggle_tag(encoded, grid.tag)) == result.index
  }

  claim if succeeds { (result.record is none) == (grid.blanks is none) }
  claim if succeeds and result.record is some(record) {
    any BlankReader.open(from, id, blanks) returned opened {
      from == folder
        and id == grid.id
        and blanks == grid.blanks
        and opened.table == record.table
        and opened.file.name == record.file.name
    }
  }

  claim never uses files except [files.read]
  claim before io.open(path) {
    path == blanks_path(folder, grid.id)
      or any level in skipped..grid.layers.size { path == layer_path(folder, grid.id, level) }
  }

  index =
    decode_index(io.read(index_path(folder, grid.id)), grid) else fail Damaged.wrong_index(grid.id)
  var files = List<io.File>()
  for level in skipped..grid.layers.size {
    file = io.open(layer_path(folder, grid.id, level))
    if file.size() != grid.layers[level].bytes { fail Damaged.corrupt(layer_name(grid.id, level)) }
    files.push(file)
  }

  var record: BlankReader? = none
  if grid.blanks is some(blanks) { record = BlankReader.open(folder, grid.id, blanks) }
  Reader { grid, skipped, index, files, record }
}

// Returns the most by which any value that it reads is off.
pub fn Reader.error(self) -> u64 { @grid.error_skipping(@skipped) }

// Every read so far has agreed with `files`, which has the bytes of each layer's file.
spec fn Reader.reads(self, files: [List<u8>]) -> Bool {
  every n, file in @files { io.holds(file.name, files.get(@skipped + n) else []) }
}

// Every read of the record so far has agreed with `contents`, which hold the `flags`.
spec fn Reader.reads_flags(self, contents: [u8], flags: [Bool]) -> Bool {
  @record is not some(record) or record.reads(contents, flags)
}

// `blank` is what the grid's `flags` have for some columns of row `y`.
spec fn Reader.gives_flags(self, blank: [Bool], flags: [Bool], y: Int, columns: Span) -> Bool {
  if @record is none { return blank.is_empty() }
  first = y * @grid.shape.columns
  0 <= first
    and first + columns.end <= flags.size
    and blank == flags[first + columns.start..first + columns.end]
}

spec fn Reader.stored(self, files: [List<u8>]) -> Stored {
  Stored { shape: @grid.shape, index: @index, files, skipped: @skipped }
}

// Passes the window's rows to `visit` in order, and reads only the tiles that they touch. With
// each goes a flag for each cell that says whether it's blank, or no flags if the grid has no fill.
pub fn Reader.each_row<E>(
  self,
  window: Window,
  visit: fn([Int], [Bool]) fails E | io.Error | Damaged,
) {
  require window.fits(@grid.shape)
  claim never uses files except [files.read, visit]
  claim if succeeds { give_row.calls.size == window.rows.size() }
  claim before give_row(row, _, _) {
    every files: List<List<u8>> {
      if @reads(files) {
        row == @stored(files)
          .row(window.rows.start + give_row.calls.size, window.columns.start, window.columns.end)
      }
    }
  }

  claim before give_row(_, blank, _) {
    every contents: List<u8> {
      every flags: List<Bool> {
        if @reads_flags(contents, flags) {
          @gives_flags(blank, flags, window.rows.start + give_row.calls.size, window.columns)
        }
      }
    }
  }

  side = @index.tile_side
  wanted = Span { start: window.columns.start / side, end: window.columns.end.ceil_div(side) }
  var row = List<Int>(), strip = Unpacked {}
  for band in window.rows.start / side..window.rows.end.ceil_div(side) {
    invariant window.rows.start + give_row.calls.size
      == min(max(band * side, window.rows.start), window.rows.end)
    invariant every contents: List<u8> {
      every flags: List<Bool> {
        if @reads_flags(contents, flags) { strip.is_part_of(flags) }
      }
    }

    down = tile_span(band, side, @grid.shape.rows)
    rebuilt = @read_band(band, wanted)
    for y in max(down.start, window.rows.start)..min(down.end, window.rows.end) {
      invariant window.rows.start + give_row.calls.size == y
      invariant every contents: List<u8> {
        every flags: List<Bool> {
          if @reads_flags(contents, flags) { strip.is_part_of(flags) }
        }
      }

      join_row(rebuilt, down.size(), y - down.start, edit row)
      inside = row[window.columns.start % side..][..window.columns.size()]
      prove every files: List<List<u8>> {
        if @reads(files) {
          inside == @stored(files).row(y, window.columns.start, window.columns.end)
        }
      } by {
        cuts_row(@stored(files), band, wanted, window.columns, y)
      }

      give_row(inside, @blank_in_row(y, window.columns, edit strip), visit)
    }
  }
}

// A claim can't name a callback's calls, so they go through here.
inline fn give_row<E>(row: [Int], blank: [Bool], visit: fn([Int], [Bool]) fails E) {
  visit(row, blank)
}

fn Reader.blank_in_row(self, y: Size, columns: Span, edit latest: Unpacked) -> List<Bool> {
  claim every contents: List<u8> {
    every flags: List<Bool> {
      if succeeds and @reads_flags(contents, flags) and (old latest).is_part_of(flags) {
        latest.is_part_of(flags) and @gives_flags(result, flags, y, columns)
      }
    }
  }

  record = @record else return []
  first = y * @grid.shape.columns
  record.flags(Span { start: first + columns.start, end: first + columns.end }, edit latest)
}

// Puts row `y` of each tile end to end.
fn join_row(rebuilt: [List<Int>], height: Positive, y: Size, edit row: List<Int>) {
  claim row == joined_row(rebuilt, height, y)

  row.clear()
  for values in rebuilt {
    width = values.size / height
    row.extend(values[y * width..][..width])
  }
}

// Returns the values of each of the `wanted` tiles of a band.
fn Reader.read_band(self, band: Size, wanted: Span) -> List<List<Int>> {
  claim every files: List<List<u8>> {
    if succeeds and @reads(files) { result == @stored(files).band(band, wanted) }
  }

  Reader { grid, index, skipped, .. } = self
  shape = grid.shape
  side = index.tile_side
  entries = index.entries[band * shape.columns.ceil_div(side)..][wanted.start..wanted.end]
  var stored = List<List<List<u8>>>()
  for n, entry in entries {
    invariant stored.size == n and every files: List<List<u8>> {
      if @reads(files) {
        every k in 0..n { stored[k] == pieces_in(entries[k], files, skipped) }
      }
    }

    stored.push(@read_pieces(entry))
  }

  height = tile_span(band, side, shape.rows).size()
  rebuilt = parallel.filled_by(entries.size, n => {
    width = tile_span(wanted.start + n, side, shape.columns).size()
    decode_tile(entries[n].outline, stored[n], height, width, grid.id, skipped)
  })

  prove every n in 0..entries.size {
    rebuilt[n] == tile_in(
      entries[n].outline,
      stored[n],
      height,
      extent(wanted.start + n, side, shape.columns),
    )
  }

  prove every n in 0..entries.size {
    index.entries.get(band * shape.columns.ceil_div(side) + wanted.start + n) == entries[n]
  }

  rebuilt
}

// `stored` has the tile's pieces from layer `skipped` on, of the grid with this `id`.
fn decode_tile(
  outline: Outline,
  stored: [List<u8>],
  height: Size,
  width: Size,
  id: Size,
  skipped: Size,
) -> List<Int> {
  claim if succeeds { result == tile_in(outline, stored, height, width) }

  var layers = List<List<u8>>()
  for at, piece in stored {
    invariant layers == layers_in(stored[..at], height, width)

    digits =
      pieces.decode(piece, height, width) else fail Damaged.corrupt(layer_name(id, skipped + at))
    layers.push(digits)
  }

  tiles.rebuild(outline, layers, height * width)
}

fn Reader.read_pieces(self, entry: Entry) -> List<List<u8>> {
  claim every files: List<List<u8>> {
    if succeeds and @reads(files) { result == pieces_in(entry, files, @skipped) }
  }

  var found = List<List<u8>>()
  for level in @skipped..entry.pieces.size {
    invariant found.size == level - @skipped and every files: List<List<u8>> {
      if @reads(files) {
        every n in 0..found.size { found[n] == piece_in(entry, files, @skipped + n) }
      }
    }

    stored = read_checked(@files[level - @skipped], entry.pieces[level])
      else fail Damaged.corrupt(layer_name(@grid.id, level))
    found.push(stored)
  }

  found
}

// Writes and reads ID.blanks, the record of which of a grid's cells are blank.
//
// It has a flag for each cell, in reading order, packed in strips of whole rows. After them comes a
// table of their places and checksums, and the catalog has the table's. The record is kept out of
// the index so that a grid with no fill pays nothing for it.
part of grid_files

// Each strip has an overhead, which would add up if strips were as small as tiles or bands may be.
const usual_strip_cells = 1 << 20

// It has the flags of `count` cells, from the one at `start`.
data Strip { start: Size, count: Size, piece: Piece, expanded_size: Size }
data StripTable { strips: List<Strip> = [] }

StripTable is Bytes { is_saved = true }

type BlankWriter {
  turn: read Turn,
  name: Text,
  strip_cells: Positive = usual_strip_cells,  // a strip ends with the row that reaches this
  file: io.File? = none,
  size: Size = 0,
  table: StripTable = StripTable {},
  cells_packed: Size = 0,
  blank_cells: Size = 0,
  waiting: List<Bool> = [],
  flags: ProofOnly<List<Bool>> = proof_only([]),   // every flag so far
  contents: ProofOnly<List<u8>> = proof_only([]),  // what it has written to the file
}

spec fn BlankWriter.path(self) -> Text { @turn.grids.name_of(@name) }

// Every flag so far is in a strip of the file, or is waiting for one.
spec fn BlankWriter.is_ready(self) -> Bool {
  @size == @contents.size
    and (@file is not some(file) or file.name == @path())
    and @cells_packed <= @flags.size
    and @waiting == @flags[@cells_packed..]
    and @table.holds(@contents, @flags)
}

// Each strip in the file's `contents` has just its part of the `flags`.
spec fn StripTable.holds(self, contents: [u8], flags: [Bool]) -> Bool {
  every strip in @strips { strip.holds(contents, flags) }
}

spec fn Strip.holds(self, contents: [u8], flags: [Bool]) -> Bool {
  @piece.at + @piece.size <= contents.size
    and @start + @count <= flags.size
    and runs.are_packed(
      flags[@start..@start + @count],
      contents[@piece.at..@piece.at + @piece.size],
      @expanded_size,
    )
}

fn BlankWriter.add_row(edit self, blank: [Bool]) {
  proved require @is_ready()
  claim @path() == (old self).path()
  claim if succeeds { @is_ready() and @flags == old @flags + blank }

  @waiting.extend(blank)
  @flags = proof_only(@flags + blank)
  if @waiting.size >= @strip_cells { @write_strip() }
}

fn BlankWriter.write_strip(edit self) {
  proved require @is_ready()
  claim @path() == (old self).path() and @flags == old @flags
  claim if succeeds { @is_ready() }

  packed = runs.pack(@waiting)
  piece = @append(packed.compressed)
  strip = Strip { start: @cells_packed, count: @waiting.size, piece, expanded_size: packed.size }
  @table.strips.push(strip)
  @cells_packed += @waiting.size
  @blank_cells += @waiting.count(is_blank => is_blank)
  @waiting.clear()
}

// Returns once the file's contents are durable.
fn BlankWriter.finish(edit self, fill: Fill) -> Blanks {
  proved require @is_ready()
  claim @flags == old @flags
  claim if succeeds { @table.holds(@contents, @flags) and result.fill == fill }

  // The catalog's record leads a reader to the table.
  claim if succeeds {
    result.bytes == @contents.size
      and bytes.spells(@contents[result.bytes - result.table.bytes..], @table)
  }

  if not @waiting.is_empty() { @write_strip() }
  piece = @append(bytes.encode(@table))
  file = @file else panic("the table has been written")
  file.sync()
  table = Digest { bytes: piece.size, checksum: piece.checksum }
  Blanks { fill, count: @blank_cells, bytes: @size, table }
}

// The file is made when it's first needed.
fn BlankWriter.append(edit self, added: [u8]) -> Piece {
  proved require @is_ready()
  claim @path() == (old self).path() and @flags == old @flags and @table == old @table
  claim @waiting == old @waiting and @cells_packed == old @cells_packed
  claim if succeeds {
    @is_ready() and result.at == (old @contents).size and result.size == added.size
  }

  // `contents` gains just what the real file does.
  claim if succeeds {
    io.File.write_at.calls.size == 1 and @contents == old @contents + added
  }

  claim before io.File.write_at(file, at, written) {
    file.name == (old self).path() and at == (old @contents).size and written == added
  }

  if @file is none { @file = @turn.create_grid_file(@name) }
  file = @file else panic("it has just been made")
  at = @size
  file.write_at(at, added)
  @size += added.size
  @contents = proof_only(@contents + added)
  Piece { at, size: added.size, checksum: crc.crc32c(0, added) }
}

type BlankReader { id: Size, file: io.File, table: StripTable }

// The flags of a strip that has been read, from the cell at `start`.
data Unpacked { start: Size = 0, flags: List<Bool> = [] }

fn BlankReader.open(folder: Path, id: Size, blanks: Blanks) -> BlankReader {
  claim if succeeds { result.file.name == blanks_path(folder, id).display() }
  claim every contents: List<u8> {
    if succeeds and io.holds(result.file.name, contents) {
      contents.size == blanks.bytes
        and bytes.try_decode<StripTable>(contents[blanks.bytes - blanks.table.bytes..])
          == result.table
    }
  }

  file = io.open(blanks_path(folder, id))
  table = read_table(file, blanks) else fail Damaged.corrupt(blanks_name(id))
  BlankReader { id, file, table }
}

// Returns none if the file isn't the one that `blanks` describes.
fn read_table(file: io.File, blanks: Blanks) -> StripTable? {
  if file.size() != blanks.bytes { return none }
  Digest { bytes: size, checksum } = blanks.table
  bytes.try_decode<StripTable>(try read_checked(file, Piece {
    at: blanks.bytes - size,
    size,
    checksum,
  }))
}

// Every read so far has agreed with `contents`, which hold the `flags`.
spec fn BlankReader.reads(self, contents: [u8], flags: [Bool]) -> Bool {
  io.holds(@file.name, contents) and @table.holds(contents, flags)
}

spec fn Unpacked.is_part_of(self, flags: [Bool]) -> Bool {
  @start + @flags.size <= flags.size and @flags == flags[@start..@start + @flags.size]
}

// Returns the flags of some cells in one row. It reads their strip unless that's the `latest`.
fn BlankReader.flags(self, cells: Span, edit latest: Unpacked) -> List<Bool> {
  claim every contents: List<u8> {
    every flags: List<Bool> {
      if succeeds and @reads(contents, flags) and (old latest).is_part_of(flags) {
        latest.is_part_of(flags)
          and cells.end <= flags.size
          and result == flags[cells.start..cells.end]
      }
    }
  }

  if not cells.is_inside(latest.start, latest.flags.size) {
    latest = @read_strip(cells) else fail Damaged.corrupt(blanks_name(@id))
  }

  copy latest.flags[cells.start - latest.start..cells.end - latest.start]
}

fn BlankReader.read_strip(self, cells: Span) -> Unpacked? {
  claim every contents: List<u8> {
    every flags: List<Bool> {
      if succeeds and result is some(found) and @reads(contents, flags) { found.is_part_of(flags) }
    }
  }

  strip = try @table.strips.first_where(strip => cells.is_inside(strip.start, strip.count))
  compressed = try read_checked(@file, strip.piece)
  flags = try runs.unpack(runs.Packed { compressed, size: strip.expanded_size }, strip.count)
  Unpacked { start: strip.start, flags }
}

// Writes and reads ID.blanks, the record of which of a grid's cells are blank.
//
// It has a flag for each cell, in reading order, packed in strips of whole rows. After them comes a
// table of their places and checksums, and the catalog has the table's. The record is kept out of
// the index so that a grid with no fill pays nothing for it.
part of grid_files

// Each strip has an overhead, which would add up if strips were as small as tiles or bands may be.
const usual_strip_cells = 1 << 20

// It has the flags of `count` cells, from the one at `start`.
data Strip { start: Size, count: Size, piece: Piece, expanded_size: Size }
data StripTable { strips: List<Strip> = [] }

StripTable is Bytes { is_saved = true }

type BlankWriter {
  path: Path,
  strip_cells: Positive = usual_strip_cells,  // a strip ends with the row that reaches this
  file: io.File? = none,
  size: Size = 0,
  table: StripTable = StripTable {},
  cells_packed: Size = 0,
  blank_cells: Size = 0,
  waiting: List<Bool> = [],
  flags: ProofOnly<List<Bool>> = proof_only([]),   // every flag so far
  contents: ProofOnly<List<u8>> = proof_only([]),  // what it has written to the file
}

fn BlankWriter.add_row(edit self, blank: [Bool]) {
  @waiting.extend(blank)
  @flags = proof_only(@flags + blank)
  if @waiting.size >= @strip_cells { @write_strip() }
}

fn BlankWriter.write_strip(edit self) {
  packed = runs.pack(@waiting)
  piece = @append(packed.compressed)
  strip = Strip { start: @cells_packed, count: @waiting.size, piece, expanded_size: packed.size }
  @table.strips.push(strip)
  @cells_packed += @waiting.size
  @blank_cells += @waiting.count(is_blank => is_blank)
  @waiting.clear()
}

// Returns once the file's contents are durable.
fn BlankWriter.finish(edit self, fill: Fill) -> Blanks {
  if not @waiting.is_empty() { @write_strip() }
  piece = @append(bytes.encode(@table))
  file = @file else panic("the table has been written")
  file.sync()
  table = Index { bytes: piece.size, checksum: piece.checksum }
  Blanks { fill, count: @blank_cells, bytes: @size, table }
}

// The file is made when it's first needed.
fn BlankWriter.append(edit self, added: [u8]) -> Piece {
  if @file is none { @file = io.create_new(@path, none) }
  file = @file else panic("it has just been made")
  at = @size
  file.write_at(at, added)
  @size += added.size
  @contents = proof_only(@contents + added)
  Piece { at, size: added.size, checksum: crc.crc32c(0, added) }
}

type BlankReader { id: Size, file: io.File, table: StripTable }

// The flags of a strip that has been read, from the cell at `start`.
data Unpacked { start: Size = 0, flags: List<Bool> = [] }

fn BlankReader.open(folder: Path, id: Size, blanks: Blanks) -> BlankReader {
  name = blanks_name(id)
  file = io.open(blanks_path(folder, id))
  if file.size() != blanks.bytes { fail Damaged { file: name } }
  Index { bytes: size, checksum } = blanks.table
  encoded = read_checked(file, Piece { at: blanks.bytes - size, size, checksum })
    else fail Damaged { file: name }
  table = bytes.try_decode<StripTable>(encoded) else fail Damaged { file: name }
  BlankReader { id, file, table }
}

// Returns the flags of some cells in one row. It reads their strip unless that's the `latest`.
fn BlankReader.flags(self, cells: Span, edit latest: Unpacked) -> List<Bool> {
  if not cells.is_inside(latest.start, latest.flags.size) {
    latest = @read_strip(cells) else fail Damaged { file: blanks_name(@id) }
  }

  copy latest.flags[cells.start - latest.start..cells.end - latest.start]
}

fn BlankReader.read_strip(self, cells: Span) -> Unpacked? {
  strip = try @table.strips.first_where(strip => cells.is_inside(strip.start, strip.count))
  compressed = try read_checked(@file, strip.piece)
  flags = try runs.unpack(runs.Packed { compressed, size: strip.expanded_size }, strip.count)
  Unpacked { start: strip.start, flags }
}

fn Span.is_inside(self, start: Size, size: Size) -> Bool {
  start <= @start and @end <= start + size
}

// Writes and reads ID.blanks, the record of which of a grid's cells are blank.
//
// It has the packed flags of each band that has a blank cell, end to end, and then a table of their
// places and checksums. The catalog has the table's size and checksum. It's kept out of the index
// so that a grid with no fill pays nothing for it.
part of grid_files

data BandPlace { piece: Piece, expanded_size: Size }
data BlankTable { bands: Map<Size, BandPlace> = Map() }

BlankTable is Bytes { is_saved = true }

type BlankWriter {
  path: Path,
  file: io.File? = none,
  size: Size = 0,
  count: Size = 0,
  table: BlankTable = BlankTable {},
  contents: ProofOnly<List<u8>> = proof_only([]),  // what it has written to the file
}

fn BlankWriter.add_band(edit self, band: Size, blank: [Bool]) {
  if not blank.has(true) { return }
  packed = runs.pack(blank)
  piece = @append(packed.compressed)
  @table.bands[band] = BandPlace { piece, expanded_size: packed.size }
  @count += blank.count(is_blank => is_blank)
}

// Returns once the file's contents are durable.
fn BlankWriter.finish(edit self, fill: Fill) -> Blanks {
  piece = @append(bytes.encode(@table))
  file = @file else panic("the table has been written")
  file.sync()
  table = Index { bytes: piece.size, checksum: piece.checksum }
  Blanks { fill, count: @count, bytes: @size, table }
}

// The file is made when it's first needed.
fn BlankWriter.append(edit self, added: [u8]) -> Piece {
  if @file is none { @file = io.create_new(@path, none) }
  file = @file else panic("it has just been made")
  at = @size
  file.write_at(at, added)
  @size += added.size
  @contents = proof_only(@contents + added)
  Piece { at, size: added.size, checksum: crc.crc32c(0, added) }
}

type BlankReader { id: Size, file: io.File, table: BlankTable }

fn BlankReader.open(folder: Path, id: Size, blanks: Blanks) -> BlankReader {
  name = blanks_name(id)
  file = io.open(blanks_path(folder, id))
  if file.size() != blanks.bytes { fail Damaged { file: name } }
  Index { bytes: size, checksum } = blanks.table
  encoded = read_checked(file, Piece { at: blanks.bytes - size, size, checksum })
    else fail Damaged { file: name }
  table = bytes.try_decode<BlankTable>(encoded) else fail Damaged { file: name }
  BlankReader { id, file, table }
}

// Returns a flag for each of the band's `count` cells, or nothing if none is blank.
fn BlankReader.read_band(self, band: Size, count: Size) -> List<Bool> {
  place = @table.bands.get(band) else return []
  compressed = read_checked(@file, place.piece) else fail Damaged { file: blanks_name(@id) }
  runs.unpack(runs.Packed { compressed, size: place.expanded_size }, count)
    else fail Damaged { file: blanks_name(@id) }
}

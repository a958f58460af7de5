// Compares files in grids/ with what was written for a grid. Their names don't say whose they are,
// since a backup may bring back a number.
part of grid_files

// Returns true if the grid's own index is in the folder, and each of these files holds just what
// was written for that grid. Another grid may have the same layers, so without the index it's
// false.
pub fn are_files_of(grid: Grid, folder: io.Folder, names: [Text]) -> Bool {
  claim never uses files except [files.read]

  index = index_in(folder, grid) else return false
  names.all(name => matches_checksums(grid, index, folder, name))
}

pub fn has_index(grid: Grid, folder: io.Folder) -> Bool { index_in(folder, grid) is not none }

// Returns the tag in the index with this id, whoever's it is, or none unless there's a whole one.
pub fn tag_in_index(folder: io.Folder, id: Size) -> u32? {
  encoded = (try regular_file(folder, index_name(id))).read_all()
  tag = (try encoded.le32(0)) ^ untagged_start()
  _ = try bytes.try_decode<TileIndex>(toggle_tag(encoded, tag))
  tag
}

// Returns the four bytes that every index starts with until its tag is mixed in. They're part of a
// header that only names the fields of TileIndex, so encoding any index will show them.
fn untagged_start() -> u32 {
  bytes.encode(TileIndex { tile_side: 1, entries: [] }).load_le32(0)
}

// Returns none if it's missing or damaged, or is another grid's.
fn index_in(folder: io.Folder, grid: Grid) -> TileIndex? {
  decode_index((try regular_file(folder, index_name(grid.id))).read_all(), grid)
}

fn matches_checksums(grid: Grid, index: TileIndex, folder: io.Folder, name: Str) -> Bool {
  if name == index_name(grid.id) { return true }

  // Nothing else can hold another grid's values.
  file = regular_file(folder, name) else return true
  if name == blanks_name(grid.id) {
    blanks = grid.blanks else return false
    table = read_table(file, blanks) else return false
    return has_pieces(file, table.strips.map(strip => strip.piece))
  }

  some(:layer(level)) = file_names.kind_of(name) else return false
  grid.layers.get(level)?.bytes == file.size()
    and has_pieces(file, index.entries.filter_map(entry => entry.pieces.get(level)))
}

// The pieces have to lie end to end from the start of the file.
fn has_pieces(file: io.File, expected: [Piece]) -> Bool {
  var reader = file.reader()
  for piece in expected {
    if reader.fill(piece.size) < piece.size { return false }
    if crc.crc32c(0, reader.buffered()[..piece.size]) != piece.checksum { return false }
    reader.skip(piece.size)
  }

  true
}

fn regular_file(folder: io.Folder, name: Str) -> io.File? {
  folder.open(name) catch io.Error { reason: :missing | :link | :is_folder | :not_file, .. } {
    none
  }
}

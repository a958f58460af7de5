// Writes and reads a grid's files, one row of tiles (a band) at a time. This file has what the
// writer and the reader share.
//
//   ID.layerN   layer N's piece of each tile that has one, end to end
//   ID.index    each tile's outline, and the place and checksum of each of its pieces
//   ID.blanks   which cells are blank, if the grid has a fill
//
// A file is made only where none has its name, and isn't changed once its grid is stored. The
// catalog has the index's checksum, so every byte that's read has been checked.
//
// A stored grid's id is used again only after the whole folder has been restored. The two grids may
// even have the same values. So each grid has a random tag that's mixed into its index, and the
// index's checksum then says whose it is.
import bytes { Bytes }
import crc
import io
import parallel
import ./file_names { blanks_name, blanks_path, index_name, index_path, layer_name, layer_path }
import ./grids { Blanks, Digest, Fill, Grid, Layer, Positive, Shape }
import ./marks
import ./pieces
import ./runs
import ./tiles { Outline }
import ./turns { Turn }
import ./windows { Span, Window }

part blank_record, grid_format, grid_proofs, grid_reader, grid_writer, ownership

pub type Damaged =
  | missing(file: Text)
  | corrupt(file: Text)
  | wrong_index(id: Size)  // It's either corrupt or another grid's, and nothing can tell which.

pub Damaged is Shown {
  fn text(self) -> LogLine {
    match self {
      :missing(file) => "the file {file} is missing"
      :corrupt(file) => "the file {file} is damaged"
      :wrong_index(id) => "the file {index_name(id)} is damaged"
    }
  }
}

data Piece { at: Size, size: Size, checksum: u32 }
data Entry { outline: Outline, pieces: List<Piece> } where pieces.size == outline.errors.size

// The tiles are in reading order. Those at the right and bottom edges may be smaller than the rest.
data TileIndex { tile_side: Positive, entries: List<Entry> }

TileIndex is Bytes { is_saved = true }

// Returns the names of all that's in a store's grids/, if it has that folder.
pub fn names_in(store: Path) -> List<Text> {
  folder = file_names.grids_path(store)
  if io.stat(folder)?.kind == :folder { io.list_names(folder) } else { [] }
}

// Returns the rows or the columns of the nth tile along a side of the grid.
fn tile_span(n: Size, tile_side: Positive, grid_side: Size) -> Span {
  Span { start: n * tile_side, end: min((n + 1) * tile_side, grid_side) }
}

// Returns none if the index is damaged, or is another grid's.
fn decode_index(take encoded: List<u8>, grid: Grid) -> TileIndex? {
  if crc.crc32c(0, encoded) != grid.index.checksum { return none }
  bytes.try_decode<TileIndex>(toggle_tag(encoded, grid.tag))
}

// Mixes a tag into an index's first bytes, or takes it out again. Those bytes are otherwise the
// same in every index, so the tag takes no room.
fn toggle_tag(take encoded: List<u8>, tag: u32) -> List<u8> {
  claim result.size == (old encoded).size
    and every at, byte in old encoded { result[at] == byte ^ (tag.le_bytes().get(at) else 0) }

  for at, byte in tag.le_bytes() {
    if at < encoded.size { encoded[at] ^= byte }
  }

  encoded
}

// Returns none if the piece is cut short or damaged.
fn read_checked(file: io.File, piece: Piece) -> List<u8>? {
  claim every contents: List<u8> {
    if succeeds and result is some(found) and io.holds(file.name, contents) {
      found
        == if piece.at + piece.size <= contents.size {
          contents[piece.at..piece.at + piece.size]
        } else {
          []
        }
    }
  }

  stored = try file.read_exact(piece.at, piece.size)
  if crc.crc32c(0, stored) == piece.checksum { stored } else { none }
}

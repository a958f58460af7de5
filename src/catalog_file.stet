// Loads and saves the file that holds a store's catalog.
import bytes
import crc
import io
import ./catalog { Catalog }
import ./file_names { catalog_name, catalog_path }
import ./grid_files { Damaged }
import ./spare
import ./turns { Turn }

// The catalog's file is this line, the encoded catalog, and a CRC-32C of both.
const signature = "strata 1\n"

pub data NoStore {}

pub NoStore is Shown {
  fn text(self) -> LogLine { "there's no store in that folder (make one with init)" }
}

pub fn load(folder: Path) -> Catalog {
  saved = io.read(catalog_path(folder)) catch io.Error { reason: :missing, .. } {
    // The second look is in case the store was made, and given a grid, just after the first.
    if has_grid_files(folder) and not io.exists(catalog_path(folder)) {
      fail Damaged.missing(catalog_name)
    }

    fail NoStore {}
  }

  unseal(saved) else fail Damaged.corrupt(catalog_name)
}

pub fn load_in_turn(turn: Turn) -> Catalog {
  saved = turn.folder.read(turn.catalog_name)
  unseal(saved) else fail Damaged.corrupt(catalog_name)
}

fn has_grid_files(folder: Path) -> Bool {
  grid_files.names_in(folder).any(name => file_names.number_of(name) is not none)
}

// Saves the catalog, and returns any failure that came after it had taken the old one's place.
pub fn commit(turn: Turn, catalog: Catalog) -> io.Error? {
  sealed = seal(catalog)
  {
    match turn.purpose {
      :catalog_only => save_even_if_full(turn, sealed)
      :put(mark) => {
        // A new grid mustn't take the room that's needed to get rid of it again.
        spare.keep(turn, sealed.size)
        save_through_mark(turn, mark, sealed)
      }
    }
  } catch e {
    found = turn.folder.read(turn.catalog_name) catch _ { fail e }
    if e is io.Error(cause) and found == sealed and found != turn.first_catalog { return cause }
    fail e
  }

  none
}

// One rename both stores the new grid and takes away the mark that says that it's unfinished.
fn save_through_mark(turn: Turn, mark: Str, sealed: [u8]) {
  file = turn.folder.open_to_write(mark, create: false)
  file.write_at(0, sealed)
  file.sync()
  turn.check_in_place()
  turn.folder.rename(mark, turn.catalog_name)
}

fn save(turn: Turn, sealed: [u8]) {
  turn.check_in_place()
  turn.folder.save(turn.catalog_name, sealed)
}

fn save_even_if_full(turn: Turn, sealed: [u8]) {
  save(turn, sealed) catch io.Error(cause) {
    if cause.reason != :full or not turn.is_in_place() { fail cause }
    spare.give_up(turn)
    save(turn, sealed)
  }
}

pub fn seal(catalog: Catalog) -> List<u8> {
  var sealed = concat([signature, bytes.encode(catalog)])
  sealed.put_le32(crc.crc32c(0, sealed))
  sealed
}

fn unseal(sealed: [u8]) -> Catalog? {
  body = try sealed.slice(0, sealed.size - 4)
  if sealed.le32(body.size) != crc.crc32c(0, body) { return none }
  bytes.try_decode<Catalog>(try body.strip_prefix(signature))
}

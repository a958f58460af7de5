// A store's folder. It holds the file `catalog`, and the grids' files in grids/.
//
// Saving the catalog is what makes a change happen, so a change is made whole or not at all.
// Commands that change the store take turns, and those that read it take no lock.
import bytes
import crc
import io
import ./catalog { Catalog }
import ./grid_files { Damaged }

// The catalog's file is this line, the encoded catalog, and a CRC-32C of both.
const signature = "strata 1\n"

pub table Refusal | message: LogLine {
  no_store        | "there's no store in that folder (make one with init)"
  already_exists  | "that folder already holds a store"
}

pub fn create(folder: Path, capacity: Size) {
  io.make_folders(folder)
  _lock = io.lock("{folder}/")
  if io.exists("{folder}/catalog") { fail Refusal.already_exists }
  io.make_folders("{folder}/grids")

  // These would be the grids of a store that has lost its catalog. A new one would delete them.
  if not io.list_names("{folder}/grids").is_empty() { fail Refusal.already_exists }
  save(folder, Catalog.new(capacity))
}

pub fn load(folder: Path) -> Catalog {
  saved = io.read("{folder}/catalog") catch io.Error { reason: :missing, .. } {
    fail Refusal.no_store
  }

  unseal(saved) else fail Damaged { file: "catalog" }
}

// Every command that changes the store goes through here. If `work` fails, nothing changes.
pub fn change<E>(folder: Path, work: fn(edit Catalog) fails E) {
  _lock = io.lock("{folder}/") catch io.Error { reason: :missing, .. } { fail Refusal.no_store }
  var catalog = load(folder)
  work(edit catalog)
  save(folder, catalog)
}

fn save(folder: Path, catalog: Catalog) { io.save("{folder}/catalog", seal(catalog)) }

fn seal(catalog: Catalog) -> List<u8> {
  var sealed = concat([signature, bytes.encode(catalog)])
  sealed.put_le32(crc.crc32c(0, sealed))
  sealed
}

fn unseal(sealed: [u8]) -> Catalog? {
  body = try sealed.slice(0, sealed.size - 4)
  if sealed.le32(body.size) != crc.crc32c(0, body) { return none }
  bytes.try_decode<Catalog>(try body.strip_prefix(signature))
}

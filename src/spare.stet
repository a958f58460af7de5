// Freeing space begins with saving a new catalog, which a full disk has no room for. So the store
// keeps a file of padding, `spare`, and gives it up when that happens.
import random
import ./turns { Turn }

// This allows for a new catalog's being a little larger, and for the disk's block size.
const margin = 4096

pub const name = "spare"

// Makes sure that the file would make room for a catalog of this size. It writes in place, so if it
// fails because the disk is full, the file has still taken what room there was.
pub fn keep(turn: Turn, catalog_bytes: Size) {
  needed = catalog_bytes + margin
  found = turn.folder.stat(name)
  if found is some(stat) and stat.size >= needed { return }

  // Giving up a link would free no room.
  if found?.kind == :link { turn.folder.remove(name) }

  // It's doubled so that it's seldom rewritten, and it's noise so that a disk can't compress it.
  var rng = random.new(0)
  file = turn.folder.open_to_write(name)
  file.write_at(0, List.filled_by(2 * needed, _ => u8(rng.below(256))))
  file.sync()
}

pub fn give_up(turn: Turn) { turn.folder.remove(name) }

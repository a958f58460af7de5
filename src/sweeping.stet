// Deletes grids' files, in an order that's safe from a crash. leftovers.stet decides which may go.
import io
import ./catalog { Catalog }
import ./catalog_file
import ./file_names { Kind }
import ./leftovers { Approved, Leftovers, WrongCatalog }
import ./listed_files
import ./marks
import ./tiles
import ./turns { Replaced, Turn }

// Even on the disk, a layer never goes before a finer one. The index goes last, since it's what
// shows whose the other files are.
const deletion_order: List<Kind> =
  List.filled_by(tiles.max_layers, level => Kind.layer(level)) + [:blanks, :index]

// Deletes the grid files that the saved catalog doesn't list: those that were dropped or removed,
// and those of a put that didn't finish. It reads the catalog afresh, as a save that failed may
// have happened, and returns it. If any may be another grid's, it fails and deletes nothing.
pub fn sweep(turn: Turn, earlier: Approved = Map()) -> Catalog {
  claim before delete(_, name) {
    io.Folder.sync returned _
      and last catalog_file.load_in_turn returned catalog
      and not listed_files.is_listed(catalog, name)
  }

  // No file goes if a study needs it to meet its accuracy.
  claim before delete(_, name) {
    last catalog_file.load_in_turn returned catalog and every _, study in catalog.studies {
      every _, grid in study.grids {
        name != file_names.index_name(grid.id) and every level, layer in grid.layers {
          layer.error_without <= study.accuracy or name != file_names.layer_name(grid.id, level)
        }
      }
    }
  }

  // Nor does the record of a grid's blank cells.
  claim before delete(_, name) {
    last catalog_file.load_in_turn returned catalog and every _, study in catalog.studies {
      every _, grid in study.grids {
        grid.blanks is none or name != file_names.blanks_name(grid.id)
      }
    }
  }

  // A file that's numbered past the catalog's grids goes only if its put is marked as unfinished.
  claim before delete(_, name) {
    last catalog_file.load_in_turn returned catalog
      and last marks.list returned marked
      and (file_names.number_of(name) is not some(number)
        or number < catalog.next_id
        or marks.is_unfinished(marked, number))
  }

  // Whatever its number, no file goes until it has been found not to be another grid's.
  claim before delete(_, name) {
    (any Leftovers.objection(found, _, _, _, _) returned none { found.files.has(name) })
      or any _, found in earlier { found.files.has(name) }
  }

  claim if fails WrongCatalog(_) { delete never called and marks.remove never called }
  claim never uses files except [files.read, io.Folder.sync, delete, marks.remove]

  catalog_stat = turn.folder.stat(turn.catalog_name)
  saved = catalog_file.load_in_turn(turn)
  if not turn.has_its_grids() { fail Replaced {} }
  marked = marks.list(turn.folder)
  names = listed_files.unlisted(turn.grids.list_names(), saved)
  approved = leftovers.approve(turn, saved, marked, names, earlier)
  spent = leftovers.spent_marks(turn, saved, marked)
  if approved.is_empty() and spent.is_empty() and saved.removed.is_empty() { return saved }

  // If a power cut could still bring back the previous catalog, its files would be needed.
  turn.folder.sync()

  // What a killed sweep deleted mustn't come back once the evidence of whose it was has gone.
  turn.grids.sync()

  for kind in deletion_order {
    var has_deleted = false
    for _, found in approved {
      for name, stat in found.files {
        if file_names.kind_of(name) != kind { continue }
        if turn.folder.stat(turn.catalog_name) != catalog_stat or turn.grids.stat(name) != stat {
          fail Replaced {}
        }

        delete(turn, name)
        has_deleted = true
      }
    }

    if has_deleted { turn.grids.sync() }
  }

  for mark in spent { marks.remove(turn, mark) }
  saved
}

fn delete(turn: Turn, name: Str) { turn.grids.remove(name, durable: false) }

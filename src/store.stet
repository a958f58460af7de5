// A store's folder. It holds the file `catalog`, the marks of puts, and the grids' files in grids/.
//
// Saving the catalog is what makes a change happen, so a change is made whole or not at all.
// Commands that change the store take turns, and those that read it take no lock.
import io
import ./catalog { Catalog, Study }
import ./catalog_file
import ./file_names { Kind, catalog_name, catalog_path, grids_path }
import ./grid_files { Damaged, Reader }
import ./grids { Grid }
import ./leftovers { Leftovers, WrongCatalog }
import ./marks { Mark }
import ./spare
import ./tiles
import ./turns { Replaced, Turn }

pub table Refusal | message: LogLine {
  already_exists  | "that folder already holds a store"
  spare_exists    | "that folder has a file named spare, which a store would overwrite"
  mark_exists     | "that folder has a file named put-N.latest or put-N.unfinished, which a store would delete"
}

// What went wrong after a change had been made.
pub type LateFailure = unsynced(io.Error) | unswept(io.Error)

pub LateFailure is Shown {
  fn text(self) -> LogLine {
    match self {
      :unsynced(cause) => "the change was made, but a power cut may undo it: {cause}"
      :unswept(cause) => "the change was made, but old files remain until the next one: {cause}"
    }
  }
}

pub fn create(path: Path, capacity: Size) {
  folder = io.Folder.open_or_create(path)
  _lock = folder.lock()
  if folder.exists(catalog_name) { fail Refusal.already_exists }
  io.make_folders(grids_path(path))

  // These would be the grids of a store that has lost its catalog. A new one would delete them.
  if not io.list_names(grids_path(path)).is_empty() { fail Refusal.already_exists }
  if folder.exists(spare.name) { fail Refusal.spare_exists }
  if not marks.list(folder).is_empty() { fail Refusal.mark_exists }
  folder.save_new(catalog_name, catalog_file.seal(Catalog.new(capacity)))
}

// Every command that changes the store goes through here. If `work` fails, nothing changes. Once
// the change is known to be made, a failure is returned instead, so the caller can report both.
pub fn change<E>(
  folder: Path,
  work: fn(edit Catalog, edit Turn) fails E | io.Error,
) -> LateFailure? {
  // A sweep takes no file on trust unless this change has approved it.
  claim before sweep(_, earlier) {
    earlier.is_empty() or any approve returned found { identical(found, earlier) }
  }

  var turn = begin_turn(folder)
  (catalog, approved, unsynced) = {
    before = sweep(turn)
    var after = copy before
    after.forget_removed()
    work(edit after, edit turn)
    if after.used() > after.capacity { panic("a command has to make room for what it adds") }
    to_delete = approve(turn, after, marks.list(turn.folder), given_up(before, after))
    (after, to_delete, catalog_file.commit(turn, after))
  } catch e {
    is_replaced = match e {
      // Only a restore takes away one of a put's files, or puts another in its way.
      io.Error { reason: :missing | :exists, .. } if turn.mark is not none => true
      io.Error(_) | WrongCatalog(_) => not (turn.is_in_place() catch _ { true })
      else => false
    }

    // The first failure is the one to report, and the next change sweeps.
    if turn.mark is not none {
      _ = sweep(turn) catch _ {}
    }

    if is_replaced { fail Replaced {} }
    fail e
  }

  if unsynced is some(cause) { return :unsynced(cause) }
  _ = sweep(turn, approved) catch e {
    // Any other failure is about something that has been restored since.
    if e is io.Error(cause) and cause.reason != :missing { return :unswept(cause) }
  }

  // The change is made, and the next tries again.
  spare.keep(turn, catalog_file.seal(catalog).size) catch _ {}
  none
}

fn begin_turn(folder: Path) -> Turn {
  Turn.begin(folder) catch e {
    if e.reason == :missing {
      // This fails if there's no store, or no catalog. If all is there by now, it's a new store.
      _ = catalog_file.load(folder)
      if io.stat(grids_path(folder)) is not none { fail Replaced {} }
    }

    fail e
  }
}

// Returns the names of the stored files that a change has removed or dropped.
fn given_up(before: Catalog, after: Catalog) -> List<Text> {
  var names = Set<Text>()
  for grid in after.removed { add_grid_files(grid, edit names) }
  for study_name, study in before.studies {
    for name, grid in study.grids {
      now = after.studies[study_name].grids.get(name) else continue
      for level in grid.dropped..now.dropped { names.add(file_names.layer_name(grid.id, level)) }
    }
  }

  names.keys()
}

// Fails unless each of these files may be deleted. That takes reading them, apart from those that
// were approved `earlier` and haven't changed.
fn approve(
  turn: Turn,
  catalog: Catalog,
  marked: [Mark],
  names: [Text],
  earlier: Map<u64, Leftovers> = Map(),
) -> Map<u64, Leftovers> {
  claim if succeeds {
    every id, found in result {
      every name, _ in found.files {
        names.has(name)
          and file_names.number_of(name) == id
          and (id < catalog.next_id or marks.is_unfinished(marked, id))
      }
    }
  }

  var approved = Map<u64, Leftovers>()
  if names.is_empty() { return approved }
  known = catalog.grids_by_id()
  for id, group in leftovers.by_id(names) {
    invariant every done, kept in approved {
      earlier.get(done) == kept
        or any Leftovers.objection(asked, _, _, _, _) returned none { asked == kept }
    }

    found = Leftovers.find(turn.grids, id, group, known.get(id))
    is_approved = id < u64(catalog.next_id) and earlier.get(id) == found
    if not is_approved
        and found.objection(turn.folder, turn.grids, catalog.next_id, marked) is some(objection) {
      fail objection
    }

    approved[id] = found
  }

  approved
}

// Returns the id for a new grid's files. Call it before writing any of them.
pub fn begin_put(edit turn: Turn, catalog: Catalog) -> Size {
  turn.check_in_place()

  // A catalog that was restored may not know of every id that has been used.
  id = max(catalog.next_id, (marks.last_stored(marks.list(turn.folder)) else 0) + 1)
  marks.add(turn, marks.unfinished(id))
  turn.set_mark(marks.unfinished(id).name())
  marks.add(turn, marks.latest(id))
  id
}

// Fails if a restore has taken away any of a new grid's files, or written over them.
pub fn check_written(turn: Turn, grid: Grid) {
  var names = Set<Text>()
  add_grid_files(grid, edit names)
  if not (names.all(name => turn.grids.exists(name))
      and grid_files.are_files_of(grid, turn.grids, names.keys())) {
    fail Replaced {}
  }
}

// Even on the disk, a layer never goes before a finer one. The index goes last, since it's what
// shows whose the other files are.
const deletion_order: List<Kind> =
  List.filled_by(tiles.max_layers, level => Kind.layer(level)) + [:blanks, :index]

// Deletes the grid files that the saved catalog doesn't list: those that were dropped or removed,
// and those of a put that didn't finish. It reads the catalog afresh, as a save that failed may
// have happened, and returns it. If any may be another grid's, it fails and deletes nothing.
fn sweep(turn: Turn, earlier: Map<u64, Leftovers> = Map()) -> Catalog {
  claim before delete(_, name) {
    io.Folder.sync returned _
      and last catalog_file.load_in_turn returned catalog
      and not is_listed(catalog, name)
  }

  // No file goes if a study needs it to meet its accuracy.
  claim before delete(_, name) {
    last catalog_file.load_in_turn returned catalog and every _, study in catalog.studies {
      every _, grid in study.grids {
        name != file_names.index_name(grid.id) and every level, layer in grid.layers {
          layer.error_without <= study.accuracy or name != file_names.layer_name(grid.id, level)
        }
      }
    }
  }

  // Nor does the record of a grid's blank cells.
  claim before delete(_, name) {
    last catalog_file.load_in_turn returned catalog and every _, study in catalog.studies {
      every _, grid in study.grids {
        grid.blanks is none or name != file_names.blanks_name(grid.id)
      }
    }
  }

  // A file that's numbered past the catalog's grids goes only if its put is marked as unfinished.
  claim before delete(_, name) {
    last catalog_file.load_in_turn returned catalog
      and last marks.list returned marked
      and (file_names.number_of(name) is not some(id)
        or id < catalog.next_id
        or marks.is_unfinished(marked, id))
  }

  // Whatever its number, no file goes until it has been found not to be another grid's.
  claim before delete(_, name) {
    (any Leftovers.objection(found, _, _, _, _) returned none { found.files.has(name) })
      or any _, found in earlier { found.files.has(name) }
  }

  claim if fails WrongCatalog(_) { delete never called and marks.remove never called }
  claim never uses files except [files.read, io.Folder.sync, delete, marks.remove]

  catalog_stat = turn.folder.stat(turn.catalog_name)
  saved = catalog_file.load_in_turn(turn)
  if not turn.has_its_grids() { fail Replaced {} }
  marked = marks.list(turn.folder)
  names = unlisted(turn.grids.list_names(), saved)
  approved = approve(turn, saved, marked, names, earlier)
  spent = marks.spent(marked).filter(mark => not may_hide_put(turn, saved, marked, mark.id))
  if approved.is_empty() and spent.is_empty() and saved.removed.is_empty() { return saved }

  // If a power cut could still bring back the previous catalog, its files would be needed.
  turn.folder.sync()

  // What a killed sweep deleted mustn't come back once the evidence of whose it was has gone.
  turn.grids.sync()

  for kind in deletion_order {
    var has_deleted = false
    for _, found in approved {
      for name, stat in found.files {
        if file_names.kind_of(name) != kind { continue }
        if turn.folder.stat(turn.catalog_name) != catalog_stat or turn.grids.stat(name) != stat {
          fail Replaced {}
        }

        delete(turn, name)
        has_deleted = true
      }
    }

    if has_deleted { turn.grids.sync() }
  }

  for mark in spent { marks.remove(turn, mark) }
  saved
}

// Returns true if an unfinished put's files may be staying because the catalog lists their names,
// for a grid that isn't here. Its marks have to stay with them.
fn may_hide_put(turn: Turn, catalog: Catalog, marked: [Mark], id: Size) -> Bool {
  marked.has(marks.unfinished(id))
    and catalog.listed_grids().first_where(grid => grid.id == id) is some(listed)
    and not grid_files.has_index(listed, turn.grids)
}

fn delete(turn: Turn, name: Str) { turn.grids.remove(name, durable: false) }

pub fn unlisted(names: [Text], catalog: Catalog) -> List<Text> {
  listed = listed_files(catalog)
  names.filter(name => not listed.has(name))
}

spec fn is_listed(catalog: Catalog, name: Str) -> Bool {
  any _, study in catalog.studies { is_in_study(study, name) }
}

spec fn is_in_study(study: Study, name: Str) -> Bool {
  any _, grid in study.grids { is_file_of(grid, name) }
}

// The file is the grid's index, the record of its blank cells, or one of the layers that it still
// has.
spec fn is_file_of(grid: Grid, name: Str) -> Bool {
  name == file_names.index_name(grid.id)
    or (grid.blanks is not none and name == file_names.blanks_name(grid.id))
    or any level in grid.dropped..grid.layers.size { name == file_names.layer_name(grid.id, level) }
}

fn listed_files(catalog: Catalog) -> Set<Text> {
  claim every name: Text { result.has(name) == is_listed(catalog, name) }

  var names = Set<Text>()
  for _, study in catalog.studies { add_study_files(study, edit names) }
  names
}

fn add_study_files(study: Study, edit names: Set<Text>) {
  claim every name: Text {
    names.has(name) == ((old names).has(name) or is_in_study(study, name))
  }

  for _, grid in study.grids { add_grid_files(grid, edit names) }
}

fn add_grid_files(grid: Grid, edit names: Set<Text>) {
  claim every name: Text {
    names.has(name) == ((old names).has(name) or is_file_of(grid, name))
  }

  names.add(file_names.index_name(grid.id))
  if grid.blanks is not none { names.add(file_names.blanks_name(grid.id)) }
  for level in grid.dropped..grid.layers.size { names.add(file_names.layer_name(grid.id, level)) }
}

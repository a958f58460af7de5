// Makes and changes a store. Its folder holds the catalog, the marks of puts, the spare file, and
// the grids' files in grids/.
//
// Saving the catalog is what makes a change happen, so a change is made whole or not at all.
// Commands that change the store take turns, and those that read it take no lock (snapshots.stet).
import io
import ./catalog { Catalog }
import ./catalog_file
import ./file_names { catalog_name, grids_path }
import ./grid_files
import ./grids { Grid }
import ./leftovers { Approved, WrongCatalog }
import ./listed_files
import ./marks
import ./spare
import ./sweeping { sweep }
import ./turns { Replaced, Turn }

pub table Refusal | message: LogLine {
  already_exists  | "that folder already holds a store"
  spare_exists    | "that folder has a file named spare, which a store would overwrite"
  mark_exists     | "that folder has a file named put-N.latest or put-N.unfinished, which a store would delete"
}

// What went wrong after a change had been made.
pub type LateFailure = unsynced(io.Error) | unswept(io.Error)

pub LateFailure is Shown {
  fn text(self) -> LogLine {
    match self {
      :unsynced(cause) => "the change was made, but a power cut may undo it: {cause}"
      :unswept(cause) => "the change was made, but old files remain until the next one: {cause}"
    }
  }
}

pub fn create(path: Path, capacity: Size) {
  folder = io.Folder.open_or_create(path)
  _lock = folder.lock()
  if folder.exists(catalog_name) { fail Refusal.already_exists }
  io.make_folders(grids_path(path))

  // These would be the grids of a store that has lost its catalog. A new one would delete them.
  if not io.list_names(grids_path(path)).is_empty() { fail Refusal.already_exists }
  if folder.exists(spare.name) { fail Refusal.spare_exists }
  if not marks.list(folder).is_empty() { fail Refusal.mark_exists }
  folder.save_new(catalog_name, catalog_file.seal(Catalog.new(capacity)))
}

// Every command that changes the store goes through here. If `work` fails, nothing changes. Once
// the change is known to be made, a failure is returned instead, so the caller can report both.
pub fn change<E>(
  folder: Path,
  work: fn(edit Catalog, edit Turn) fails E | io.Error,
) -> LateFailure? {
  // A sweep takes no file on trust unless this change has approved it.
  claim before sweep(_, earlier) {
    earlier.is_empty() or any leftovers.approve returned found { identical(found, earlier) }
  }

  var turn = begin_turn(folder)
  made = attempt(edit turn, work) catch e {
    // The first failure is the one to report, and the next change sweeps.
    if turn.is_put() {
      _ = sweep(turn) catch _ {}
    }

    fail e
  }

  if made.unsynced is some(cause) { return :unsynced(cause) }
  _ = sweep(turn, made.to_delete) catch e {
    // Any other failure is about something that has been restored since.
    if e is io.Error(cause) and cause.reason != :missing { return :unswept(cause) }
  }

  // The change is made, and the next tries again.
  spare.keep(turn, catalog_file.seal(made.catalog).size) catch _ {}
  none
}

// A change whose catalog has been saved, but whose old files haven't been deleted yet.
data Made { catalog: Catalog, to_delete: Approved, unsynced: io.Error? }

// Takes a change as far as saving its catalog. If that fails because the store has been replaced,
// it says so in place of the failure that this led to.
fn attempt<E>(edit turn: Turn, work: fn(edit Catalog, edit Turn) fails E | io.Error) -> Made {
  {
    before = sweep(turn)
    var after = copy before
    after.forget_removed()
    work(edit after, edit turn)
    if after.used() > after.capacity { panic("a command has to make room for what it adds") }
    given_up = listed_files.given_up(before, after)
    to_delete = leftovers.approve(turn, after, marks.list(turn.folder), given_up)
    unsynced = catalog_file.commit(turn, after)
    Made { catalog: after, to_delete, unsynced }
  } catch e {
    if e is io.Error(cause) and turn.is_due_to_replacing(cause) { fail Replaced {} }
    if e is WrongCatalog(_) and turn.is_known_replaced() { fail Replaced {} }
    fail e
  }
}

fn begin_turn(folder: Path) -> Turn {
  Turn.begin(folder) catch e {
    if e.reason == :missing {
      // This fails if there's no store, or no catalog. If all is there by now, it's a new store.
      _ = catalog_file.load(folder)
      if io.stat(grids_path(folder)) is not none { fail Replaced {} }
    }

    fail e
  }
}

// Returns the id for a new grid's files. Call it before writing any of them.
pub fn begin_put(edit turn: Turn, catalog: Catalog) -> Size {
  turn.check_in_place()

  // A catalog that was restored may not know of every id that has been used.
  id = max(catalog.next_id, (marks.last_stored(marks.list(turn.folder)) else 0) + 1)
  marks.add(turn, marks.unfinished(id))
  turn.become_put(marks.unfinished(id).name())
  marks.add(turn, marks.latest(id))
  id
}

// Fails if a restore has taken away any of a new grid's files, or written over them.
pub fn check_written(turn: Turn, grid: Grid) {
  names = listed_files.of_grid(grid)
  if not (names.all(name => turn.grids.exists(name))
      and grid_files.are_files_of(grid, turn.grids, names)) {
    fail Replaced {}
  }
}

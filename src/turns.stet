// One command's turn at changing a store.
//
// The lock keeps out other commands, but not someone who switches a link or restores a backup. So
// a turn holds the store's folders open, and every change goes through those and not by a path.
import io
import ./file_names

pub data Replaced {}

pub Replaced is Shown {
  fn text(self) -> LogLine {
    "the store or its catalog was replaced while this command ran, so no change was made"
  }
}

// A put is the only change that writes grids' files. Its `mark` is the name of the file that says
// that it's unfinished.
pub type Purpose = catalog_only | put(mark: Text)

pub type Turn {
  path: Path,
  lock: io.Lock,
  pub readonly folder: io.Folder,
  pub readonly grids: io.Folder,
  grids_name: Text,
  pub readonly catalog_name: Text,
  pub readonly first_catalog: List<u8>,  // what that file held when the turn began
  pub readonly purpose: Purpose = :catalog_only,
}

// Waits until no other command is changing the store.
pub fn Turn.begin(path: Path) -> Turn {
  folder = io.Folder.open_to_edit(path)
  lock = folder.lock()
  grids_name = link_target(path, file_names.grids_path(path)) else file_names.grids_name
  grids = folder.subfolder(grids_name)
  catalog_name = catalog_name_in(path)
  first_catalog = folder.read(catalog_name)
  Turn { path, lock, folder, grids, grids_name, catalog_name, first_catalog }
}

// Returns true if the path still leads to the same folders, with the same catalog and mark.
pub fn Turn.is_in_place(self) -> Bool {
  {
    is_same_folder(io.stat(@path), @folder)
      and @has_its_grids()
      and (@purpose is not :put(mark) or @folder.exists(mark))
      and catalog_name_in(@path) == @catalog_name
      and @folder.read(@catalog_name) == @first_catalog
  } catch io.Error { reason: :missing, .. } {
    false
  }
}

// Returns false if grids/ has been moved out of the folder, whose catalog then isn't about it.
pub fn Turn.has_its_grids(self) -> Bool { is_same_folder(@folder.stat(@grids_name), @grids) }

pub fn Turn.check_in_place(self) {
  if not @is_in_place() { fail Replaced {} }
}

// Returns true if this failure came from the store's being replaced.
pub fn Turn.is_due_to_replacing(self, failure: io.Error) -> Bool {
  // Only a restore takes away one of a put's files, or puts another in its way.
  (@is_put() and failure.reason is :missing | :exists) or @is_known_replaced()
}

// Returns false if it can't look, so that it doesn't hide the failure that prompted the question.
pub fn Turn.is_known_replaced(self) -> Bool {
  not (@is_in_place() catch _ { true })
}

pub fn Turn.become_put(edit self, mark: Str) { @purpose = :put(mark) }
pub fn Turn.is_put(self) -> Bool { @purpose is :put(_) }

// A store that has been restored inside the same folders would have no mark to clear the file by.
pub fn Turn.create_grid_file(self, name: Str) -> io.File {
  claim if succeeds { result.name == @grids.name_of(name) }

  @check_in_place()
  @grids.create_new(name, none)
}

fn catalog_name_in(store: Path) -> Text {
  link_target(store, file_names.catalog_path(store)) else file_names.catalog_name
}

// Returns where a link leads inside the store, since an open folder won't follow it. Returns none
// if it isn't a link.
fn link_target(store: Path, link: Path) -> Text? {
  if io.stat_no_follow(link)?.kind != :link { return none }
  target = io.real_path(link)
  copy (target.strip_prefix("{io.real_path(store)}/") else fail io.error(link, :link))
}

fn is_same_folder(found: io.Stat?, folder: io.Folder) -> Bool {
  found is some(named) and folder.stat() is some(held) and named.is_same_file(held)
}

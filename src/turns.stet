// One command's turn at changing a store.
//
// The lock keeps out other commands, but not someone who switches a link or restores a backup. So
// a turn holds the store's folders open, and every change goes through those and not through a
// path.
import io

pub data Replaced {}

pub Replaced is Shown {
  fn text(self) -> LogLine {
    "the store or its catalog was replaced while this command ran, so no change was made"
  }
}

pub type Turn {
  path: Path,
  lock: io.Lock,
  pub readonly folder: io.Folder,
  pub readonly grids: io.Folder,
  pub readonly catalog_name: Text,
  pub readonly first_catalog: List<u8>,  // what that file held when the turn began
}

// Waits until no other command is changing the store.
pub fn Turn.begin(path: Path) -> Turn {
  folder = io.Folder.open_to_edit(path)
  lock = folder.lock()
  grids = folder.subfolder(link_target(path, "{path}/grids") else "grids")
  catalog_name = catalog_name_in(path)
  first_catalog = folder.read(catalog_name)
  Turn { path, lock, folder, grids, catalog_name, first_catalog }
}

// Fails unless the path still leads to the same folders, with the same catalog.
pub fn Turn.check_in_place(self) {
  is_in_place = (leads_to(@path, @folder)
      and leads_to("{@path}/grids", @grids)
      and catalog_name_in(@path) == @catalog_name
      and @folder.read(@catalog_name) == @first_catalog) catch io.Error { reason: :missing, .. } {
    false
  }

  if not is_in_place { fail Replaced {} }
}

pub fn Turn.create_grid_file(self, name: Str) -> io.File { @grids.create_new(name, none) }

fn catalog_name_in(store: Path) -> Text { link_target(store, "{store}/catalog") else "catalog" }

// Returns where a link leads inside the store, since an open folder won't follow it. Returns none
// if it isn't a link.
fn link_target(store: Path, link: Path) -> Text? {
  if io.stat_no_follow(link)?.kind != :link { return none }
  target = io.real_path(link)
  copy (target.strip_prefix("{io.real_path(store)}/") else fail io.error(link, :link))
}

fn leads_to(path: Path, folder: io.Folder) -> Bool {
  io.stat(path) is some(named) and folder.stat() is some(held) and named.is_same_file(held)
}

// How `get` and `verify` read a store. They take no lock, so another command may change it at any
// moment, and they look for a newer catalog before they call anything wrong.
import io
import ./catalog { Catalog }
import ./catalog_file
import ./file_names { catalog_path, grids_path }
import ./grid_files { Damaged, Reader }
import ./grids { Grid }
import ./leftovers { Leftovers }
import ./listed_files
import ./marks

// A grid's id stays the same when it's moved or renamed.
pub type GridKey = named(study: Text, name: Text) | id(Size)

pub type Need = within(tolerance: u64) | all_that_remain

pub data TooCoarse { error: u64 }

pub TooCoarse is Shown {
  fn text(self) -> LogLine {
    "that grid has lost layers, and the best that's left is ±{@error}"
  }
}

// A store's catalog as it was last seen. Its file is held open, so that no later catalog can get
// the same inode and pass for it.
pub type Snapshot {
  folder: Path,
  file: io.File?,
  stat: io.Stat?,
  pub readonly catalog: Catalog,
  by_id: Map<Size, Grid>? = none,  // made when it's first needed, since `get` never needs it
}

pub fn Snapshot.of(folder: Path) -> Snapshot {
  // If there's none, `load` says why.
  file: io.File? = io.open(catalog_path(folder)) catch io.Error { reason: :missing, .. } { none }
  stat = file.map(opened => opened.stat())
  Snapshot { folder, file, stat, catalog: catalog_file.load(folder) }
}

fn Snapshot.is_current(self) -> Bool { io.stat(catalog_path(@folder)) == @stat }

// This is quick unless the catalog has changed, so it can be called for each file.
fn Snapshot.refresh(edit self) {
  if not @is_current() { self = Snapshot.of(@folder) }
}

// This includes a grid that has just been removed.
fn Snapshot.grids_by_id(edit self) -> edit Map<Size, Grid> {
  if @by_id is none { @by_id = @catalog.grids_by_id() }
  @by_id else panic("it has just been made")
}

fn Snapshot.listed_grid(edit self, key: GridKey) -> Grid? {
  match key {
    :named(study, name) => (try @catalog.studies.get(study)).grids.get(name)
    :id(id) => {
      if @catalog.removed.any(grid => grid.id == id) { return none }
      @grids_by_id().get(id)
    }
  }
}

// Opens only the layers of a grid that are needed, or returns none if the catalog doesn't list it.
// If another command has deleted one of its files meanwhile, it starts again with the new catalog.
pub fn Snapshot.open_grid(edit self, key: GridKey, need: Need) -> Reader? {
  claim if succeeds and result is some(reader) and need is :within(tolerance) {
    reader.error() <= tolerance and every level in reader.skipped..reader.grid.layers.size {
      reader.grid.layers[level].error_without > tolerance
    }
  }

  claim if succeeds and key is :named(study, name) { @catalog.find(study, name) == result?.grid }

  // Without a tolerance it's the best that's left, which meets the study's accuracy.
  claim if succeeds and result is some(reader) and need is :all_that_remain {
    reader.skipped == reader.grid.dropped
      and if key is :named(study, _) {
        @catalog.studies.get(study) is some(owner) and reader.error() <= owner.accuracy
      }
  }

  claim if fails TooCoarse(_) and key is :named(study, name) {
    need is :within(tolerance)
      and @catalog.find(study, name) is some(best)
      and best.error() > tolerance
  }

  loop {
    grid = try @listed_grid(key)
    skipped = match need {
      :within(tolerance) => grid.layers_to_skip(tolerance)
        else fail TooCoarse { error: grid.error() }
      :all_that_remain => grid.dropped
    }

    grids = grids_path(@folder)
    return Reader.open(grids, grid, skipped) catch io.Error { reason: :missing, path, .. } {
      @refresh()
      if @listed_grid(key) == grid { fail Damaged.missing(path) }
      continue
    }
  }
}

// Fails if every change would be refused because the catalog is wrong. It has to allow for a change
// that ends, or a put that's swept away and begun again, while it looks.
pub fn Snapshot.check_leftovers(edit self) {
  for number, names in leftovers.by_number(
    listed_files.unlisted(grid_files.names_in(@folder), @catalog)
  ) {
    grids = io.Folder.open_to_read(grids_path(@folder))
    @refresh()
    found = Leftovers.find(grids, number, names, @grids_by_id())
    folder = io.Folder.open_to_read(@folder)
    objection = found.objection(folder, grids, @catalog.next_id, marks.list(folder)) else continue
    again = Leftovers.find(grids, number, names, @grids_by_id())
    if again == found and @is_current() { fail objection }
  }
}

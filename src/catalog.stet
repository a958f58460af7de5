// All that the store knows apart from the values: its capacity, its studies and their grids.
import bytes { Bytes }
import ./grids { Grid }

pub type Name = Text
  where not it.is_empty() and it.bytes.all(byte => byte >= ' ' and byte != 0x7f),
    "can't be empty, or have a control character"

// `accuracy` is the largest error that the study accepts in any value.
pub type Study { pub readonly accuracy: u64, pub readonly grids: Map<Name, Grid> = Map() }
  claim every _, grid in @grids { grid.error() <= @accuracy }

// A grid's id names its files, and a grid that's stored later has an id of at least `next_id`. A
// grid stays in `removed` until its files are known to be gone, so that they can be recognized.
pub type Catalog {
  pub capacity: Size,
  pub readonly next_id: Size = 1,
  pub readonly studies: Map<Name, Study> = Map(),
  pub readonly removed: List<Grid> = [],
}

pub Study is Bytes
pub Catalog is Bytes { is_saved = true }

pub type Refusal =
  | no_study(Text)
  | no_grid(study: Text, grid: Text)
  | grid_exists(study: Text, grid: Text)
  | already_lost(study: Text, grid: Text, error: u64)

pub Refusal is Shown {
  fn text(self) -> LogLine {
    match self {
      :no_study(study) => "there's no study {study}"
      :no_grid(study, grid) => "study {study} has no grid {grid}"
      :grid_exists(study, grid) => "study {study} already has a grid {grid}"
      :already_lost(study, grid, error) => {
        "grid {grid} of study {study} has lost layers, and is off by up to {error}"
      }
    }
  }
}

pub fn Catalog.new(capacity: Size) -> Catalog { Catalog { capacity } }

pub fn Catalog.study(self, name: Str) -> read Study {
  @studies.get(name) else fail Refusal.no_study(name)
}

pub fn Catalog.grid(self, study: Str, name: Str) -> read Grid {
  @study(study).grids.get(name) else fail Refusal.no_grid(study, name)
}

// Returns the refusal for a grid that isn't listed.
pub fn Catalog.why_unlisted(self, study: Str, name: Str) -> Refusal {
  if @studies.has(study) { :no_grid(study, name) } else { :no_study(study) }
}

pub fn Catalog.listed_grids(self) -> List<Grid> {
  @studies.values().flat_map(study => study.grids.values())
}

// This includes the grids in `removed`.
pub fn Catalog.grids_by_id(self) -> Map<Size, Grid> {
  Map.of(@listed_grids() + @removed, grid => (grid.id, grid))
}

// Returns the size of all the grids' files.
pub fn Catalog.used(self) -> Int {
  claim result == @room()

  var total = 0
  for _, study in @studies {
    for _, grid in study.grids { total += grid.bytes() }
  }

  total
}

pub spec fn Catalog.room(self) -> Int { @studies.values().sum(study => study.room()) }
spec fn Study.room(self) -> Int { @grids.values().sum(grid => grid.room()) }

pub spec fn Catalog.find(self, study: Str, name: Str) -> Grid? {
  (try @studies.get(study)).grids.get(name)
}

// At most this one grid has changed, and no study's accuracy has.
spec fn Catalog.keeps_other_grids(self, before: Catalog, study: Str, name: Str) -> Bool {
  every owner: Text {
    @studies.get(owner)?.accuracy == before.studies.get(owner)?.accuracy and every other: Text {
      (owner == study and other == name) or @find(owner, other) == before.find(owner, other)
    }
  }
}

// Adds a study, or changes its accuracy. It can't ask for precision that's already gone.
pub fn Catalog.set_accuracy(edit self, name: Name, accuracy: u64) {
  claim if succeeds { @studies.get(name) is some(set) and set.accuracy == accuracy }
  claim every other: Text {
    other == name or @studies.get(other) == (old @studies).get(other)
  }

  claim every owner: Text {
    every other: Text { @find(owner, other) == (old self).find(owner, other) }
  }

  edit study = @studies.get_or_insert(name, Study { accuracy })
  for grid_name, grid in study.grids {
    if grid.error() > accuracy { fail Refusal.already_lost(name, grid_name, grid.error()) }
  }

  study.accuracy = accuracy
}

pub fn Catalog.check_can_add(self, study: Str, name: Str) {
  if @study(study).grids.has(name) { fail Refusal.grid_exists(study, name) }
}

pub fn Catalog.add_grid(edit self, study: Str, name: Name, take grid: Grid) {
  require grid.id >= @next_id, grid.dropped == 0
  claim if succeeds {
    @find(study, name) == old grid and (old self).find(study, name) is none
  }

  claim @keeps_other_grids(old self, study, name)
  claim if succeeds { @next_id > (old grid).id }

  @check_can_add(study, name)
  edit owner = @studies[study]
  @next_id = grid.id + 1
  owner.grids[name] = grid
}

pub fn Catalog.remove_grid(edit self, study: Str, name: Str) {
  claim @find(study, name) is none and @keeps_other_grids(old self, study, name)

  @removed.push(@grid(study, name))
  @studies[study].remove(name)
}

pub fn Catalog.forget_removed(edit self) { @removed.clear() }

fn Study.remove(edit self, name: Str) {
  claim if (old @grids).get(name) is some(gone) { @room() == (old self).room() - gone.room() }

  @grids.retain((other, _) => other != name)
}

// Makes a grid the last of `new_study`, which can't require precision that's already gone. The grid
// keeps its id, and so its files and its age.
pub fn Catalog.move_grid(edit self, study: Str, name: Str, new_study: Str, new_name: Name) {
  claim succeeds
    == ((old self).find(study, name) is some(moved)
      and (old @studies).get(new_study) is some(required)
      and not required.grids.has(new_name)
      and moved.error() <= required.accuracy)
  claim if fails { identical(self, old self) }
  claim if succeeds {
    @find(new_study, new_name) == (old self).find(study, name) and @find(study, name) is none
  }

  // No other grid is lost, changed or made, and no accuracy gives way.
  claim every other_study: Text {
    @studies.get(other_study)?.accuracy == (old @studies).get(other_study)?.accuracy
      and every other: Text {
        (other_study == study and other == name)
          or (other_study == new_study and other == new_name)
          or @find(other_study, other) == (old self).find(other_study, other)
      }
  }

  // It takes no room, so it can't cost any grid a layer.
  claim @room() == (old self).room() and @capacity == old @capacity and @next_id == old @next_id

  grid = copy @grid(study, name)
  @check_can_add(new_study, new_name)
  if grid.error() > @study(new_study).accuracy {
    fail Refusal.already_lost(study, name, grid.error())
  }

  @studies[study].remove(name)
  edit owner = @studies[new_study]
  owner.grids[new_name] = grid
}

// Drops a grid's finest layer, unless that would break its study's accuracy or it has none left.
pub fn Catalog.drop_finest(edit self, study: Str, name: Str) -> Bool {
  claim result
    == ((old @studies).get(study) is some(required)
      and required.grids.get(name) is some(grid)
      and grid.layers.get(grid.dropped) is some(finest)
      and finest.error_without <= required.accuracy)
  claim @capacity == old @capacity and @next_id == old @next_id
  claim if result {
    (old self).find(study, name) is some(before)
      and @find(study, name) is some(after)
      and after.is_after_losing(before, 1)
      and @room() == (old self).room() - before.layers[before.dropped].bytes
  }

  claim result or @find(study, name) == (old self).find(study, name)
  claim @keeps_other_grids(old self, study, name)

  edit owner = @studies.get(study) else return false
  owner.drop_finest(name)
}

fn Study.drop_finest(edit self, name: Str) -> Bool {
  claim result
    == ((old @grids).get(name) is some(before)
      and before.dropped < before.layers.size
      and before.layers[before.dropped].error_without <= @accuracy)
  claim if result {
    (old @grids).get(name) is some(before)
      and @grids.get(name) is some(after)
      and after.is_after_losing(before, 1)
      and @room() == (old self).room() - before.layers[before.dropped].bytes
  }

  claim @accuracy == old @accuracy
  claim every other: Name {
    (result and other == name) or @grids.get(other) == (old @grids).get(other)
  }

  edit grid = @grids.get(name) else return false
  if grid.dropped == grid.layers.size { return false }
  if grid.layers[grid.dropped].error_without > @accuracy { return false }
  grid.drop_finest()
  true
}

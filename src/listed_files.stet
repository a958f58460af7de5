// Which files in grids/ a catalog lists. This goes by their names alone, and reads nothing.
import ./catalog { Catalog, Study }
import ./file_names
import ./grids { Grid }

// Returns the names of the stored files that a change has removed or dropped.
pub fn given_up(before: Catalog, after: Catalog) -> List<Text> {
  var names = Set<Text>()
  for grid in after.removed { add_grid_files(grid, edit names) }
  for study_name, study in before.studies {
    for name, grid in study.grids {
      now = after.studies[study_name].grids.get(name) else continue
      for level in grid.dropped..now.dropped { names.add(file_names.layer_name(grid.id, level)) }
    }
  }

  names.keys()
}

pub fn unlisted(names: [Text], catalog: Catalog) -> List<Text> {
  listed = of_catalog(catalog)
  names.filter(name => not listed.has(name))
}

pub spec fn is_listed(catalog: Catalog, name: Str) -> Bool {
  any _, study in catalog.studies { is_in_study(study, name) }
}

spec fn is_in_study(study: Study, name: Str) -> Bool {
  any _, grid in study.grids { is_in_grid(grid, name) }
}

// The file is the grid's index, the record of its blank cells, or one of the layers that it still
// has.
spec fn is_in_grid(grid: Grid, name: Str) -> Bool {
  name == file_names.index_name(grid.id)
    or (grid.blanks is not none and name == file_names.blanks_name(grid.id))
    or any level in grid.dropped..grid.layers.size { name == file_names.layer_name(grid.id, level) }
}

fn of_catalog(catalog: Catalog) -> Set<Text> {
  claim every name: Text { result.has(name) == is_listed(catalog, name) }

  var names = Set<Text>()
  for _, study in catalog.studies { add_study_files(study, edit names) }
  names
}

fn add_study_files(study: Study, edit names: Set<Text>) {
  claim every name: Text {
    names.has(name) == ((old names).has(name) or is_in_study(study, name))
  }

  for _, grid in study.grids { add_grid_files(grid, edit names) }
}

pub fn of_grid(grid: Grid) -> List<Text> {
  var names = Set<Text>()
  add_grid_files(grid, edit names)
  names.keys()
}

fn add_grid_files(grid: Grid, edit names: Set<Text>) {
  claim every name: Text {
    names.has(name) == ((old names).has(name) or is_in_grid(grid, name))
  }

  names.add(file_names.index_name(grid.id))
  if grid.blanks is not none { names.add(file_names.blanks_name(grid.id)) }
  for level in grid.dropped..grid.layers.size { names.add(file_names.layer_name(grid.id, level)) }
}

// Decides whether the files that a catalog doesn't list may be deleted.
//
// The catalog may have come from anywhere, so that takes evidence. The files that have one number
// are judged together, by the first of these that applies:
//
//   1. They go if a put with that number is marked as unfinished, unless there's a whole index
//      there that isn't the put's.
//   2. They stay if the catalog hasn't reached that number, since it's older than they are.
//   3. They go if they match the catalog's record of the grid with that number. If a put is marked
//      too, only the index has to match, since the rest may be the put's.
//   4. Otherwise they stay, since they may be another grid's.
import io
import ./catalog { Catalog }
import ./file_names { FileNumber }
import ./grid_files
import ./grids { Grid }
import ./marks { Mark }
import ./turns { Turn }

pub type WrongCatalog = older(next_id: Size) | mismatch(id: Size)

pub WrongCatalog is Shown {
  fn text(self) -> LogLine {
    cure: LogLine = "put the right catalog back, or move those files out of grids/"
    match self {
      :older(next_id) => {
        "the catalog is older than the grids, and their files from number {next_id} on are unknown to it: {cure}"
      }
      :mismatch(id) => {
        "the catalog doesn't match the grids, and the files with number {id} may be another grid's: {cure}"
      }
    }
  }
}

// Some files that have one number, as they were when they were found, and the grid that the catalog
// means by that number.
pub data Leftovers { number: FileNumber, files: Map<Text, io.Stat>, meant: Grid? }

// `known` has the catalog's grids by their ids.
pub fn Leftovers.find(
  grids: io.Folder,
  number: FileNumber,
  names: [Text],
  known: Map<Size, Grid>,
) -> Leftovers {
  claim if succeeds {
    result.number == number and every name, _ in result.files { names.has(name) }
  }

  var files = Map<Text, io.Stat>()
  for name in names {
    if grids.stat(name) is some(stat) { files[name] = stat }
  }

  meant: Grid? = if Size.of(number) is some(id) { known.get(id) } else { none }
  Leftovers { number, files, meant }
}

// Returns the reason to keep them, if there is one. The `marked` puts are those in the `store`.
pub fn Leftovers.objection(
  self,
  store: io.Folder,
  grids: io.Folder,
  next_id: Size,
  marked: [Mark],
) -> WrongCatalog? {
  claim if succeeds and result is none {
    @files.is_empty()
      or marks.is_unfinished(marked, @number)
      or (@number < next_id and any grid_files.are_files_of(grid, _, names) returned true {
        grid == @meant and names == @files.keys()
      })
  }

  if @files.is_empty() { return none }
  put = marked.first_where(mark => mark.kind == :unfinished and u64(mark.id) == @number)
  if put is some(mark) and not is_displaced(mark, store, grids) { return none }
  if @number >= u64(next_id) { return :older(next_id) }
  id = Size(@number)
  grid = @meant else return :mismatch(id)

  // If the grid was moved in over a put's files, those that aren't its own are the put's.
  is_match = if put is none {
    grid_files.are_files_of(grid, grids, @files.keys())
  } else {
    grid_files.has_index(grid, grids)
  }

  if is_match { none } else { :mismatch(id) }
}

// Returns true if another grid has taken the put's id. A stored grid always has a whole index.
fn is_displaced(put: Mark, store: io.Folder, grids: io.Folder) -> Bool {
  grid_files.tag_in_index(grids, put.id) is some(tag) and marks.recorded_tag(store, put.id) != tag
}

// Files that were found to raise no objection, by their number.
pub type Approved = Map<FileNumber, Leftovers>

// Fails unless each of these files may be deleted. That takes reading them, apart from those that
// were approved `earlier` and haven't changed.
pub fn approve(
  turn: Turn,
  catalog: Catalog,
  marked: [Mark],
  names: [Text],
  earlier: Approved = Map(),
) -> Approved {
  claim if succeeds {
    every number, found in result {
      every name, _ in found.files {
        names.has(name)
          and file_names.number_of(name) == number
          and (number < catalog.next_id or marks.is_unfinished(marked, number))
      }
    }
  }

  var approved: Approved = Map()
  if names.is_empty() { return approved }
  known = catalog.grids_by_id()
  for number, group in by_number(names) {
    invariant every done, kept in approved {
      earlier.get(done) == kept
        or any Leftovers.objection(asked, _, _, _, _) returned none { asked == kept }
    }

    found = Leftovers.find(turn.grids, number, group, known)
    is_approved = number < u64(catalog.next_id) and earlier.get(number) == found
    if not is_approved
        and found.objection(turn.folder, turn.grids, catalog.next_id, marked) is some(objection) {
      fail objection
    }

    approved[number] = found
  }

  approved
}

// Groups the names of grids' files. The highest number is first, so an older catalog is found to be
// that before it's found not to match.
pub fn by_number(names: [Text]) -> Map<FileNumber, List<Text>> {
  claim every number, group in result {
    every name in group { names.has(name) and file_names.number_of(name) == number }
  }

  var groups = Map<FileNumber, List<Text>>()
  for name in reverse names.sorted_by(name => file_names.number_of(name) else 0) {
    if file_names.number_of(name) is some(number) { groups.get_or_insert(number, []).push(name) }
  }

  groups
}

// Returns the marks that may be deleted once the unlisted files have been.
pub fn spent_marks(turn: Turn, catalog: Catalog, marked: [Mark]) -> List<Mark> {
  last = marks.last_stored(marked)
  marked.filter(mark => mark.id != last and not may_hide_put(turn, catalog, marked, mark.id))
}

// Returns true if an unfinished put's files may be staying because the catalog lists their names,
// for a grid that isn't here. Its marks have to stay with them.
fn may_hide_put(turn: Turn, catalog: Catalog, marked: [Mark], id: Size) -> Bool {
  marked.has(marks.unfinished(id))
    and catalog.listed_grids().first_where(grid => grid.id == id) is some(listed)
    and not grid_files.has_index(listed, turn.grids)
}

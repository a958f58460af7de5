// What a put records in the store's folder, apart from the catalog, which may be put back to an
// earlier one.
//
//   put-ID.unfinished   the grid with this id is being written, or its put failed or was killed
//   put-ID.latest       no grid has had a higher id, so a put that goes past it reuses none
//
// Both start empty, and are made before any of the grid's files. The second is given the grid's
// tag just before its index is written, so that another grid with this id can't pass for the put's.
// The new catalog is written into the first, which is then renamed to `catalog`, so it goes at the
// very moment when the grid is stored.
import io
import ./turns { Turn }

pub type Kind = unfinished | latest

pub data Mark { kind: Kind, id: Size }

pub fn Mark.name(self) -> Text { "put-{@id}.{@kind.name}" }

fn Mark.named(name: Str) -> Mark? {
  (id, kind) = (try name.strip_prefix("put-")).cut('.')
  mark = Mark { kind: try Kind.from_name(try kind), id: try Size.of(try id.to_int()) }
  if mark.name() == name { mark } else { none }
}

pub fn unfinished(id: Size) -> Mark { Mark { kind: :unfinished, id } }
pub fn latest(id: Size) -> Mark { Mark { kind: :latest, id } }

pub spec fn is_unfinished(found: [Mark], id: Int) -> Bool {
  any mark in found { mark.kind == :unfinished and mark.id == id }
}

// Returns the highest id that a stored grid is known to have had.
pub fn last_stored(found: [Mark]) -> Size? {
  found.map(mark => mark.id).filter(id => not found.has(unfinished(id))).max()
}

pub fn list(folder: io.Folder) -> List<Mark> { folder.list_names().filter_map(Mark.named) }

// Returns once the mark is durable. It has the catalog's permissions, as it may take its place.
pub fn add(turn: Turn, mark: Mark) {
  _ = turn.folder.create_new(mark.name(), turn.catalog_name)
  turn.folder.sync()
}

// Returns once the record is durable.
pub fn record_tag(turn: Turn, id: Size, tag: u32) {
  turn.check_in_place()
  file = turn.folder.open_to_write(latest(id).name(), create: false)
  file.write_at(0, tag.le_bytes())
  file.sync()
}

pub fn recorded_tag(folder: io.Folder, id: Size) -> u32? {
  folder.read(latest(id).name()).le32(0) catch io.Error { reason: :missing, .. } { none }
}

pub fn remove(turn: Turn, mark: Mark) { turn.folder.remove(mark.name()) }

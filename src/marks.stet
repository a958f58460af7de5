// What a put records in the store's folder, apart from the catalog, which may be put back to an
// earlier one.
//
//   put-ID.unfinished   the grid with this id is being written, or its put failed or was killed
//
// It's made before any of the grid's files. The new catalog is written into it, and it's then
// renamed to `catalog`, so it goes at the very moment when the grid is stored.
import io

pub type Kind = unfinished

pub data Mark { kind: Kind, id: Size }

pub fn Mark.name(self) -> Text { "put-{@id}.{@kind.name}" }
pub fn Mark.path(self, folder: Path) -> Path { "{folder}/{@name()}" }

fn Mark.named(name: Str) -> Mark? {
  (id, kind) = (try name.strip_prefix("put-")).cut('.')
  mark = Mark { kind: try Kind.from_name(try kind), id: try Size.of(try id.to_int()) }
  if mark.name() == name { mark } else { none }
}

pub fn unfinished(id: Size) -> Mark { Mark { kind: :unfinished, id } }

pub fn list(folder: Path) -> List<Mark> { io.list_names(folder).filter_map(Mark.named) }

// Returns once the mark is durable. It has the catalog's permissions, since it's to take its place.
pub fn add(folder: Path, mark: Mark) {
  _ = io.create_new(mark.path(folder), "{folder}/catalog")
  io.sync(folder)
}

pub fn remove(folder: Path, mark: Mark) { io.remove(mark.path(folder)) }

// The names of a store's catalog and of its grids' files, which are ID.index, ID.blanks and
// ID.layerN in the folder grids/.
import ./tiles { Level }

pub const catalog_name = "catalog"
pub const grids_name = "grids"

// These can't use the constants. A path treats a name that's put into it as data, which changes how
// links are followed, and stops `io.make_folders` from syncing the store's own name.
pub fn catalog_path(store: Path) -> Path { "{store}/catalog" }
pub fn grids_path(store: Path) -> Path { "{store}/grids" }

pub fn index_name(id: Size) -> Text { "{id}.index" }
pub fn blanks_name(id: Size) -> Text { "{id}.blanks" }
pub fn layer_name(id: Size, level: Size) -> Text { "{id}.layer{level}" }

pub fn index_path(folder: Path, id: Size) -> Path { "{folder}/{index_name(id)}" }
pub fn blanks_path(folder: Path, id: Size) -> Path { "{folder}/{blanks_name(id)}" }

pub fn layer_path(folder: Path, id: Size, level: Size) -> Path {
  "{folder}/{layer_name(id, level)}"
}

pub type Kind = layer(Level) | blanks | index

// Returns none if the name isn't one that a grid's file could have.
pub fn kind_of(name: Str) -> Kind? {
  (number, ending) = name.cut('.')
  _ = try number.to_u64()
  if ending == "index" { return :index }
  if ending == "blanks" { return :blanks }
  level = try (try ending).strip_prefix("layer")
  :layer(try Level.of(try level.to_int()))
}

// The number in the name of a file that's found in grids/. A grid's id is always a Size, but anyone
// can put a file there, and one whose number is too large for an id still counts as a newer grid's.
pub type FileNumber = u64

// Returns none if the name isn't one that a grid's file could have.
pub fn number_of(name: Str) -> FileNumber? {
  _ = try kind_of(name)
  name.cut('.').0.to_u64()
}

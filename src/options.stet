// The command line.
import cli
import settings
import ./catalog { Name }
import ./formats { Format }
import ./grids { Fill, Shape }
import ./windows { Span }

// Stores grids of integers in layers, and frees space by dropping the finest.
pub data Options {
  store: cli.File,  // the store's folder
  command: Command,
}

pub type Command =
  // make a store
  | init(Init)
  // add a study, or change the accuracy that it requires
  | study(name: Name, Accuracy)
  // store a grid, and drop layers if it needs the room
  | put(study: Name, grid: Name, file: cli.FileOrDash, Put)
  // read a grid, and state its error on standard error
  | get(study: Name, grid: Name, Get)
  // drop layers to free at least this many bytes
  | shed(size: ByteCount, Trial)
  // change the room for grids, and drop layers to fit it
  | capacity(size: ByteCount, Trial)
  // move a grid to another study, or rename it
  | move(study: Name, grid: Name, new_study: Name, Move)
  // delete a whole grid
  | remove(study: Name, grid: Name)
  // list the studies and their grids
  | list
  // list a grid's layers, with the size of each and the error without it
  | show(study: Name, grid: Name)
  // read every grid, and report any that's damaged
  | verify

pub data Init {
  capacity: ByteCount,  // the room for grids, as in 500G or 2TiB
}

pub data Accuracy {
  accuracy: u64,  // the largest error that's allowed in any value
}

pub data Put {
  tile: TileSide = 128,   // the width and height of a tile
  format: Format = :csv,  // text with a line for each row, or raw little-endian integers
  shape: Shape?,          // the size that the input has to have
  fill: Fill?,            // the integer, or nan, that stands in the cells that have no value
  quiet: Bool,            // only report the layers that are dropped
}
  where format == :csv or shape is not none, "a raw format needs --shape",
    fill is not some(named) or format.can_hold(named), "that format can't hold that --fill"

pub data Get {
  tolerance: u64?,  // the largest error to accept. Without it, you get the best that's left
  rows: Span?,  // only these rows, counting from 0 and leaving out END
  columns: Span?,  // only these columns
  out: cli.File?,  // write here and not to standard output
  format: Format = :csv,  // text with a line for each row, or raw little-endian integers
  fill: Fill?,  // the integer, or nan, to write in blank cells in place of the grid's own fill
} where fill is not some(named) or format.can_hold(named), "that format can't hold that --fill"

pub data Move {
  new_name: Name?,  // the grid's new name. Without it, the grid keeps its name
}

pub data Trial {
  dry_run: Bool,  // only say what would be dropped
}

type TileSide = Int where 1 <= it <= 1 << 56

pub Options is cli.Cli { store as "STORE", command as "COMMAND" }
pub Init is cli.Cli { capacity as "--capacity SIZE" }
pub Accuracy is cli.Cli { accuracy as "--accuracy ERROR" }

pub Put is cli.Cli {
  tile as "--tile SIDE",
  format as "-f --format",
  shape as "--shape ROWSxCOLUMNS",
  fill as "--fill VALUE"
}

pub Move is cli.Cli { new_name as "--as NAME" }
pub Trial is cli.Cli { dry_run as "-n --dry-run" }

pub Get is cli.Cli {
  tolerance as "-t --tolerance ERROR",
  rows as "--rows START:END",
  columns as "--columns START:END",
  out as "-o --out FILE",
  format as "-f --format",
  fill as "--fill VALUE"
}

pub data ByteCount { bytes: Size }

pub ByteCount is Shown {
  fn text(self) -> Text { "{@bytes}" }
}

pub ByteCount is FromText {
  misfit = "must be a size, such as 4096, 500G or 2TiB"

  fn read(text: Str) -> ByteCount? {
    ByteCount { bytes: try Size.of(try settings.SizeBase.decimal.parse_size(text)) }
  }
}

import sim
import system { FakeDisk }
import ./samples

type Side = Int where 1 <= it <= 12

with Fs, Disk, FileInfo, FileControl = FakeDisk.new()

fn turn_here() -> Turn {
  io.make_folders("grids")
  for name in ["catalog", "put-7.unfinished", "put-7.latest"] { io.save("./{name}", "") }
  Turn.begin(".")
}

fn bytes_on_disk() -> Int { io.list("grids").sum(entry => entry.stat.size) }

// Each blank cell is given a value that would spoil its tile if it were used.
fn write(
  rows: [List<Int?>],
  tile_side: Positive,
  fill: Fill? = none,
  strip_cells: Positive = usual_strip_cells,
) -> Grid {
  turn = turn_here()
  var writer = Writer.new(turn, 7, rows[0].size, tile_side, fill)
  writer.record.strip_cells = strip_cells
  for y, row in rows {
    junk = if y % 2 == 0 { Int.min_value() } else { Int.max_value() }
    blank: List<Bool> = if fill is none { [] } else { row.map(cell => cell is none) }
    writer.add_row(row.map(cell => cell else junk), blank)
  }

  writer.finish()
}

// A blank cell is none.
fn rows_of(grid: Grid, skipped: Size, window: Window) -> List<List<Int?>> {
  var rows = List<List<Int?>>()
  Reader.open("grids", grid, skipped).each_row(window, (row, blank) => {
    expect blank.size == if grid.blanks is none { 0 } else { row.size }
    rows.push(List.filled_by(row.size, x => if blank.get(x) == true { none } else { some(row[x]) }))
  })

  rows
}

fn as_cells(rows: [List<Int>]) -> List<List<Int?>> {
  rows.map(row => row.map(value => some(value)))
}

fn any_span(size: Positive) -> Span {
  start = Sim.below(size)
  Span { start, end: start + 1 + Sim.below(size - start) }
}

fn check_every_depth(values: [List<Int>], tile_side: Positive) {
  rows = as_cells(values)
  grid = write(rows, tile_side)
  expect grid.bytes() == bytes_on_disk()
  expect rows_of(grid, 0, Window.whole(grid.shape)) == rows
  for level, layer in grid.layers {
    io.remove("grids/{layer_name(7, level)}")
    guesses = rows_of(grid, level + 1, Window.whole(grid.shape))
    expect samples.largest_cell_difference(guesses, rows) == layer.error_without
  }
}

test "at each depth the stated error is the largest error, with the finer files gone" (
  height: Side,
  width: Side,
  tile_side: Side,
  seed: u16,
) {
  check_every_depth(samples.field(height, width, seed), tile_side)
}

test "the stated error is the largest error, for values anywhere in 64 bits" (
  height: Side,
  width: Side,
  tile_side: Side,
  seed: u16,
) {
  check_every_depth(samples.harsh_field(height, width, seed), tile_side)
}

// Small tiles seldom compress, so it takes these to bring the entropy coder in.
type Overhang = Int where -1 <= it <= 8

test "the stated error is the largest error, with tiles of the usual size" (
  below: Overhang,
  beside: Overhang,
  seed: u16,
) {
  set_time_limit(120s)
  check_every_depth(samples.harsh_field(128 + below, 128 + beside, seed), 128)
}

test "one fill value, wherever it falls, is counted in the stated error" {
  fill = each(-2147483648, Int.min_value(), Int.max_value())
  var rows = List.filled_by(3, y => List.filled_by(3, x => 101_325_000 + 37 * x + 11 * y))
  rows[each(0..3)][each(0..3)] = fill
  check_every_depth(rows, 2)
}

fn check_any_window(grid: Grid, skipped: Size) {
  window = Window { rows: any_span(grid.shape.rows), columns: any_span(grid.shape.columns) }
  whole = rows_of(grid, skipped, Window.whole(grid.shape))
  expect rows_of(grid, skipped, window) == whole[window.rows.start..window.rows.end].map(
    row => copy row[window.columns.start..window.columns.end]
  )
}

test "a window is that part of the whole" (height: Side, width: Side, tile_side: Side, seed: u16) {
  sample = each(samples.field(height, width, seed), samples.harsh_field(height, width, seed))
  grid = write(as_cells(sample), tile_side)
  check_any_window(grid, Sim.below(grid.layers.size + 1))
}

test "a window doesn't read other tiles" {
  grid = write([[1, 2, 3, 4]], 2)
  edit file = Fs.files["grids/7.layer0"]
  file[0] ^= 1
  right = Window { rows: Span { start: 0, end: 1 }, columns: Span { start: 2, end: 4 } }
  expect rows_of(grid, 0, right) == [[3, 4]]
}

fn damaged_versions(good: [u8]) -> List<List<u8>> {
  var versions = [good + [0], copy good[..good.size - 1]].list()
  for at in 0..good.size {
    var bad = copy good
    bad[at] ^= 4
    versions.push(bad)
  }

  versions
}

test "a changed, missing or extra byte in any file is reported" {
  grid = write([[1, 200, 3], [40, 5, 6]], 2)
  name = each("7.index", "7.layer0", "7.layer1")
  expected: Damaged = if name == "7.index" { :wrong_index(7) } else { :corrupt(name) }
  for bad in damaged_versions(io.read("grids/{name}")) {
    Fs.files["grids/{name}"] = bad
    expect rows_of(grid, 0, Window.whole(grid.shape)) fails Damaged(damage) and damage == expected
  }
}

test "a file that's cut short under an open reader is reported" {
  grid = write([[1, 200, 3], [40, 5, 6]], 2)
  reader = Reader.open("grids", grid, 0)
  io.open_to_write("grids/7.layer1").resize(1)
  expect reader.each_row(Window.whole(grid.shape), (_, _) => {}) fails :corrupt("7.layer1")
}

test "a finished grid survives a power cut" {
  rows = as_cells(samples.field(5, 5, 1))
  grid = write(rows, 2)
  Disk.restart(each(0..10))
  expect rows_of(grid, 0, Window.whole(grid.shape)) == rows
}

test "at each depth just the blank cells are blank, and the others have the stated error" (
  height: Side,
  width: Side,
  tile_side: Side,
  seed: u16,
) {
  rows = samples.field_with_blanks(height, width, seed)
  grid = write(rows, tile_side, :nan, strip_cells: 1 + Sim.below(height * width + 1))
  expect grid.bytes() == bytes_on_disk()
  expect grid.blanks?.count == rows.sum(row => row.count(cell => cell is none))
  for skipped in 0..=grid.layers.size {
    whole = rows_of(grid, skipped, Window.whole(grid.shape))
    expect samples.largest_cell_difference(whole, rows) == grid.error_skipping(skipped)
    check_any_window(grid, skipped)
  }
}

const holed: List<List<Int?>> = [[1, none, 3], [40, 5, 6], [none, none, 7]]

test "a changed, missing or extra byte in the record of blank cells is reported, at any depth" {
  grid = write(holed, 2, :nan, strip_cells: 3 + 3 * each(0..3))
  for bad in damaged_versions(io.read("grids/7.blanks")) {
    Fs.files["grids/7.blanks"] = bad
    for skipped in 0..=grid.layers.size {
      expect rows_of(grid, skipped, Window.whole(grid.shape)) fails :corrupt("7.blanks")
    }
  }
}

test "a window doesn't read the blank cells of other strips" {
  grid = write(holed, 2, :nan, strip_cells: 6)
  edit file = Fs.files["grids/7.blanks"]
  file[0] ^= 1
  bottom = Window { rows: Span { start: 2, end: 3 }, columns: Span { start: 1, end: 3 } }
  expect rows_of(grid, 0, bottom) == [[none, 7]]
}

test "a finished grid's blank cells survive a power cut" {
  grid = write(holed, 2, :nan, strip_cells: 6)
  Disk.restart(each(0..10))
  expect rows_of(grid, 0, Window.whole(grid.shape)) == holed
}

test "a grid can't be read through the index of another that has the same values" {
  first = write([[5, 5]], 2)
  io.remove("grids/7.index")
  second = write([[5, 5]], 2)
  expect first.bytes() == second.bytes()
  expect rows_of(first, 0, Window.whole(first.shape)) fails :wrong_index(7)
}

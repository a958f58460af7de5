// Grids that are put or read with a fill.
import server/scenarios { CommandResult, read_file, read_file_bytes, run_command }
import ../samples
import ./harness {
  DropCount, bytes_on_disk, cells_text, failure, file, gauge_grid, grid_files_of_store, parse_cells,
  reading, small_grid, strata, with_full_store, with_store,
}

test "the reports count a grid's blank cells, and account for all of its bytes" with scenarios {
  with_store(() => {
    summary = "2x3, 3 of 3 layers, 117 bytes, exact, 2 blank as -9999"
    expect strata("put wing a - --fill -9999", gauge_grid) == "stored wing/a: {summary}\n"
    expect strata("list") == "117 of 1000000 bytes used\nwing: requires ±10\n  a: {summary}\n"
    expect bytes_on_disk() == 117
    expect strata("show wing a") == """
      wing/a: {summary}
        index: 63 bytes, always kept
        blanks: 45 bytes, always kept
        layer 2: 3 bytes, ±2000 without it, required
        layer 1: 3 bytes, ±128 without it, required
        layer 0: 3 bytes, ±8 without it, may be dropped

      """

    _ = strata("put wing b - --fill nan", small_grid)
    _ = strata("shed 6")
    expect strata("list").ends_with(" bytes, ±8, 0 blank as nan\n")
  })
}

test "a fill that's no integer or nan, or that the format can't hold, is a wrong command line"
    with scenarios {
  command = each("put wing b - --shape 1x1", "get wing a")
  options = each(
    "--fill 1.5",
    "--fill inf",
    "--fill ''",
    "--fill 9223372036854775808",
    "--fill 32768 -f i16",
    "--fill -32769 -f i16",
    "--fill 2147483648 -f i32",
    "--fill nan -f i16",
    "--fill nan -f i64",
  )
  with_full_store(() => {
    result = run_command("db {command} {options}")
    expect result.exit_code == 2 and result.stderr.contains("--fill") and result.stdout == ""
  })
}

test "the record of blank cells counts toward the capacity, and goes only with its grid"
    with scenarios {
  with_store(() => {
    _ = strata("study wing --accuracy 2000")
    _ = strata("put wing a - --fill -9999", gauge_grid)
    expect run_command("db capacity 107").exit_code == 1
    expect strata("capacity 108").ends_with("±2000\n108 of 108 bytes used\n")
    expect grid_files_of_store() == ["1.blanks", "1.index"]
    _ = strata("remove wing a")
    expect grid_files_of_store().is_empty()
  })
}

fn taken_fill(fill: Int) -> CommandResult {
  failure(
    1,
    "a cell that has a value would be written as the fill, {fill}: name another with --fill",
  )
}

test "get writes the grid's fill or another, but never one that a value would pass for"
    with scenarios {
  with_store(() => {
    expect strata("put wing a - --fill -9999 --quiet", gauge_grid) == ""
    expect run_command("db get wing a") == reading(gauge_grid, "3 of 3 layers: exact")
    expect run_command("db get wing a --tolerance 200") == taken_fill(-9999)
    expect run_command("db get wing a --tolerance 200 --fill nan")
      == reading("nan,-9999,-9999\n-6159,nan,-8975\n", "1 of 3 layers: ±128")

    // Only the window's values count, whether or not it has a blank cell.
    expect run_command("db get wing a -t 200 --rows 0:1 --columns 1:3") == taken_fill(-9999)
    expect strata("get wing a -t 200 --rows 1:2") == "-6159,-9999,-8975\n"

    expect run_command("db get wing a --fill -8893 -o out") == taken_fill(-8893)
    expect read_file("out") is none
  })
}

test "a grid with nan has a tile that's all blank, and reads back in any window" with scenarios {
  with_store(() => {
    text = "NaN\t-nan\t100000\t100015\nnan\tNAN\tnan\t100255\n"
    expect strata("put wing b - --fill nan --tile 2 --quiet", text) == ""
    expect strata("get wing b") == "nan,nan,100000,100015\nnan,nan,nan,100255\n"
    expect run_command("db get wing b --tolerance 8 --columns 1:4 --fill 0")
      == reading("0,100008,100008\n0,0,100248\n", "1 of 2 layers: ±8")
  })
}

test "a grid that's all blank has no layers, and is exact" with scenarios {
  with_store(() => {
    expect strata("put wing a - --fill nan", "nan,nan\n")
      .ends_with(" bytes, exact, 2 blank as nan\n")
    expect run_command("db get wing a -t 0") == reading("nan,nan\n", "0 of 0 layers: exact")
    expect strata("get wing a --fill 0") == "0,0\n"
  })
}

test "a grid with no fill may be read with one, unless a value equals it" with scenarios {
  with_full_store(() => {
    expect strata("get wing a --fill {each("nan", "0")}") == small_grid
    expect run_command("db get wing a --fill 100015") == taken_fill(100015)
  })
}

test "a format that can't hold the grid's fill needs another, even if no cell is blank"
    with scenarios {
  (fill, format) = each(("nan", "i64"), ("nan", "i16"), ("32768", "i16"), ("-2147483649", "i32"))
  with_store(() => {
    _ = strata("put wing a - --fill {fill}", "1\n{each(fill, "2")}\n")
    expect run_command("db get wing a -f {format} {each("", "-o out")}")
      == failure(1, "the grid's fill, {fill}, doesn't fit in an {format}: name another with --fill")
    expect read_file_bytes("out") is none
    _ = strata("get wing a -f {format} --fill -1")
  })
}

test "a raw grid's fill may be either end of its format" with scenarios {
  (format, size, highest) =
    each(("i16", 2, 32767), ("i32", 4, 2147483647), ("i64", 8, Int.max_value()))
  fill = each(highest, -highest - 1)
  raw = [fill, 5, -2, fill].flat_map(value => copy u64.wrap(value).le_bytes()[..size])
  with_store(() => {
    _ = strata("put wing a - -f {format} --shape 2x2 --fill {fill}", raw)
    expect run_command("db get wing a --fill nan")
      == reading("nan,5\n-2,nan\n", "1 of 1 layer: exact")
    _ = strata("get wing a -f {format} -o out")
    expect file("out") == raw
  })
}

test "only the fill has to fit the format in a blank cell, whatever its neighbors are"
    with scenarios {
  with_store(() => {
    _ = strata("put wing a - --fill -1", "-1,9999999\n")
    _ = strata("get wing a --columns 0:1 -f i16 -o out")
    expect file("out") == [0xff, 0xff]
  })
}

// The other fill is one of the values that are read back, or just beside one.
test "after any drops and at any tolerance, the fill is in just the blank cells or get fails" (
  seed: u16,
  drops: DropCount,
  tolerance: u64,
  pick: u8,
) with scenarios {
  set_time_limit(120s)
  rows = samples.field_with_blanks(5, 7, seed)
  with_store(() => {
    _ = strata("study wing --accuracy {u64.max_value()}")
    _ = strata("put wing a - --fill nan --tile 3", cells_text(rows, "nan"))
    expect strata("get wing a") == cells_text(rows, "nan")
    for _ in 0..drops { _ = run_command("db shed 1") }
    for get in ["db get wing a", "db get wing a -t {tolerance}"] {
      result = run_command(get)
      if result.stderr.contains("has lost layers") { continue }
      cells = parse_cells(result.stdout)
      error = samples.largest_cell_difference(cells, rows)
      expect result.stderr.ends_with(if error == 0 { ": exact\n" } else { ": ±{error}\n" })

      fill = (cells[pick % 5][pick % 7] else 0) +% Int(pick % 2)
      expected = if cells.find_where(row => row.has(fill)) is some(y) {
        stdout = if y == 0 { "" } else { cells_text(cells[..y], "{fill}") }
        CommandResult { ..taken_fill(fill), stdout }
      } else {
        CommandResult { ..result, stdout: cells_text(cells, "{fill}") }
      }

      expect run_command("{get} --fill {fill}") == expected
    }
  })
}

test "a fill doesn't hold back a drop, though it would as a value" with scenarios {
  with_store(() => {
    _ = strata("put wing a - --fill -9999", "100000,-9999,100015\n")
    expect strata("shed 1").starts_with("dropped layer 0 of wing/a: 2 bytes, exact -> ±8\n")
    expect run_command("db get wing a") == reading("100008,-9999,100008\n", "0 of 1 layer: ±8")
  })
}

// Stores that earlier builds wrote.
import server/scenarios { run_command }
import ../samples
import ./harness {
  cells_text, failure, gauge_grid, grid_files_of_store, parse_cells, parse_rows, small_grid, strata,
  with_tool, write_files,
}

// An earlier build wrote this store. Never write it again: if the format changes, add another.
const earlier_store = embed "../../test/stores/format-1/"

fn with_embedded_store(files: [(Str, [u8])], scene: fn()) {
  with_tool(() => {
    write_files("db", files.map(((name, contents)) => (copy name, copy contents)))
    scene()
  })
}

// Its grid wing/slope has lost a layer, and the others are as they were put.
fn check_earlier_grids(slope_error: u64) {
  slope = List.filled_by(40, y => {
    List.filled_by(50, x => 101_325_000 + 37 * x - 11 * y + x * y / 9)
  })

  var filled = List.filled_by(21, y => List.filled_by(35, x => 500 * x + y * y))
  filled[2][3] = -2147483648
  result = run_command("db get wing slope")
  expect result.stderr.ends_with(": ±{slope_error}\n")
  expect samples.largest_difference(parse_rows(result.stdout), slope) == slope_error
  expect parse_rows(strata("get höhe filled")) == filled
  expect strata("get höhe ends") == "-9223372036854775808,0\n9223372036854775807,-1\n"
  expect strata("get höhe flat") == "5,5\n"
}

test "a store that was written earlier still reads back" with scenarios {
  with_embedded_store(earlier_store, () => {
    expect strata("list") == """
      2672 of 1000000 bytes used
      wing: requires ±10
        slope: 40x50, 2 of 3 layers, 934 bytes, ±8
      höhe: requires ±0
        filled: 21x35, 8 of 8 layers, 1394 bytes, exact
        ends: 2x2, 16 of 16 layers, 320 bytes, exact
        flat: 1x2, 0 of 0 layers, 24 bytes, exact

      """
    _ = strata("verify")
    check_earlier_grids(8)
  })
}

test "a store that was written earlier can be changed, and loses only what's dropped"
    with scenarios {
  with_embedded_store(earlier_store, () => {
    kept = grid_files_of_store().filter(name => name != "1.layer1")
    _ = strata("study wing --accuracy 128")
    expect strata("shed 1").starts_with("dropped layer 1 of wing/slope: 506 bytes, ±8 -> ±128\n")
    _ = strata("put wing new -", "7\n")
    expect grid_files_of_store() == kept + ["6.index"]
    check_earlier_grids(128)
  })
}

test "a store that was written earlier takes a grid with blank cells" with scenarios {
  with_embedded_store(earlier_store, () => {
    _ = strata("put wing gauge - --fill -9999", gauge_grid)
    expect strata("get wing gauge") == gauge_grid
    _ = strata("verify")
    check_earlier_grids(8)
  })
}

test "a grid that was stored earlier can be moved" with scenarios {
  with_embedded_store(earlier_store, () => {
    expect run_command("db move wing slope höhe")
      == failure(1, "grid slope of study wing has lost layers, and is off by up to 8")
    expect strata("move höhe flat wing --as 'flach/groß 1'")
      == "moved höhe/flat to wing/flach/groß 1: 1x2, 0 of 0 layers, 24 bytes, exact\n"
    _ = strata("move wing 'flach/groß 1' höhe --as flat")
    check_earlier_grids(8)
  })
}

// The first build that knew of blank cells wrote this store. Never write it again.
const earlier_store_with_blanks = embed "../../test/stores/format-2/"

test "blank cells that were stored earlier still read back" with scenarios {
  body = List.filled_by(60, y => List.filled_by(50, x => {
    if (x - 25).pow(2) + (y - 30).pow(2) < 400 { none } else { some(-20000 + 37 * x - 11 * y) }
  }))

  with_embedded_store(earlier_store_with_blanks, () => {
    expect strata("list") == """
      2421 of 1000000 bytes used
      wing: requires ±10
        body: 60x50, 2 of 3 layers, 2337 bytes, ±8, 1245 blank as -9999
        holes: 2x2, 1 of 1 layer, 84 bytes, exact, 2 blank as nan

      """
    cells = parse_cells(strata("get wing body --fill nan"))
    expect samples.largest_cell_difference(cells, body) == 8
    expect strata("get wing body") == cells_text(cells, "-9999")
    expect strata("get wing holes") == "nan,1\n2,nan\n"
  })
}

// The first build that gave grids tags wrote this store, and was killed while it removed a second
// grid. Never write it again.
const earlier_store_with_tags = embed "../../test/stores/format-3/"

test "a tagged grid that was stored earlier reads back, and a removed one is cleared"
    with scenarios {
  with_embedded_store(earlier_store_with_tags, () => {
    expect strata("get wing a") == small_grid and grid_files_of_store().has("2.index")
    _ = strata("verify")
    _ = strata("shed 1")
    expect grid_files_of_store() == ["1.index", "1.layer1", "1.layer2"]
  })
}

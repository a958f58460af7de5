// Moving and renaming a grid.
import server/scenarios { CommandResult, remove_file, run_command }
import ../samples
import ./harness {
  DropCount, bytes_on_disk, cells_text, failure, fill_disk, gauge_grid, grid_files_of_store,
  reading, small_grid, store_contents, strata, with_full_store, with_store, with_tool,
}

test "a moved grid follows its new study's accuracy, and its old study stays" with scenarios {
  with_tool(() => {
    _ = strata("init --capacity 1M")
    _ = strata("study inbox --accuracy 0")
    _ = strata("study wing --accuracy 10")
    _ = strata("put inbox a -", small_grid)
    expect run_command("db move inbox a tail") == failure(1, "there's no study tail")
    expect strata("move inbox a wing --as run-1")
      == "moved inbox/a to wing/run-1: 2x3, 3 of 3 layers, 73 bytes, exact\n"
    expect strata("shed 1")
      == "dropped layer 0 of wing/run-1: 3 bytes, exact -> ±8\n70 of 1000000 bytes used\n"
    expect strata("list") == """
      70 of 1000000 bytes used
      inbox: requires ±0
      wing: requires ±10
        run-1: 2x3, 2 of 3 layers, 70 bytes, ±8

      """
  })
}

test "a move keeps the grid's name, reports its blank cells and frees its old place"
    with scenarios {
  with_store(() => {
    _ = strata("study tail --accuracy 0")
    _ = strata("put wing a - --fill -9999", gauge_grid)
    expect strata("move wing a tail")
      == "moved wing/a to tail/a: 2x3, 3 of 3 layers, 117 bytes, exact, 2 blank as -9999\n"
    expect run_command("db get wing a") == failure(1, "study wing has no grid a")
    expect run_command("db shed 1")
      == failure(1, "the studies' accuracy allows freeing 0 bytes, of the 1 needed")
    _ = strata("put wing a -", small_grid)
    _ = strata("remove wing a")
    expect strata("get tail a") == gauge_grid
  })
}

test "a moved or renamed grid is listed last, but keeps its age for ties" with scenarios {
  study = each("wing", "tail")
  with_store(() => {
    _ = strata("study tail --accuracy 10")
    for grid in ["{study} a", "wing b", "wing c"] { _ = strata("put {grid} -", small_grid) }
    _ = strata("move {study} a wing --as oldest")
    expect strata("verify") == "wing/b: sound\nwing/c: sound\nwing/oldest: sound\n"
    expect strata("list").lines()[1..].map(line => copy line.cut(':').0)
      == ["wing", "  b", "  c", "  oldest", "tail"]
    expect strata("shed 1").starts_with("dropped layer 0 of wing/oldest:")
  })
}

table RefusedMove | arguments: Str       | message: Str {
  no_old_study    | "nose z fin"         | "there's no study nose"
  no_grid         | "wing z fin"         | "study wing has no grid z"
  no_new_study    | "wing a fin"         | "there's no study fin"
  taken           | "wing a tail"        | "study tail already has a grid a"
  taken_as        | "wing a wing --as b" | "study wing already has a grid b"
  own_name        | "wing a wing"        | "study wing already has a grid a"
  own_name_as     | "wing a wing --as a" | "study wing already has a grid a"
  too_coarse      | "wing a tail --as c" | "grid a of study wing has lost layers, and is off by up to 8"
}

test "a move that's refused changes nothing" with scenarios {
  case = each(RefusedMove.all)
  with_store(() => {
    _ = strata("study tail --accuracy 7")
    for grid in ["wing a", "wing b", "tail a"] { _ = strata("put {grid} -", small_grid) }
    _ = strata("shed 1")
    before = store_contents()
    expect run_command("db move {case.arguments}") == failure(1, case.message)
    expect store_contents() == before
  })
}

test "a grid that has lost layers moves to a study whose accuracy it just meets" with scenarios {
  with_full_store(() => {
    _ = strata("study tail --accuracy 8")
    _ = strata("shed 1")
    expect strata("move wing a tail")
      == "moved wing/a to tail/a: 2x3, 2 of 3 layers, 70 bytes, ±8\n"
  })
}

test "a move's names follow the rules for names" with scenarios {
  arguments = each("wing --as ''", "wing --as 'b\tc'", "wing --as", "''", "")
  with_full_store(() => {
    expect run_command("db move wing a {arguments}").exit_code == 2
  })
}

// Returns what get gives with no tolerance, with this one, and with one for each depth of layer.
fn readings(grid: Str, tolerance: u64) -> List<CommandResult> {
  depths = List.filled_by(16, level => "-t {u64(8) << (4 * level)}")
  (depths + ["", "-t 0", "-t {tolerance}"]).map(option => run_command("db get {grid} {option}"))
}

test "after any drops, a move changes no grid's readings, and no file but the catalog" (
  seed: u16,
  drops: DropCount,
  tolerance: u64,
  is_rename: Bool,
) with scenarios {
  set_time_limit(120s)
  fill = ["nan", "-9999"][seed % 2]
  new_study = if is_rename { "wing" } else { "tail" }
  with_store(() => {
    for study in ["wing", "tail"] { _ = strata("study {study} --accuracy {u64.max_value()}") }
    text = cells_text(samples.field_with_blanks(5, 7, seed), fill)
    _ = strata("put wing a - --fill {fill} --tile 3", text)
    for _ in 0..drops { _ = run_command("db shed 1") }
    _ = strata("put tail a -", small_grid)
    _ = strata("capacity {bytes_on_disk()}")
    before = readings("wing a", tolerance)
    files = store_contents().filter(((name, _)) => name != "catalog")

    _ = strata("move wing a {new_study} --as b")
    expect readings("{new_study} b", tolerance) == before
    expect run_command("db get tail a") == reading(small_grid, "3 of 3 layers: exact")
    expect store_contents().filter(((name, _)) => name != "catalog") == files
    expect strata("list").starts_with("{bytes_on_disk()} of {bytes_on_disk()} bytes used\n")
  })
}

test "a move needs neither the grid's files nor room on the disk" with scenarios {
  with_full_store(() => {
    for name in grid_files_of_store() { remove_file("db/grids/{name}") }
    fill_disk()
    _ = strata("move wing a wing --as a-longer-name")
    expect run_command("db verify").exit_code == 4
    fill_disk()
    _ = strata("remove wing a-longer-name")
  })
}

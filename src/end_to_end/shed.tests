// Freeing space, and the errors that are stated afterward.
import server/scenarios { run_command }
import ../samples
import ./harness {
  bytes_on_disk, failure, grid_files_of_store, parse_rows, strata, with_full_store, with_tool,
}

test "shed frees what it's asked for, or nothing" with scenarios {
  with_full_store(() => {
    before = strata("list")
    expect run_command("db shed 4")
      == failure(1, "the studies' accuracy allows freeing 3 bytes, of the 4 needed")
    report = "dropped layer 0 of wing/a: 3 bytes, exact -> ±8\n70 of 140 bytes used\n"
    expect strata("shed 3 --dry-run") == "{report}this was a dry run, so nothing has changed\n"
    expect strata("list") == before
    expect strata("shed 3") == report
    expect grid_files_of_store() == ["1.index", "1.layer1", "1.layer2"]
    expect run_command("db study wing --accuracy 7")
      == failure(1, "grid a of study wing has lost layers, and is off by up to 8")
  })
}

test "a smaller capacity drops layers, and a larger one doesn't bring them back" with scenarios {
  with_full_store(() => {
    expect strata("capacity 73") == "73 of 73 bytes used\n"
    expect run_command("db capacity 69").exit_code == 1
    expect strata("capacity 72").ends_with("±8\n70 of 72 bytes used\n")
    expect strata("capacity 1KiB") == "70 of 1024 bytes used\n"
  })
}

test "show lists a grid's layers, coarsest first" with scenarios {
  with_full_store(() => {
    _ = strata("shed 1")
    _ = strata("study wing --accuracy 128")
    expect strata("show wing a") == """
      wing/a: 2x3, 2 of 3 layers, 70 bytes, ±8
        index: 64 bytes, always kept
        layer 2: 3 bytes, ±2000 without it, required
        layer 1: 3 bytes, ±128 without it, may be dropped
        layer 0: 3 bytes, ±8 without it, dropped

      """
  })
}

test "a dry run and a refusal after a put's drops leave both grids their other layers"
    with scenarios {
  with_full_store(() => {
    _ = strata("study wing --accuracy 128")
    expect strata("put wing b in") == """
      dropped layer 0 of wing/a: 3 bytes, exact -> ±8
      dropped layer 0 of wing/b: 3 bytes, exact -> ±8
      stored wing/b: 2x3, 2 of 3 layers, 70 bytes, ±8

      """
    expect strata("capacity 137 --dry-run") == """
      dropped layer 1 of wing/a: 3 bytes, ±8 -> ±128
      137 of 137 bytes used
      this was a dry run, so nothing has changed

      """
    expect run_command("db study wing --accuracy 7")
      == failure(1, "grid a of study wing has lost layers, and is off by up to 8")
    expect strata("show wing a") == """
      wing/a: 2x3, 2 of 3 layers, 70 bytes, ±8
        index: 64 bytes, always kept
        layer 2: 3 bytes, ±2000 without it, required
        layer 1: 3 bytes, ±128 without it, may be dropped
        layer 0: 3 bytes, ±8 without it, dropped

      """
    expect run_command("db get wing a --tolerance 7")
      == failure(1, "that grid has lost layers, and the best that's left is ±8")
    expect grid_files_of_store()
      == ["1.index", "1.layer1", "1.layer2", "2.index", "2.layer1", "2.layer2"]
  })
}

test "remove deletes a grid's files, and frees its name" with scenarios {
  with_full_store(() => {
    _ = strata("remove wing a")
    expect grid_files_of_store().is_empty()
    expect run_command("db remove wing a") == failure(1, "study wing has no grid a")
    _ = strata("put wing a -", "1\n")
    expect grid_files_of_store() == ["2.index"]
  })
}

type Slot = Int where 0 <= it < 4  // Slot n is the grid gn, in the study s0 or s1.

type Step =
  | put(Slot, seed: u8)
  | move(from: Slot, to: Slot)
  | remove(Slot)
  | accuracy(Slot, u16)
  | shed(u8)
  | capacity(u8)

type Steps = List<Step> where it.size <= 12

fn place(slot: Int) -> Text { "s{slot % 2} g{slot}" }

// Returns the size of the last layer that each grid is reported to have lost.
fn last_losses(report: Str) -> Map<Text, Int> {
  var sizes = Map<Text, Int>()
  for line in report.lines() {
    if line.words().list() is ["dropped", "layer", _, "of", grid, size, ..] {
      sizes[grid] = size.to_int() else panic("it's a number")
    }
  }

  sizes
}

// This knows nothing of layers. It remembers what was put, and measures what comes back.
test "after any commands, each grid is off by just what's stated, within its study's accuracy" (
  steps: Steps,
) with scenarios {
  set_time_limit(120s)
  with_tool(() => {
    var originals = Map<Int, List<List<Int>>>(), accuracy = [10, 3000], capacity = 1500
    _ = strata("init --capacity {capacity}")
    for study, required in accuracy { _ = strata("study s{study} --accuracy {required}") }
    for step in steps {
      before = strata("list")
      var rows = List<List<Int>>()
      if step is :put(_, seed) { rows = samples.field(12, 12, seed) }
      arguments = match step {
        :put(slot, _) => "put {place(slot)} - --tile 8"
        :move(from, to) => "move {place(from)} s{to % 2} --as g{to}"
        :remove(slot) => "remove {place(slot)}"
        :accuracy(slot, required) => "study s{slot % 2} --accuracy {required}"
        :shed(size) => "shed {size}"
        :capacity(size) => "capacity {Int(size) * 8}"
      }

      input = rows.map(row => row.map(value => "{value}").join(",") + "\n").join("")
      used_before = bytes_on_disk()
      outcome = run_command("db {arguments}", input)
      if outcome.exit_code != 0 {
        expect outcome.exit_code == 1 and strata("list") == before
        continue
      }

      match step {
        :put(slot, _) => originals[slot] = rows
        :move(from, to) => {
          expect not originals.has(to)
          moved = originals.swap_remove(from) else panic("only a grid that's there can move")
          originals[to] = moved
        }
        :remove(slot) => _ = originals.swap_remove(slot)
        :accuracy(slot, required) => accuracy[slot % 2] = required
        :shed(_) => {}
        :capacity(size) => capacity = Int(size) * 8
      }

      used = bytes_on_disk()
      limit = if step is :shed(size) { used_before - size } else { capacity }
      expect used <= limit and last_losses(outcome.stdout).all((_, bytes) => used + bytes > limit)
      expect used <= capacity and strata("list").starts_with("{used} of {capacity} bytes")
      for slot, original in originals {
        result = run_command("db get {place(slot)}")
        error = samples.largest_difference(parse_rows(result.stdout), original)
        expect result.stderr.ends_with(if error == 0 { ": exact\n" } else { ": ±{error}\n" })
        expect error <= u64(accuracy[slot % 2])
      }
    }
  })
}

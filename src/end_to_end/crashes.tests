// Kills, power cuts and a failing disk, and how the next change clears up after them.
import server/scenarios { CommandResult, check_all_or_nothing, run_command, write_file }
import ./harness {
  bytes_on_disk, failure, file, gauge_grid, grid_files_of_store, kill_put, reads_of_both_grids,
  reads_of_both_studies, restore, small_grid, store_contents, strata, with_full_store, with_store,
  with_tool, working_state, write_files,
}

test "whatever fails, a store is made or it isn't" with scenarios {
  with_tool(() => check_all_or_nothing("db init --capacity 1M", reads: ["db list"]))
}

// It holds the new grid's random tag.
const random_mark: List<Text> = ["db/put-2.latest"]

test "whatever fails, a put and its drops happen together or not at all" with scenarios {
  with_full_store(
    () => check_all_or_nothing(
      "db put wing b in",
      reads: reads_of_both_grids,
      ignored_files: random_mark,
    )
  )
}

test "whatever fails, space is freed whole or not at all" with scenarios {
  command = each("db capacity 67", "db remove wing a")
  with_full_store(() => {
    _ = strata("study wing --accuracy 200")
    check_all_or_nothing(command, reads: reads_of_both_grids)
  })
}

test "whatever fails, a grid with blank cells is stored or removed whole or not at all"
    with scenarios {
  with_store(() => {
    write_file("in", gauge_grid)
    _ = strata("put wing a in --fill -9999")
    command = each("db put wing b in --fill -9999", "db remove wing a")
    check_all_or_nothing(command, reads: reads_of_both_grids, ignored_files: random_mark)
  })
}

test "whatever fails, a grid is in just one of its two places" with scenarios {
  with_full_store(() => {
    _ = strata("study tail --accuracy 0")
    check_all_or_nothing("db move wing a tail", reads: reads_of_both_studies)
  })
}

// Runs a command once for each change that it makes to the disk, with that one failing. Each run
// starts from the store as it is now.
fn with_each_failure(command: Str, check: fn(CommandResult)) {
  backup = store_contents()
  var passed = 0
  loop {
    restore(backup)
    scenarios.main_host().edit_disk((edit disk) => disk.failing_changes = [passed])
    result = run_command("db {command}")
    unused = scenarios.main_host().edit_disk((edit disk) => disk.failing_changes.pop())
    if unused is not none { return }
    check(result)
    passed += 1
  }
}

test "a put reports its drops even if it can't delete their files" with scenarios {
  with_full_store(() => {
    var results = List<CommandResult>()
    with_each_failure("put wing b in", result => results.push(result))
    expect results.first_where(result => result.stderr.contains("1.layer0")) == CommandResult {
      ..failure(
        3,
        "the change was made, but old files remain until the next one: "
          + `"db/grids/1.layer0": the system reported an error`,
      ),
      stdout: """
        dropped layer 0 of wing/a: 3 bytes, exact -> ±8
        dropped layer 0 of wing/b: 3 bytes, exact -> ±8
        stored wing/b: 2x3, 2 of 3 layers, 70 bytes, ±8

        """,
    }
  })
}

test "whatever fails, a command prints its report just if its change is made" with scenarios {
  command = each(
    "put wing b in",
    "put wing b in --quiet",
    "shed 1",
    "capacity 72",
    "move wing a wing --as b",
    "remove wing a",
  )
  with_full_store(() => {
    (backup, before) = (store_contents(), strata("list"))
    report = strata(command)
    restore(backup)
    with_each_failure(command, result => {
      is_made = strata("list") != before
      expect result.stdout == if is_made { report } else { "" }
      expect result.exit_code == 3 or (result.exit_code == 0 and is_made)
      expect is_made or not result.stderr.contains("was made")
      expect not result.stderr.has('\\')
    })
  })
}

test "a change clears away an unfinished put, and nobody else's files" with scenarios {
  with_store(() => {
    _ = kill_put()
    for name in ["1.index", "1.layer7", "notes.index"] { write_file("db/grids/{name}", "left") }
    _ = strata("put wing flat -", "5,5\n")
    expect grid_files_of_store() == ["1.index", "notes.index"]
  })
}

test "whatever fails while a killed put is cleared, the next change finishes that" with scenarios {
  with_full_store(() => {
    before = grid_files_of_store()
    _ = kill_put()
    simulate(() => { _ = run_command("db study wing --accuracy 11") })
    if each(false, true) { scenarios.power_loss() }

    _ = strata("verify")
    _ = strata("study wing --accuracy 12")
    expect grid_files_of_store() == before
  })
}

test "a put's index is cleared even if a power cut has only zeroed its last bytes" with scenarios {
  with_store(() => {
    before = store_contents()
    _ = strata("put wing a -", small_grid)
    index = file("db/grids/1.index")
    write_files("db", before)
    write_file("db/put-1.unfinished", "")
    write_file("db/grids/1.index", index[..index.size - 2] + [0, 0])
    expect working_state("db") is not none and store_contents() == before
  })
}

test "whatever fails in two changes running, the next clears what they left" with scenarios {
  set_time_limit(120s)
  command = each("remove wing a", "shed 6", "put wing b in --fill -9999")
  with_store(() => {
    write_file("in", gauge_grid)
    for step in ["study wing --accuracy 200", "capacity 225", "put wing a in --fill -9999"] {
      _ = strata(step)
    }

    simulate(() => {
      _ = run_command("db {command}")
      _ = run_command("db study tail --accuracy 1")
    })

    if each(false, true) { scenarios.power_loss() }
    _ = strata("verify")
    _ = strata("study tail --accuracy 2")

    // This may bring back a dropped layer that a killed command had deleted.
    scenarios.power_loss()
    _ = strata("study tail --accuracy 3")
    expect strata("list").starts_with("{bytes_on_disk()} of 225 bytes")
  })
}

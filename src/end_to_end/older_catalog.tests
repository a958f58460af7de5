// A catalog that has been put back from before some grid was stored or moved.
import server/scenarios { CommandResult, remove_file, run_command, write_file }
import ./harness {
  StepsBack, count_back, failure, file, files_in, gauge_grid, grid_files_of_store, kill_put,
  result_of, small_grid, stalled_put, store_contents, strata, with_full_store, with_store,
  write_files,
}

fn older(first_unknown: Int) -> CommandResult {
  failure(
    4,
    "the catalog is older than the grids, and their files from number {first_unknown} on are "
      + "unknown to it: put the right catalog back, or move those files out of grids/",
  )
}

// The catalog lists only the grid a, though the `newer` ones have been stored since. The scene is
// given the right catalog.
fn with_older_catalog(newer: [Str], scene: fn([u8])) {
  with_store(() => {
    write_file("in", small_grid)
    _ = strata("put wing a in")
    backup = file("db/catalog")
    for name in newer { _ = strata("put wing {name} in") }
    right = file("db/catalog")
    write_file("db/catalog", backup)
    scene(right)
  })
}

test "an older catalog stops every change, until the right one is back" with scenarios {
  newer = ["b", "c"].first_items(each(1, 2))
  command = each(
    "remove wing nosuch",
    "remove wing a",
    "put wing d in",
    "move wing a wing --as d",
    "shed 1",
    "capacity 2M",
    "study tail --accuracy 1",
  )
  with_older_catalog(newer, right => {
    before = store_contents()
    expect run_command("db {command}") == older(2)
    expect store_contents() == before
    expect run_command("db verify") == CommandResult { ..older(2), stdout: "wing/a: sound\n" }

    write_file("db/catalog", right)
    _ = strata("verify")
    expect run_command("db {command}").exit_code == Int(command == "remove wing nosuch")
    for name in newer { expect strata("get wing {name} -t 8").lines().size == 2 }
  })
}

test "under an older catalog, reading and dry runs work as before" with scenarios {
  command = each("get wing a", "list", "show wing a", "shed 1 --dry-run", "capacity 72 --dry-run")
  with_older_catalog(["b"], _ => {
    result = run_command("db {command}")
    for name in grid_files_of_store().filter(name => name.starts_with("2.")) {
      remove_file("db/grids/{name}")
    }

    expect result.exit_code == 0 and result == run_command("db {command}")
  })
}

// They may be what a killed put of an earlier build left, or a grid that it stored.
test "files that no put has marked are kept, until they're moved away" with scenarios {
  name = each("2.index", "2.layer0", "7.layer15", "18446744073709551615.index")
  with_full_store(() => {
    write_file("db/grids/{name}", "a newer grid\n")
    before = store_contents()
    expect run_command("db remove wing a") == older(2)
    expect run_command("db verify") == CommandResult { ..older(2), stdout: "wing/a: sound\n" }
    expect store_contents() == before

    remove_file("db/grids/{name}")
    _ = strata("verify")
    _ = strata("remove wing a")
  })
}

test "verify reports a damaged grid as well as an older catalog" with scenarios {
  with_older_catalog(["b"], _ => {
    remove_file("db/grids/1.index")
    expect run_command("db verify")
      == CommandResult { ..older(2), stdout: "wing/a: the file db/grids/1.index is missing\n" }
  })
}

test "a catalog from before a move puts the grid back, with its files" with scenarios {
  with_full_store(() => {
    backup = file("db/catalog")
    _ = strata("move wing a wing --as b")
    write_file("db/catalog", backup)
    _ = strata("study wing --accuracy 0")
    expect strata("get wing a") == small_grid
  })
}

test "a running put isn't damage, and a catalog that's copied meanwhile is older" with scenarios {
  with_store(() => {
    process = stalled_put("a")
    expect not grid_files_of_store().is_empty() and strata("verify") == ""
    backup = file("db/catalog")
    process.close_input()
    expect process.wait_for_exit(1s) == 0
    write_file("db/catalog", backup)
    expect run_command("db study wing --accuracy 1") == older(1)
  })
}

test "a put that fails deletes nothing if the catalog went back while it ran" with scenarios {
  with_older_catalog(["b"], right => {
    backup = file("db/catalog")
    write_file("db/catalog", right)
    process = stalled_put("c")
    write_file("db/catalog", backup)
    before = store_contents()
    process.type_text("oops\n")
    expect process.wait_for_exit(1s) == 1 and store_contents() == before
  })
}

test "a backup from the middle of a put, copied over the store, doesn't delete that grid"
    with scenarios {
  with_store(() => {
    put = stalled_put("a")
    backup = store_contents()
    put.close_input()
    expect result_of(put).exit_code == 0
    write_files("db", backup)
    before = store_contents()
    expect run_command("db remove wing nosuch") == older(1) and store_contents() == before
  })
}

test "whatever fails, a put's grid is either cleared away or safe from an older catalog"
    with scenarios {
  with_full_store(() => {
    backup = file("db/catalog")
    _ = strata("capacity 1M")
    before = files_in("db")
    var exit_code = 1

    // A power cut may undo a put that was killed before its last sync. So it comes before the test
    // looks for the grid, or not at all.
    is_cut = each(false, true)
    simulate(except: if is_cut { [] } else { [:power_loss] }, () => {
      exit_code = run_command("db put wing b in").exit_code
    })

    if is_cut { scenarios.power_loss() }
    is_stored = strata("verify").contains("wing/b")
    expect is_stored or exit_code != 0
    write_file("db/catalog", backup)
    if is_stored {
      expect run_command("db study wing --accuracy 11") == older(2)
    } else {
      _ = strata("study wing --accuracy 11")
      expect files_in("db") == before
    }
  })
}

test "a record of blank cells is cleared with a put that's refused, and safe from an older catalog"
    with scenarios {
  with_store(() => {
    backup = file("db/catalog")
    _ = strata("capacity 100")
    expect run_command("db put wing a - --fill -9999", gauge_grid).exit_code == 1
    expect grid_files_of_store().is_empty()

    _ = strata("capacity 1M")
    _ = strata("put wing a - --fill nan", "nan\n")
    remove_file("db/grids/1.index")
    write_file("db/catalog", backup)
    expect run_command("db study wing --accuracy 1") == older(1)
    expect grid_files_of_store() == ["1.blanks"]
  })
}

// `remove` counts back through the grids, and `restore` through the catalogs. `move_away` takes the
// files that are newer than the catalog.
type Mishap = put | killed_put | remove(StepsBack) | shed | restore(StepsBack) | move_away
type Mishaps = List<Mishap> where it.size <= 14

// This knows nothing of the grids' numbers. It remembers when each file and each catalog was made.
fn check_history(mishaps: [Mishap]) {
  with_store(() => {
    var catalogs = [(0, file("db/catalog"))].list(), saved_at = 0, stored_at = Map<Text, Int>()
    var names = [copy "nosuch"].list()
    for step, mishap in mishaps {
      now = step + 1
      stored_at.retain((name, _) => grid_files_of_store().has(name))
      newer = stored_at.keys().filter(name => stored_at[name] > saved_at)
      verified = run_command("db verify")
      expect verified.stderr.contains("older") == not newer.is_empty()

      before = store_contents()
      outcome = match mishap {
        :put => run_command("db put wing g{now} -", small_grid)
        :killed_put => kill_put()
        :remove(back) => run_command("db remove wing {count_back(names, back)}")
        :shed => run_command("db shed 1")
        :restore(back) => {
          (time, contents) = count_back(catalogs, back)
          saved_at = time
          write_file("db/catalog", contents)
          continue
        }
        :move_away => {
          for name in newer { remove_file("db/grids/{name}") }
          continue
        }
      }

      if not newer.is_empty() {
        expect store_contents() == before
        expect outcome == CommandResult { exit_code: 4, stderr: verified.stderr }
        expect verified.exit_code == 4
        continue
      }

      expect outcome.exit_code == 0 or (outcome.exit_code == 1 and mishap is :remove(_) | :shed)
      if mishap == :killed_put { continue }
      if mishap == :put {
        names.push("g{now}")
        for name in grid_files_of_store() { _ = stored_at.get_or_insert(name, now) }
      }

      expect grid_files_of_store().all(name => stored_at.has(name))
      if outcome.exit_code == 0 {
        saved_at = now
        catalogs.push((now, file("db/catalog")))
      }
    }
  })
}

test "whichever catalog is restored, changes stop just while a newer grid has files" (
  mishaps: Mishaps,
) with scenarios {
  set_time_limit(120s)
  check_history(mishaps)
}

test "a catalog from a history that was given up doesn't take a newer grid for its own"
    with scenarios {
  check_history(
    each<List<Mishap>>(
      [:put, :remove(0), :restore(2), :put, :restore(1), :shed],
      [:put, :restore(1), :move_away, :put, :restore(1), :remove(1)],
    )
  )
}

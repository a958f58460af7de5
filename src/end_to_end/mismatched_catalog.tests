// A catalog that means another grid by some number than the one that's in grids/.
import server/scenarios { CommandResult, read_file_bytes, remove_file, run_command, write_file }
import ./harness {
  Files, StepsBack, count_back, deep_grid, file, gauge_grid, grid_files_of_store, kill_put,
  mismatch, number_of, reading, restore, small_grid, store_contents, strata, with_store,
}

test "a catalog deletes nothing of a grid that got its number after the folder was restored"
    with scenarios {
  // The two grids may even have the same values.
  text = each(deep_grid, "200000,200015,200255\n204000,201234,200078\n", small_grid)
  (has_shed, command) = each(
    (true, "remove wing nosuch"),
    (false, "shed 1"),
    (false, "remove wing b"),
    (false, "put wing d in"),
  )
  with_store(() => {
    write_file("in", small_grid)
    _ = strata("study exact --accuracy 0")
    _ = strata("capacity 140")
    monday = store_contents()
    _ = strata("put wing b in")
    if has_shed { _ = strata("shed 1") }
    tuesday = file("db/catalog")
    restore(monday)
    _ = strata("put exact c -", text)
    right = file("db/catalog")

    write_file("db/catalog", tuesday)
    before = store_contents()
    expect run_command("db {command}") == mismatch(1)
    expect store_contents() == before
    expect run_command("db verify")
      == CommandResult { ..mismatch(1), stdout: "wing/b: the file 1.index is damaged\n" }
    expect strata("list").contains("  b: 2x3")

    write_file("db/catalog", right)
    _ = strata("study wing --accuracy 11")
    expect strata("verify") == "exact/c: sound\n" and strata("get exact c") == text
  })
}

test "files with a removed grid's number are kept unless they're its own" with scenarios {
  with_store(() => {
    _ = strata("put wing a -", small_grid)
    expect strata("put wing c -", deep_grid)
      == "stored wing/c: 2x3, 5 of 5 layers, 105 bytes, exact\n"
    _ = strata("remove wing a")
    for name in ["1.index", "1.layer0"] { write_file("db/grids/{name}", "another grid\n") }
    before = store_contents()
    expect run_command("db remove wing nosuch") == mismatch(1)
    expect run_command("db verify") == CommandResult { ..mismatch(1), stdout: "wing/c: sound\n" }
    expect run_command("db get wing c") == reading(deep_grid, "5 of 5 layers: exact")
    expect store_contents() == before

    for name in ["1.index", "1.layer0"] { remove_file("db/grids/{name}") }
    _ = strata("verify")
    _ = strata("remove wing c")
  })
}

// A grid's text and its options. Two are the same, so that grids often have the same values.
const inputs = [(small_grid, ""), (small_grid, ""), (deep_grid, ""), (gauge_grid, "--fill -9999")]

type InputIndex = Int where 0 <= it < 4
type ListedIndex = Int where 0 <= it < 4  // If fewer grids are listed, it stands for a missing one.

// Each restore counts back through the backups. `swap_files` takes a number's files from one.
type Restore =
  | put(InputIndex)
  | killed_put
  | shed
  | remove(ListedIndex)
  | folder(StepsBack)
  | catalog(StepsBack)
  | swap_files(StepsBack, is_second: Bool)

type Restores = List<Restore> where it.size <= 14

// A store's files, and the truth about them. Each grid has a name that no other ever gets.
data Backup {
  files: Files,
  owners: Map<Text, Text> = Map(),  // whose each file is, unless it's a killed put's
  meant: Map<Text, Text> = Map(),   // the grid that the catalog means by each number
  listed: List<Text> = [],
}

fn Backup.swap_catalog(edit self, from: Backup) {
  expect @files[0].0 == "catalog"
  (@files[0], @meant, @listed) = (from.files[0], from.meant, from.listed)
}

fn Backup.swap_files(edit self, number: Str, from: Backup) {
  @files.retain(((name, _)) => number_of(name) != number)
  @owners.retain((name, _) => number_of(name) != number)
  for (name, contents) in from.files {
    if number_of(name) == number and from.owners.get(name) is some(owner) {
      @files.push((name, contents))
      @owners[name] = owner
    }
  }
}

// Runs the command for a step, if it has one, and checks what became of the stored grids' files.
fn Backup.run(edit self, step: Restore, new_name: Str) {
  restore(@files)
  chosen = if step is :remove(index) { copy (@listed.get(index) else "nosuch") } else { copy "" }
  outcome = match step {
    :put(index) => {
      (text, options) = inputs[index]
      run_command("db put wing {new_name} - {options}", text)
    }
    :killed_put => kill_put()
    :shed => run_command("db shed 1")
    :remove(_) => run_command("db remove wing {chosen}")
    :folder(_) | :catalog(_) | :swap_files(_, _) => return
  }

  for (name, contents) in @files {
    if @owners.get(name) is some(owner) and @meant.get(number_of(name)) != owner {
      expect read_file_bytes("db/{name}") == contents
    }
  }

  is_right = @owners.all((_, owner) => @listed.has(owner))
  expect outcome.exit_code is 0 | 1 or (outcome.exit_code == 4 and not is_right)
  if outcome.exit_code == 4 {
    expect run_command("db verify").stderr.contains("the catalog")
  }

  @files = store_contents()
  @owners.retain((name, _) => read_file_bytes("db/{name}") is not none)
  if outcome.exit_code != 0 { return }
  @listed.retain(name => name != chosen)
  if step is :put(_) {
    @listed.push(new_name)
    added = grid_files_of_store().filter(name => not @owners.has("grids/{name}"))
    number = added.map(number_of).max_by(number => number.to_int() else 0) else panic("it has one")
    @meant[number] = new_name
    for name in added.filter(name => number_of(name) == number) {
      @owners["grids/{name}"] = new_name
    }
  }
}

fn check_restores(steps: [Restore]) {
  with_store(() => {
    var now = Backup { files: store_contents() }, backups = [copy now].list()

    // Every history begins with two grids that have had the same number.
    start: List<Restore> = [:put(0), :folder(1), :put(1)]
    for n, step in start + steps {
      if step is :folder(back) | :catalog(back) | :swap_files(back, _) {
        from = count_back(backups, back)
        match step {
          :folder(_) => now = from
          :swap_files(_, is_second) => now.swap_files(if is_second { "2" } else { "1" }, from)
          else => now.swap_catalog(from)
        }
      } else {
        now.run(step, "g{n}")
        backups.push(now)
      }
    }

    // And it ends with a trial of each catalog that there has been.
    for from in backups {
      var trial = copy now
      trial.swap_catalog(from)
      for step in [Restore.shed, :remove(0)] { trial.run(step, "") }
    }
  })
}

test "whatever is restored, no command deletes or overwrites one grid's files as another's" (
  steps: Restores,
) with scenarios {
  set_time_limit(120s)
  check_restores(steps)
}

test "a killed put's mark covers its own files, and no other grid's with that number"
    with scenarios {
  check_restores(
    each<List<Restore>>(
      [:folder(2), :killed_put, :swap_files(1, false), :shed],
      [:folder(2), :killed_put, :catalog(1), :remove(3), :catalog(1), :shed],
    )
  )
}

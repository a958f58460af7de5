// These tests run the real main on a simulated machine, with its store in the folder db.
import file_details
import server/scenarios { CommandResult, read_file_bytes, remove_file, run_command, write_file }
import ./end_to_end/harness {
  Files, StepsBack, count_back, deep_grid, failure, file, files_in, gauge_grid, grid_files_of_store,
  interfere_at_each_operation, kill_put, mismatch, number_of, reading, restore, result_of,
  small_grid, stalled_put, store_contents, strata, with_full_store, with_store, working_state,
  write_files,
}

fn on_disk(work: fn()) { scenarios.main_host().run_function(work) }

fn replaced() -> CommandResult {
  failure(3, "the store or its catalog was replaced while this command ran, so no change was made")
}

test "a waiting put spares the store that takes its store's place" with scenarios {
  with_store(() => {
    put = scenarios.start_command("db put wing a -")
    scenarios.wait(1s)
    on_disk(() => io.rename("db", "old"))
    _ = strata("init --capacity 1M")
    _ = strata("study wing --accuracy 0")
    _ = strata("put wing c -", deep_grid)
    before = store_contents()

    put.type_text(small_grid)
    put.close_input()
    result = result_of(put)
    expect run_command("db get wing c") == reading(deep_grid, "5 of 5 layers: exact")
    expect result == replaced() and store_contents() == before
  })
}

// How the store in the folder `new` takes the place of the one in `old`, which `db` links to.
// `old_store` is where that one is afterward, if it's anywhere.
table Swap          | old_store: Str? {
  switch_link       | "old"
  rename            | "aside"
  delete_and_rename | none
}

fn swap_stores(how: Swap) {
  on_disk(() => match how {
    :switch_link => {
      io.remove("db", durable: false)
      file_details.make_symlink("new", "db")
    }
    :rename | :delete_and_rename => {
      io.rename("old", "aside", durable: false)
      if how == :delete_and_rename { io.remove_tree("aside", durable: false) }
      io.rename("new", "old", durable: false)
    }
  })
}

fn set_up_swap(old_store: Files, new_store: Files) {
  on_disk(() => for name in ["db", "old", "new", "aside"] { io.remove_tree("./{name}") })
  write_files("old", old_store)
  write_files("new", new_store)
  on_disk(() => file_details.make_symlink("old", "db"))
}

// A store's files, and its listing before and after a command.
data Trial { files: Files, before: Text, after: Text }

fn trial_of(command: Str) -> Trial {
  (files, before) = (store_contents(), strata("list"))
  _ = strata(command)
  Trial { files, before, after: strata("list") }
}

fn trial_of_second_store(command: Str) -> Trial {
  restore([])
  for step in ["init --capacity 1M", "study exact --accuracy 0", "study wing --accuracy 10"] {
    _ = strata(step)
  }

  for grid in ["exact c", "wing a"] { _ = strata("put {grid} -", deep_grid) }
  trial_of(command)
}

test "whenever the store is replaced, a change is made whole in one store or in neither"
    with scenarios {
  set_time_limit(120s)
  how = each(Swap.all)
  command = each("put wing b in", "shed 1", "remove wing a")
  is_backup = each(false, true)
  with_full_store(() => {
    first = trial_of(command)
    second = if is_backup { first } else { trial_of_second_store(command) }
    runs = interfere_at_each_operation(
      command,
      set_up: () => set_up_swap(first.files, second.files),
      interfere: () => swap_stores(how),
      check: result => {
        in_new = working_state("db")
        is_in_old = result != replaced() and in_new != second.after
        if result.exit_code != 0 { expect result == replaced() }
        expect in_new == second.before or (in_new == second.after and result.exit_code == 0)
        if how.old_store is some(folder) {
          expect working_state(folder) == if is_in_old { first.after } else { first.before }
        }
      },
    )

    expect runs >= 10
  })
}

test "a catalog deletes nothing of a grid that got its number after the folder was restored"
    with scenarios {
  // The two grids may even have the same values.
  text = each(deep_grid, "200000,200015,200255\n204000,201234,200078\n", small_grid)
  (has_shed, command) = each(
    (true, "remove wing nosuch"),
    (false, "shed 1"),
    (false, "remove wing b"),
    (false, "put wing d in"),
  )
  with_store(() => {
    write_file("in", small_grid)
    _ = strata("study exact --accuracy 0")
    _ = strata("capacity 140")
    monday = store_contents()
    _ = strata("put wing b in")
    if has_shed { _ = strata("shed 1") }
    tuesday = file("db/catalog")
    restore(monday)
    _ = strata("put exact c -", text)
    right = file("db/catalog")

    write_file("db/catalog", tuesday)
    before = store_contents()
    expect run_command("db {command}") == mismatch(1)
    expect store_contents() == before
    expect run_command("db verify")
      == CommandResult { ..mismatch(1), stdout: "wing/b: the file 1.index is damaged\n" }
    expect strata("list").contains("  b: 2x3")

    write_file("db/catalog", right)
    _ = strata("study wing --accuracy 11")
    expect strata("verify") == "exact/c: sound\n" and strata("get exact c") == text
  })
}

test "files with a removed grid's number are kept unless they're its own" with scenarios {
  with_store(() => {
    _ = strata("put wing a -", small_grid)
    expect strata("put wing c -", deep_grid)
      == "stored wing/c: 2x3, 5 of 5 layers, 105 bytes, exact\n"
    _ = strata("remove wing a")
    for name in ["1.index", "1.layer0"] { write_file("db/grids/{name}", "another grid\n") }
    before = store_contents()
    expect run_command("db remove wing nosuch") == mismatch(1)
    expect run_command("db verify") == CommandResult { ..mismatch(1), stdout: "wing/c: sound\n" }
    expect run_command("db get wing c") == reading(deep_grid, "5 of 5 layers: exact")
    expect store_contents() == before

    for name in ["1.index", "1.layer0"] { remove_file("db/grids/{name}") }
    _ = strata("verify")
    _ = strata("remove wing c")
  })
}

// A grid's text and its options. Two are the same, so that grids often have the same values.
const inputs = [(small_grid, ""), (small_grid, ""), (deep_grid, ""), (gauge_grid, "--fill -9999")]

type InputIndex = Int where 0 <= it < 4
type ListedIndex = Int where 0 <= it < 4  // If fewer grids are listed, it stands for a missing one.

// Each restore counts back through the backups. `swap_files` takes a number's files from one.
type Restore =
  | put(InputIndex)
  | killed_put
  | shed
  | remove(ListedIndex)
  | folder(StepsBack)
  | catalog(StepsBack)
  | swap_files(StepsBack, is_second: Bool)

type Restores = List<Restore> where it.size <= 14

// A store's files, and the truth about them. Each grid has a name that no other ever gets.
data Backup {
  files: Files,
  owners: Map<Text, Text> = Map(),  // whose each file is, unless it's a killed put's
  meant: Map<Text, Text> = Map(),   // the grid that the catalog means by each number
  listed: List<Text> = [],
}

fn Backup.swap_catalog(edit self, from: Backup) {
  expect @files[0].0 == "catalog"
  (@files[0], @meant, @listed) = (from.files[0], from.meant, from.listed)
}

fn Backup.swap_files(edit self, number: Str, from: Backup) {
  @files.retain(((name, _)) => number_of(name) != number)
  @owners.retain((name, _) => number_of(name) != number)
  for (name, contents) in from.files {
    if number_of(name) == number and from.owners.get(name) is some(owner) {
      @files.push((name, contents))
      @owners[name] = owner
    }
  }
}

// Runs the command for a step, if it has one, and checks what became of the stored grids' files.
fn Backup.run(edit self, step: Restore, new_name: Str) {
  restore(@files)
  chosen = if step is :remove(index) { copy (@listed.get(index) else "nosuch") } else { copy "" }
  outcome = match step {
    :put(index) => {
      (text, options) = inputs[index]
      run_command("db put wing {new_name} - {options}", text)
    }
    :killed_put => kill_put()
    :shed => run_command("db shed 1")
    :remove(_) => run_command("db remove wing {chosen}")
    :folder(_) | :catalog(_) | :swap_files(_, _) => return
  }

  for (name, contents) in @files {
    if @owners.get(name) is some(owner) and @meant.get(number_of(name)) != owner {
      expect read_file_bytes("db/{name}") == contents
    }
  }

  is_right = @owners.all((_, owner) => @listed.has(owner))
  expect outcome.exit_code is 0 | 1 or (outcome.exit_code == 4 and not is_right)
  if outcome.exit_code == 4 {
    expect run_command("db verify").stderr.contains("the catalog")
  }

  @files = store_contents()
  @owners.retain((name, _) => read_file_bytes("db/{name}") is not none)
  if outcome.exit_code != 0 { return }
  @listed.retain(name => name != chosen)
  if step is :put(_) {
    @listed.push(new_name)
    added = grid_files_of_store().filter(name => not @owners.has("grids/{name}"))
    number = added.map(number_of).max_by(number => number.to_int() else 0) else panic("it has one")
    @meant[number] = new_name
    for name in added.filter(name => number_of(name) == number) {
      @owners["grids/{name}"] = new_name
    }
  }
}

fn check_restores(steps: [Restore]) {
  with_store(() => {
    var now = Backup { files: store_contents() }, backups = [copy now].list()

    // Every history begins with two grids that have had the same number.
    start: List<Restore> = [:put(0), :folder(1), :put(1)]
    for n, step in start + steps {
      if step is :folder(back) | :catalog(back) | :swap_files(back, _) {
        from = count_back(backups, back)
        match step {
          :folder(_) => now = from
          :swap_files(_, is_second) => now.swap_files(if is_second { "2" } else { "1" }, from)
          else => now.swap_catalog(from)
        }
      } else {
        now.run(step, "g{n}")
        backups.push(now)
      }
    }

    // And it ends with a trial of each catalog that there has been.
    for from in backups {
      var trial = copy now
      trial.swap_catalog(from)
      for step in [Restore.shed, :remove(0)] { trial.run(step, "") }
    }
  })
}

test "whatever is restored, no command deletes or overwrites one grid's files as another's" (
  steps: Restores,
) with scenarios {
  set_time_limit(120s)
  check_restores(steps)
}

test "a killed put's mark covers its own files, and no other grid's with that number"
    with scenarios {
  check_restores(
    each<List<Restore>>(
      [:folder(2), :killed_put, :swap_files(1, false), :shed],
      [:folder(2), :killed_put, :catalog(1), :remove(3), :catalog(1), :shed],
    )
  )
}

test "a waiting put leaves files that are restored inside its folder as they are" with scenarios {
  has_begun = each(false, true)
  with_store(() => {
    _ = strata("put wing c -", deep_grid)
    backup = store_contents()
    if each(false, true) { _ = strata("remove wing c") }
    is_same_catalog = backup.has(("catalog", file("db/catalog")))
    put = scenarios.start_command("db put wing a - --tile 2")
    if has_begun { put.type_text(small_grid) }
    scenarios.wait(1s)

    restore(backup)
    put.type_text(deep_grid)
    put.close_input()
    if is_same_catalog and not has_begun {
      expect result_of(put).exit_code == 0 and strata("get wing a") == deep_grid
    } else {
      expect result_of(put) == replaced() and store_contents() == backup
    }

    expect working_state("db") is not none and strata("get wing c") == deep_grid
  })
}

test "a waiting put spares files that are moved back with their catalog" with scenarios {
  with_store(() => {
    empty = store_contents()
    _ = strata("put wing c -", "0,255\n")
    moved = store_contents().filter(((name, _)) => name == "catalog" or name.starts_with("grids/"))

    // Without this mark, the put takes their number.
    restore(
      empty + store_contents().filter(((name, _)) => name == "put-1.latest" and each(true, false))
    )
    put = stalled_put("a")
    for (name, contents) in moved {
      remove_file("db/{name}")
      write_file("db/{name}", contents)
    }

    put.type_text(deep_grid)
    put.close_input()
    expect result_of(put) == replaced()
    expect working_state("db") is not none and strata("get wing c") == "0,255\n"
    expect grid_files_of_store() == ["1.index", "1.layer0", "1.layer1"]
  })
}

test "a put isn't stored if its own files go back to an earlier moment" with scenarios {
  with_store(() => {
    put = stalled_put("a")
    backup = store_contents()
    put.type_text(small_grid)
    scenarios.wait(1s)
    if each(false, true) { restore([]) }
    write_files("db", backup)
    put.type_text(small_grid)
    put.close_input()
    expect result_of(put) == replaced()
    expect working_state("db") is not none and grid_files_of_store().is_empty()
  })
}

test "a put doesn't apply a new catalog to grids that have been moved aside" with scenarios {
  with_full_store(() => {
    before = store_contents()
    _ = strata("remove wing a")
    later = file("db/catalog")
    restore(before)
    put = stalled_put("b")
    on_disk(() => {
      io.rename("db/grids", "aside")
      io.make_folders("db/grids")
    })

    write_file("db/catalog", later)
    aside = files_in("aside")
    put.close_input()
    expect result_of(put) == replaced() and files_in("aside") == aside
    expect working_state("db") is not none
  })
}

// No system call can both check a file and delete or replace it. So there's an instant before each
// deletion, and two while any command but put saves the catalog.
test "whenever another store's files fill the folder, it's unharmed but for the known instants"
    with scenarios {
  set_time_limit(120s)
  (command, instants) = each(("put wing b in", 2), ("shed 1", 1 + 2), ("remove wing a", 4 + 2))
  with_full_store(() => {
    first = store_contents()
    second = trial_of_second_store(command)
    var uncovered = 0
    _ = interfere_at_each_operation(
      command,
      set_up: () => restore(first),
      interfere: () => restore(second.files),
      check: result => {
        if result.exit_code != 0 and not result.stderr.contains("the change was made") {
          expect result == replaced()
        }

        state = working_state("db")
        if state != second.before and state != second.after { uncovered += 1 }
      },
    )

    expect uncovered == instants
  })
}

// A store that's replaced, or restored in place, while a change is running.
import file_details
import io
import server/scenarios { CommandResult, remove_file, run_command, write_file }
import ./harness {
  Files, deep_grid, failure, file, files_in, grid_files_of_store, interfere_at_each_operation,
  reading, restore, result_of, small_grid, stalled_put, store_contents, strata, with_full_store,
  with_store, working_state, write_files,
}

fn on_disk(work: fn()) { scenarios.main_host().run_function(work) }

fn replaced() -> CommandResult {
  failure(3, "the store or its catalog was replaced while this command ran, so no change was made")
}

test "a waiting put spares the store that takes its store's place" with scenarios {
  with_store(() => {
    put = scenarios.start_command("db put wing a -")
    scenarios.wait(1s)
    on_disk(() => io.rename("db", "old"))
    _ = strata("init --capacity 1M")
    _ = strata("study wing --accuracy 0")
    _ = strata("put wing c -", deep_grid)
    before = store_contents()

    put.type_text(small_grid)
    put.close_input()
    result = result_of(put)
    expect run_command("db get wing c") == reading(deep_grid, "5 of 5 layers: exact")
    expect result == replaced() and store_contents() == before
  })
}

// How the store in the folder `new` takes the place of the one in `old`, which `db` links to.
// `old_store` is where that one is afterward, if it's anywhere.
table Swap          | old_store: Str? {
  switch_link       | "old"
  rename            | "aside"
  delete_and_rename | none
}

fn swap_stores(how: Swap) {
  on_disk(() => match how {
    :switch_link => {
      io.remove("db", durable: false)
      file_details.make_symlink("new", "db")
    }
    :rename | :delete_and_rename => {
      io.rename("old", "aside", durable: false)
      if how == :delete_and_rename { io.remove_tree("aside", durable: false) }
      io.rename("new", "old", durable: false)
    }
  })
}

fn set_up_swap(old_store: Files, new_store: Files) {
  on_disk(() => for name in ["db", "old", "new", "aside"] { io.remove_tree("./{name}") })
  write_files("old", old_store)
  write_files("new", new_store)
  on_disk(() => file_details.make_symlink("old", "db"))
}

// A store's files, and its listing before and after a command.
data Trial { files: Files, before: Text, after: Text }

fn trial_of(command: Str) -> Trial {
  (files, before) = (store_contents(), strata("list"))
  _ = strata(command)
  Trial { files, before, after: strata("list") }
}

fn trial_of_second_store(command: Str) -> Trial {
  restore([])
  for step in ["init --capacity 1M", "study exact --accuracy 0", "study wing --accuracy 10"] {
    _ = strata(step)
  }

  for grid in ["exact c", "wing a"] { _ = strata("put {grid} -", deep_grid) }
  trial_of(command)
}

test "whenever the store is replaced, a change is made whole in one store or in neither"
    with scenarios {
  set_time_limit(120s)
  how = each(Swap.all)
  command = each("put wing b in", "shed 1", "remove wing a")
  is_backup = each(false, true)
  with_full_store(() => {
    first = trial_of(command)
    second = if is_backup { first } else { trial_of_second_store(command) }
    runs = interfere_at_each_operation(
      command,
      set_up: () => set_up_swap(first.files, second.files),
      interfere: () => swap_stores(how),
      check: result => {
        in_new = working_state("db")
        is_in_old = result != replaced() and in_new != second.after
        if result.exit_code != 0 { expect result == replaced() }
        expect in_new == second.before or (in_new == second.after and result.exit_code == 0)
        if how.old_store is some(folder) {
          expect working_state(folder) == if is_in_old { first.after } else { first.before }
        }
      },
    )

    expect runs >= 10
  })
}

test "a waiting put leaves files that are restored inside its folder as they are" with scenarios {
  has_begun = each(false, true)
  with_store(() => {
    _ = strata("put wing c -", deep_grid)
    backup = store_contents()
    if each(false, true) { _ = strata("remove wing c") }
    is_same_catalog = backup.has(("catalog", file("db/catalog")))
    put = scenarios.start_command("db put wing a - --tile 2")
    if has_begun { put.type_text(small_grid) }
    scenarios.wait(1s)

    restore(backup)
    put.type_text(deep_grid)
    put.close_input()
    if is_same_catalog and not has_begun {
      expect result_of(put).exit_code == 0 and strata("get wing a") == deep_grid
    } else {
      expect result_of(put) == replaced() and store_contents() == backup
    }

    expect working_state("db") is not none and strata("get wing c") == deep_grid
  })
}

test "a waiting put spares files that are moved back with their catalog" with scenarios {
  with_store(() => {
    empty = store_contents()
    _ = strata("put wing c -", "0,255\n")
    moved = store_contents().filter(((name, _)) => name == "catalog" or name.starts_with("grids/"))

    // Without this mark, the put takes their number.
    restore(
      empty + store_contents().filter(((name, _)) => name == "put-1.latest" and each(true, false))
    )
    put = stalled_put("a")
    for (name, contents) in moved {
      remove_file("db/{name}")
      write_file("db/{name}", contents)
    }

    put.type_text(deep_grid)
    put.close_input()
    expect result_of(put) == replaced()
    expect working_state("db") is not none and strata("get wing c") == "0,255\n"
    expect grid_files_of_store() == ["1.index", "1.layer0", "1.layer1"]
  })
}

test "a put isn't stored if its own files go back to an earlier moment" with scenarios {
  with_store(() => {
    put = stalled_put("a")
    backup = store_contents()
    put.type_text(small_grid)
    scenarios.wait(1s)
    if each(false, true) { restore([]) }
    write_files("db", backup)
    put.type_text(small_grid)
    put.close_input()
    expect result_of(put) == replaced()
    expect working_state("db") is not none and grid_files_of_store().is_empty()
  })
}

test "a put doesn't apply a new catalog to grids that have been moved aside" with scenarios {
  with_full_store(() => {
    before = store_contents()
    _ = strata("remove wing a")
    later = file("db/catalog")
    restore(before)
    put = stalled_put("b")
    on_disk(() => {
      io.rename("db/grids", "aside")
      io.make_folders("db/grids")
    })

    write_file("db/catalog", later)
    aside = files_in("aside")
    put.close_input()
    expect result_of(put) == replaced() and files_in("aside") == aside
    expect working_state("db") is not none
  })
}

// No system call can both check a file and delete or replace it. So there's an instant before each
// deletion, and two while any command but put saves the catalog.
test "whenever another store's files fill the folder, it's unharmed but for the known instants"
    with scenarios {
  set_time_limit(120s)
  (command, instants) = each(("put wing b in", 2), ("shed 1", 1 + 2), ("remove wing a", 4 + 2))
  with_full_store(() => {
    first = store_contents()
    second = trial_of_second_store(command)
    var uncovered = 0
    _ = interfere_at_each_operation(
      command,
      set_up: () => restore(first),
      interfere: () => restore(second.files),
      check: result => {
        if result.exit_code != 0 and not result.stderr.contains("the change was made") {
          expect result == replaced()
        }

        state = working_state("db")
        if state != second.before and state != second.after { uncovered += 1 }
      },
    )

    expect uncovered == instants
  })
}

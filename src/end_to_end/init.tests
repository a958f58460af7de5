// Making a store and its studies, and a wrong command line.
import server/scenarios { read_file, run_command, write_file }
import ./harness {
  failure, file, files_in, kill_put, strata, with_full_store, with_store, with_tool,
}

test "a store keeps its studies" with scenarios {
  with_store(() => {
    _ = strata("study tail --accuracy 0")
    _ = strata("study wing --accuracy 25")
    expect strata("list") == "0 of 1000000 bytes used\nwing: requires ±25\ntail: requires ±0\n"
  })
}

test "only init makes a store, and never over another" with scenarios {
  with_store(() => {
    no_store = failure(1, "there's no store in that folder (make one with init)")
    expect run_command("other list") == no_store
    expect run_command("other study wing --accuracy 1") == no_store
    expect run_command("db init --capacity 1") == failure(1, "that folder already holds a store")
    write_file("orphans/grids/1.index", "precious")
    expect run_command("orphans init --capacity 1")
      == failure(1, "that folder already holds a store")
  })
}

test "a store isn't made beside someone's file named spare" with scenarios {
  with_tool(() => {
    write_file("db/spare", "parts list")
    made = run_command("db init --capacity 1M")
    _ = run_command("db study wing --accuracy 10")
    expect file("db/spare") == "parts list".bytes and made.exit_code == 1
  })
}

// The names come from a real store, so any file that a store comes to keep is tried too.
test "init refuses a folder where a store would take someone's file, and no other" with scenarios {
  with_full_store(() => {
    _ = kill_put()
    taken = files_in("db")
    for n, name in taken + ["notes", "lost+found/1.index"] {
      write_file("mine{n}/{name}", "precious")
      expect run_command("mine{n} init --capacity 1M").exit_code == Int(taken.has(name))
      for command in ["study wing --accuracy 10", "put wing a in", "shed 1", "remove wing a"] {
        _ = run_command("mine{n} {command}")
      }

      expect read_file("mine{n}/{name}") == "precious"
    }
  })
}

test "a wrong command line exits with 2" with scenarios {
  arguments = each("init --capacity lots", "study '' --accuracy 1", "study a --accuracy -1", "")
  with_store(() => { expect run_command("db {arguments}").exit_code == 2 })
}

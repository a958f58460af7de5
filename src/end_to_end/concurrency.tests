// Commands that run at the same time.
import sim
import server/scenarios { check_concurrent, remove_file, write_file }
import ./harness {
  gauge_grid, reads_of_both_grids, reads_of_both_studies, small_grid, stalled_put, strata,
  with_full_store, with_store,
}

test "two studies that are added at once are both kept" with scenarios {
  with_store(() => {
    check_concurrent("db study a --accuracy 1", "db study b --accuracy 2", reads: ["db list"])
  })
}

table Concurrent | arguments: Str {
  put_b          | "db put wing b in"
  put_c          | "db put wing c in"
  tighten        | "db study wing --accuracy 0"
  get            | "db get wing a"
  shed           | "db shed 1"
  remove         | "db remove wing a"
  get_exact      | "db get wing a -t 0"
}

test "two commands at once act as if one ran after the other" with scenarios {
  set_time_limit(120s)
  first = each(Concurrent.all)
  second = each(Concurrent.all)
  with_full_store(
    () => check_concurrent(first.arguments, second.arguments, reads: reads_of_both_grids)
  )
}

test "a move and another command at once act as if one ran after the other" with scenarios {
  set_time_limit(120s)
  move = "db move wing a tail"
  other = each(
    "db move wing a wing --as b",
    "db put tail a in",
    "db put wing a in",
    "db shed 1",
    "db remove wing a",
    "db get wing a",
    "db get tail a",
  )
  (first, second) = each((move, other), (other, move))
  with_full_store(() => {
    _ = strata("capacity 1M")
    _ = strata("study tail --accuracy 0")
    check_concurrent(first, second, reads: reads_of_both_studies)
  })
}

test "a reader of blank cells isn't misled by a change beside it" with scenarios {
  change = each("db shed 1", "db remove wing a", "db put wing b in --fill -9999")
  with_store(() => {
    write_file("in", gauge_grid)
    _ = strata("put wing a in --fill -9999")
    check_concurrent("db get wing a", change, reads: reads_of_both_grids)
  })
}

test "verify isn't misled by a change beside it" with scenarios {
  change = each("db shed 1", "db remove wing a", "db put wing b in")
  with_full_store(() => check_concurrent("db verify", change, reads: ["db list"]))
}

test "verify isn't misled at any moment of a put, whether it's stored or refused" with scenarios {
  put = each("db put wing b in", "db put wing b bad --tile 2")
  with_full_store(() => {
    write_file("bad", "{small_grid}oops\n")
    check_concurrent(put, "db verify", reads: ["db list"])
  })
}

test "verify isn't misled by puts that begin, fail and end beside it" with scenarios {
  with_store(() => {
    write_file("in", "1,2\n")
    write_file("bad", "1,2\n3,4\noops\n")
    simulate(only: [], () => {
      commands = ["verify", "put wing a bad --tile 2", "put wing b bad --tile 2", "put wing c in"]
      processes = commands.map(command => scenarios.start_command("db {command}"))
      expect processes.map(process => process.wait_for_exit(1h)) == [0, 1, 1, 0]
    })
  })
}

test "verify isn't misled by a put that ends while it looks" with scenarios {
  (rest, exit_code) = each(("", 0), ("oops\n", 1))
  with_store(() => {
    put = stalled_put("a")
    simulate(only: [], () => {
      sim.set_max_delay(1s)
      verify = scenarios.start_command("db verify")
      put.type_text(rest)
      put.close_input()
      expect (verify.wait_for_exit(1h), put.wait_for_exit(1h)) == (0, exit_code)
    })
  })
}

// The missing file makes verify load the catalog again, where either grid may have another name.
test "verify doesn't overlook a damaged grid that's moved while it runs" with scenarios {
  moved = each("a", "b")
  with_full_store(() => {
    _ = strata("put wing b in")
    remove_file("db/grids/1.layer1")
    write_file("db/grids/2.layer1", "bad")
    check_concurrent("db verify", "db move wing {moved} wing --as c", reads: ["db list"])
  })
}

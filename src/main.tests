// These tests run the real main on a simulated machine, with its store in the folder db.
import server/scenarios {
  CommandResult, check_all_or_nothing, check_concurrent, read_file_bytes, run_command, write_file,
}

fn with_tool(scene: fn()) { scenarios.run(main, autostart: false, scene) }

// Runs a command that has to succeed, and returns what it prints.
fn strata(arguments: Str, input: [u8] = []) -> Text {
  result = run_command("db {arguments}", input)
  expect result == CommandResult { ..result, exit_code: 0 }
  result.stdout
}

fn failure(exit_code: Int, message: Str) -> CommandResult {
  CommandResult { exit_code, stderr: "strata: {message}\n" }
}

fn file(path: Str) -> List<u8> { read_file_bytes(path) else panic("the file exists") }

// Starts with a store whose study wing requires ±10.
fn with_store(scene: fn()) {
  with_tool(() => {
    _ = strata("init --capacity 1M")
    _ = strata("study wing --accuracy 10")
    scene()
  })
}

test "a store keeps its studies" with scenarios {
  with_store(() => {
    _ = strata("study tail --accuracy 0")
    _ = strata("study wing --accuracy 25")
    expect strata("list") == "0 of 1000000 bytes used\nwing: requires ±25\ntail: requires ±0\n"
  })
}

test "only init makes a store, and never over another" with scenarios {
  with_store(() => {
    no_store = failure(1, "there's no store in that folder (make one with init)")
    expect run_command("other list") == no_store
    expect run_command("other study wing --accuracy 1") == no_store
    expect run_command("db init --capacity 1") == failure(1, "that folder already holds a store")
    write_file("orphans/grids/1.index", "precious")
    expect run_command("orphans init --capacity 1")
      == failure(1, "that folder already holds a store")
  })
}

test "a wrong command line exits with 2" with scenarios {
  arguments = each("init --capacity lots", "study '' --accuracy 1", "study a --accuracy -1", "")
  with_store(() => { expect run_command("db {arguments}").exit_code == 2 })
}

test "a damaged catalog is reported and left alone" (position: u16, cut: Bool) with scenarios {
  with_store(() => {
    var bad = file("db/catalog")
    at = Int(position) % bad.size
    if cut { bad.truncate(at) } else { bad[at] ^= 1 }
    write_file("db/catalog", bad)
    expect run_command("db study tail --accuracy 1") == failure(4, `"catalog" is damaged`)
    expect file("db/catalog") == bad
  })
}

test "whatever fails, a store is made or it isn't" with scenarios {
  with_tool(() => check_all_or_nothing("db init --capacity 1M", reads: ["db list"]))
}

test "two studies that are added at once are both kept" with scenarios {
  with_store(() => {
    check_concurrent("db study a --accuracy 1", "db study b --accuracy 2", reads: ["db list"])
  })
}

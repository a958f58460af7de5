// What the tests in this folder share. They run the real main on a simulated machine, with its
// store in the folder db.
import sim
import server/scenarios { CommandResult, read_file_bytes, remove_file, run_command, write_file }
import ../main

// Its offsets have three digits, and it's off by 8, 128 and 2000 without one, two and three layers.
pub const small_grid = "100000,100015,100255\n104000,101234,100077\n"

// Two of its cells are blank, and with one layer two of the others read back as -9999.
pub const gauge_grid = "-9999,-10127,-9872\n-6127,-9999,-8893\n"

// It has five layers, where `small_grid` has three.
pub const deep_grid = "1,70000,3\n4,5,999999\n"

pub fn with_tool(scene: fn()) { scenarios.run(main.main, autostart: false, scene) }

// Starts with a store whose study wing requires ±10.
pub fn with_store(scene: fn()) {
  with_tool(() => {
    _ = strata("init --capacity 1M")
    _ = strata("study wing --accuracy 10")
    scene()
  })
}

// A full store, whose one grid may lose just its finest layer.
pub fn with_full_store(scene: fn()) {
  with_tool(() => {
    _ = strata("init --capacity 140")
    _ = strata("study wing --accuracy 10")
    _ = strata("put wing a -", small_grid)
    write_file("in", small_grid)
    scene()
  })
}

// Runs a command that has to succeed, and returns what it prints.
pub fn strata(arguments: Str, input: [u8] = []) -> Text {
  result = run_command("db {arguments}", input)
  expect result == CommandResult { ..result, exit_code: 0 }
  result.stdout
}

// Returns a store's listing, or none unless it's sound and takes a change.
pub fn working_state(folder: Str) -> Text? {
  for command in ["verify", "study wing --accuracy 10"] {
    if run_command("{folder} {command}").exit_code != 0 { return none }
  }

  run_command("{folder} list").stdout
}

// Starts a put that has written some of its files, and is waiting for more rows.
pub fn stalled_put(name: Str) -> scenarios.HostProcess {
  process = scenarios.start_command("db put wing {name} - --tile 2")
  process.type_text(small_grid)
  scenarios.wait(1s)
  process
}

pub fn kill_put() -> CommandResult {
  process = stalled_put("killed")
  if process.exit_code() is some(exit_code) {
    return CommandResult { exit_code, stderr: process.stderr() }
  }

  process.signal(:kill)
  _ = process.wait_for_exit(1s)
  CommandResult {}
}

pub fn result_of(process: scenarios.HostProcess) -> CommandResult {
  exit_code = process.wait_for_exit(1h) else panic("the command ends")
  CommandResult { exit_code, stdout: process.stdout(), stderr: process.stderr() }
}

// Runs a command once for each of its file operations, and has `interfere` act just before that
// one. Returns the number of those runs.
pub fn interfere_at_each_operation(
  command: Str,
  set_up: fn(),
  interfere: concurrent fn(),
  check: fn(CommandResult),
) -> Int {
  var runs = 0
  loop {
    set_up()
    (result, some(_)) = sim.pause_at_file_operation(
      runs + 1,
      1m,
      () => run_command("db {command}"),
      _ => interfere(),
    ) else return runs

    check(result)
    runs += 1
  }
}

pub fn failure(exit_code: Int, message: Str) -> CommandResult {
  CommandResult { exit_code, stderr: "strata: {message}\n" }
}

pub fn reading(stdout: Str, precision: Str) -> CommandResult {
  CommandResult { stdout, stderr: "read {precision}\n" }
}

pub fn mismatch(number: Int) -> CommandResult {
  failure(
    4,
    "the catalog doesn't match the grids, and the files with number {number} may be another "
      + "grid's: put the right catalog back, or move those files out of grids/",
  )
}

pub fn file(path: Str) -> List<u8> { read_file_bytes(path) else panic("the file exists") }

// Returns the path of each file that's anywhere below the folder.
pub fn files_in(folder: Str) -> List<Text> {
  var names = List<Text>()
  scenarios.main_host().edit_disk((edit disk) => {
    names =
      disk.files.keys().filter_map(path => path.strip_prefix("{folder}/").map(name => copy name))
  })

  names.sorted()
}

pub fn grid_files_of_store() -> List<Text> { files_in("db/grids") }

pub fn number_of(file_name: Str) -> Text { copy file_name.trim_prefix("grids/").cut('.').0 }

pub fn bytes_on_disk() -> Int {
  grid_files_of_store().sum(name => file("db/grids/{name}").size)
}

// Each file's path below some folder, and its contents.
pub type Files = List<(Text, List<u8>)>

// Returns every file of the store, with its contents.
pub fn store_contents() -> Files { files_in("db").map(name => (copy name, file("db/{name}"))) }

pub fn write_files(folder: Str, files: Files) {
  for (name, contents) in files { write_file("{folder}/{name}", contents) }
}

// Empties the store's folder, and fills it with the files that `store_contents` returned.
pub fn restore(backup: Files) {
  for name in files_in("db") { remove_file("db/{name}") }
  write_files("db", backup)
}

pub fn fill_disk() {
  scenarios.main_host().edit_disk((edit disk) => disk.free_bytes = 0)
}

pub fn parse_rows(text: Str) -> List<List<Int>> {
  text.lines().map(line => line.split(',').map(cell => cell.to_int() else panic("it's a number")))
}

pub fn parse_cells(text: Str) -> List<List<Int?>> {
  text.lines().map(line => line.split(',').map(cell => cell.to_int()))
}

pub fn cells_text(rows: [List<Int?>], fill: Str) -> Text {
  lines = rows.map(row => row.map(cell => cell.map(value => "{value}") else copy fill).join(","))
  lines.join("\n") + "\n"
}

pub type DropCount = Int where 0 <= it < 4

// How far to count back from the latest item of a history. It wraps around in a short one.
pub type StepsBack = Int where 0 <= it < 4

pub fn count_back<T>(history: [T], back: StepsBack) -> read T {
  history[history.size - 1 - back % history.size]
}

pub const reads_of_both_grids: List<Text> = ["db list", "db get wing a", "db get wing b"]

pub const reads_of_both_studies: List<Text> = [
  "db list", "db get wing a", "db get tail a", "db verify",
]

// A disk that has no room left.
import server/scenarios { remove_file, run_command }
import ./harness { fill_disk, grid_files_of_store, strata, with_full_store }

test "a full disk refuses a put, but space can still be freed" with scenarios {
  with_full_store(() => {
    before = strata("list")
    fill_disk()
    expect run_command("db put wing b in").exit_code == 3
    expect strata("list") == before
    _ = strata("study wing --accuracy 128")
    _ = strata("shed 6")
    expect grid_files_of_store() == ["1.index", "1.layer2"]
  })
}

test "space can be freed when the disk fills a second time" with scenarios {
  with_full_store(() => {
    fill_disk()
    _ = strata("study wing --accuracy 128")
    fill_disk()
    _ = strata("remove wing a")
  })
}

table Upkeep | arguments: Str {
  loosen     | "study wing --accuracy 5000"
  add_study  | "study tail --accuracy 0"
  shed       | "shed 1"
  grow       | "capacity 2TiB"
  put        | "put wing b in"
}

// Each command finds this much room on the disk.
type Upkeeps = List<(Upkeep, u8)> where it.size <= 6

test "after any commands on a disk that keeps filling, a grid can be removed" (commands: Upkeeps)
    with scenarios {
  set_time_limit(120s)
  with_full_store(() => {
    for (command, room) in commands {
      scenarios.main_host().edit_disk((edit disk) => disk.free_bytes = room)
      result = run_command("db {command.arguments}")
      expect command == :put or result.exit_code != 3
    }

    fill_disk()
    _ = strata("remove wing a")
  })
}

test "a put that leaves no room for the spare file is refused" with scenarios {
  with_full_store(() => {
    before = (strata("list"), grid_files_of_store())
    remove_file("db/spare")
    scenarios.main_host().edit_disk((edit disk) => disk.free_bytes = 1000)
    expect run_command("db put wing b in").exit_code == 3
    expect (strata("list"), grid_files_of_store()) == before
  })
}

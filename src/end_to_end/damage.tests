// Files that are damaged, lost or unreadable, and what `verify` says of them.
import server/scenarios { CommandResult, remove_file, run_command, write_file }
import ./harness {
  failure, file, files_in, gauge_grid, grid_files_of_store, kill_put, mismatch, number_of,
  small_grid, store_contents, strata, with_full_store, with_store,
}

test "a damaged catalog is reported and left alone" (position: u16, cut: Bool) with scenarios {
  with_store(() => {
    var bad = file("db/catalog")
    at = Int(position) % bad.size
    if cut { bad.truncate(at) } else { bad[at] ^= 1 }
    write_file("db/catalog", bad)
    expect run_command("db study tail --accuracy 1") == failure(4, "the file catalog is damaged")
    expect file("db/catalog") == bad
  })
}

test "a store that has lost its catalog is damaged, and not absent" with scenarios {
  with_full_store(() => {
    remove_file("db/catalog")
    expect run_command("db verify") == failure(4, "the file catalog is missing")
    expect run_command("db shed 1") == failure(4, "the file catalog is missing")
    write_file("project/grids/wing.mesh", "not a store's")
    expect run_command("project verify").exit_code == 1
  })
}

test "verify goes on past a damaged grid, and checks layers that add nothing" with scenarios {
  with_store(() => {
    for name in ["a", "b", "c"] { _ = strata("put wing {name} -", "0,256\n") }
    expect strata("verify") == "wing/a: sound\nwing/b: sound\nwing/c: sound\n"
    write_file("db/grids/1.layer0", file("db/grids/1.layer0").map(byte => ~byte))
    remove_file("db/grids/3.index")
    expect run_command("db verify") == CommandResult {
      ..failure(4, "2 of the grids can't be read in full"),
      stdout: """
        wing/a: the file 1.layer0 is damaged
        wing/b: sound
        wing/c: the file db/grids/3.index is missing

        """,
    }
  })
}

fn needed_files() -> List<Text> {
  files_in("db").filter(name => name != "spare" and name != "put-1.latest")
}

test "the loss of any file that a grid needs is reported as damage" with scenarios {
  command = each("db verify", "db get wing a")
  with_full_store(() => {
    for name in needed_files() {
      contents = file("db/{name}")
      remove_file("db/{name}")
      result = run_command(command)
      expect result.exit_code == 4 and (result.stdout + result.stderr).contains("{name} is missing")
      write_file("db/{name}", contents)
    }
  })
}

test "get and verify report a record of blank cells that's damaged or lost" with scenarios {
  command = each("db verify", "db get wing a", "db get wing a -t 9999 --fill nan")
  with_store(() => {
    _ = strata("put wing a - --fill -9999", gauge_grid)
    var bad = file("db/grids/1.blanks")
    bad[each(0, bad.size - 1)] ^= 1
    write_file("db/grids/1.blanks", bad)
    damaged = run_command(command)
    expect damaged.exit_code == 4 and not damaged.stdout.contains(",")
    expect (damaged.stdout + damaged.stderr).contains("the file 1.blanks is damaged")

    remove_file("db/grids/1.blanks")
    lost = run_command(command)
    expect lost.exit_code == 4 and (lost.stdout + lost.stderr).contains("1.blanks is missing")
  })
}

fn deny(path: Str) {
  scenarios.main_host().edit_disk((edit disk) => disk.denied = [path])
}

test "verify doesn't call a store damaged because it may not read a file" with scenarios {
  with_full_store(() => {
    deny("db/grids/1.layer1")
    expect run_command("db verify").exit_code == 3
  })
}

test "a failed read of any file gives 3, unless damage is found as well" with scenarios {
  command = each("db verify", "db get wing a")
  with_full_store(() => {
    for name in needed_files() {
      deny("db/{name}")
      expect run_command(command).exit_code == 3
    }

    deny("elsewhere")
    _ = strata("put wing b in")
    (unreadable, lost) = each(("1.index", "2.index"), ("2.index", "1.index"))
    deny("db/grids/{unreadable}")
    remove_file("db/grids/{lost}")
    expect run_command("db verify").exit_code == 4
  })
}

test "a file that's damaged anywhere is kept until I delete it, and stops no other change"
    with scenarios {
  set_time_limit(120s)
  name = each("1.index", "1.blanks", "1.layer0", "1.layer2")
  with_store(() => {
    _ = strata("put wing a - --fill -9999 --tile 2", gauge_grid)
    good = file("db/grids/{name}")
    for at in 0..=good.size {
      var bad = copy good
      if at < good.size { bad[at] ^= 1 } else { bad.push(0) }
      write_file("db/grids/{name}", bad)
      before = store_contents()
      expect run_command("db remove wing a") == mismatch(1) and store_contents() == before
    }

    _ = strata("move wing a wing --as damaged")
    _ = strata("put wing b -", "5\n")
    for lost in grid_files_of_store().filter(other => number_of(other) == "1") {
      remove_file("db/grids/{lost}")
    }

    _ = strata("remove wing damaged")
    expect strata("verify") == "wing/b: sound\n"
  })
}

test "a damaged layer that's next to be dropped stops a put that needs the room, until it's deleted"
    with scenarios {
  with_full_store(() => {
    write_file("db/grids/1.layer0", "bad")
    before = store_contents()
    expect run_command("db put wing b in") == mismatch(1) and store_contents() == before
    remove_file("db/grids/1.layer0")
    _ = strata("put wing b in")
    expect strata("verify") == "wing/a: sound\nwing/b: sound\n"
  })
}

test "a grid's layers are kept if its index is lost" with scenarios {
  with_full_store(() => {
    remove_file("db/grids/1.index")
    before = store_contents()
    expect run_command("db {each("shed 1", "remove wing a")}") == mismatch(1)
    expect store_contents() == before
  })
}

fn catalog_reads() -> Int {
  Fs.read.calls.count(call => call.result is some(:ok(found)) and found.starts_with("strata 1\n"))
}

// Returns what verify gives, and how many times it reads the catalog, whose size grows with the
// number of grids.
fn counted_verify() -> (CommandResult, Int) {
  before = catalog_reads()
  result = run_command("db verify")
  expect catalog_reads() > before
  (result, catalog_reads() - before)
}

test "verify doesn't read the catalog again for each grid that lacks a layer" with scenarios {
  with_store(() => {
    for n in 0..20 { _ = strata("put wing g{n} -", small_grid) }
    (_, sound_reads) = counted_verify()
    backup = file("db/catalog")
    _ = strata("shed 60")
    write_file("db/catalog", backup)
    (result, reads) = counted_verify()
    expect result.stdout.count("layer0 is missing") == 20
    expect reads == sound_reads
  })
}

// For each grid, a bit for each of its five files says whether that's spoiled.
type Spoiled = List<u8> where it.size <= 6

test "whichever files are lost or damaged, verify reads the catalog once" (
  grids: Spoiled,
  is_lost: Bool,
) with scenarios {
  set_time_limit(120s)
  with_store(() => {
    for n in 0..grids.size { _ = strata("put wing g{n} - --fill -9999", gauge_grid) }
    _ = kill_put()
    for n, bits in grids {
      for bit, kind in ["index", "blanks", "layer0", "layer1", "layer2"] {
        if ((bits >> bit) & 1) == 0 { continue }
        path = "db/grids/{n + 1}.{kind}"
        if is_lost { remove_file(path) } else { write_file(path, "bad") }
      }
    }

    (result, reads) = counted_verify()
    expect result.stdout.lines().map(line => line.ends_with(": sound"))
      == grids.map(bits => (bits & 31) == 0)
    expect reads == 1
  })
}

// Reading a grid back, at a tolerance, in a window or in another format.
import unix
import server/scenarios { read_file, read_file_bytes, remove_file, run_command, write_file }
import ./harness {
  failure, file, files_in, reading, small_grid, strata, with_full_store, with_store,
}

test "get uses only the layers that its tolerance needs" with scenarios {
  with_full_store(() => {
    expect run_command("db get wing a") == reading(small_grid, "3 of 3 layers: exact")
    expect run_command("db get wing a -t 7") == reading(small_grid, "3 of 3 layers: exact")
    remove_file("db/grids/1.layer0")
    expect run_command("db get wing a -t 8")
      == reading("100008,100008,100248\n104000,101240,100072\n", "2 of 3 layers: ±8")
    for name in ["1.layer1", "1.layer2"] { remove_file("db/grids/{name}") }
    expect run_command("db get wing a -t 2000")
      == reading("102000,102000,102000\n102000,102000,102000\n", "0 of 3 layers: ±2000")
    expect run_command("db get wing a") == failure(4, "the file db/grids/1.layer0 is missing")
  })
}

test "get refuses a tolerance that's no longer possible" with scenarios {
  with_full_store(() => {
    _ = strata("put wing b in")
    expect run_command("db get wing a -t 7")
      == failure(1, "that grid has lost layers, and the best that's left is ±8")
    expect run_command("db get wing a").stderr == "read 2 of 3 layers: ±8\n"
    expect run_command("db get wing c") == failure(1, "study wing has no grid c")
    expect run_command("db get tail a") == failure(1, "there's no study tail")
  })
}

test "get reads a window, into a file outside the store" with scenarios {
  with_full_store(() => {
    expect strata("get wing a --rows 1:2 --columns 1:3 -o out") == ""
    expect file("out") == "101234,100077\n".bytes
    expect run_command("db get wing a --rows 0:3")
      == failure(1, "those rows or columns go past the edge of the grid")
    expect run_command("db get wing a --rows 1:1").exit_code == 2
    expect run_command("db get wing a -o db/catalog")
      == failure(1, "the output can't go in the store's folder")
  })
}

test "a raw grid is signed and little-endian, both ways" with scenarios {
  (format, size, highest) =
    each(("i16", 2, 32767), ("i32", 4, 2147483647), ("i64", 8, Int.max_value()))
  values = [1, -2, highest, -highest - 1]
  raw = values.flat_map(value => copy u64.wrap(value).le_bytes()[..size])
  with_store(() => {
    _ = strata("put wing a - -f {format} --shape 2x2", raw)
    expect strata("get wing a") == "1,-2\n{highest},{-highest - 1}\n"
    _ = strata("get wing a -f {format} -o out")
    expect file("out") == raw
    expect run_command("db put wing b - -f {format}", raw).exit_code == 2
  })
}

test "a value that doesn't fit the format is refused, and no file is left" with scenarios {
  (format, value) = each(("i16", 32768), ("i32", -2147483649))
  with_store(() => {
    _ = strata("put wing a -", "1\n{value}\n")
    expect run_command("db get wing a -f {format} -o out")
      == failure(1, "the value {value} doesn't fit in an {format}")
    expect read_file_bytes("out") is none
  })
}

test "whenever get is told to stop, it leaves the whole output or nothing" with scenarios {
  signal = each(unix.SignalKind.int, :term, :hup)
  with_full_store(() => {
    scenarios.set_disk_fault(:slow(100ms))
    for tenths in 0..12 {
      write_file("saved/out", "old")
      process = scenarios.start_command("db get wing a -o saved/out")
      scenarios.wait(100ms * tenths)
      process.signal(signal)
      code = process.wait_for_exit(60s)
      expect files_in("saved") == ["out"]
      expect read_file("saved/out") == small_grid or (code != 0 and read_file("saved/out") == "old")
    }
  })
}

// Storing a grid, and what `put` accepts as its input.
import server/scenarios { CommandResult, run_command, write_file }
import ./harness {
  failure, file, grid_files_of_store, interfere_at_each_operation, reading, restore, result_of,
  small_grid, store_contents, strata, with_full_store, with_store,
}

test "put writes a file for each layer" with scenarios {
  with_store(() => {
    expect strata("put wing a -", small_grid)
      == "stored wing/a: 2x3, 3 of 3 layers, 73 bytes, exact\n"
    expect grid_files_of_store() == ["1.index", "1.layer0", "1.layer1", "1.layer2"]
    expect grid_files_of_store().sum(name => file("db/grids/{name}").size) == 73
    expect strata("list").ends_with("\n  a: 2x3, 3 of 3 layers, 73 bytes, exact\n")
  })
}

test "put drops layers to make room, the new grid's too" with scenarios {
  with_full_store(() => {
    expect strata("put wing b in") == """
      dropped layer 0 of wing/a: 3 bytes, exact -> ±8
      dropped layer 0 of wing/b: 3 bytes, exact -> ±8
      stored wing/b: 2x3, 2 of 3 layers, 70 bytes, ±8

      """
    expect grid_files_of_store()
      == ["1.index", "1.layer1", "1.layer2", "2.index", "2.layer1", "2.layer2"]
  })
}

test "a quiet put reports only its drops" with scenarios {
  with_full_store(() => {
    expect strata("put wing flat - --quiet", "5,5\n") == ""
    _ = strata("remove wing flat")
    expect strata("put wing b in --quiet") == """
      dropped layer 0 of wing/a: 3 bytes, exact -> ±8
      dropped layer 0 of wing/b: 3 bytes, exact -> ±8

      """
    expect strata("list").contains("  b: 2x3")
  })
}

table Refused | arguments: Str                              | input: Str              | message: Str {
  no_study    | "tail b"                                    | "1"                     | "there's no study tail"
  taken       | "wing a"                                    | "1"                     | "study wing already has a grid a"
  empty       | "wing b"                                    | ""                      | "the input has no values"
  only_mark   | "wing b"                                    | "\u{feff}"              | "the input has no values"
  blank_row   | "wing b"                                    | "1\n\n2\n"              | "row 2 has 0 values where 1 were expected"
  ragged      | "wing b --tile 1"                           | "1,2\n3,4,5\n"          | "row 2 has 3 values where 2 were expected"
  fraction    | "wing b --tile 2"                           | "1 2\n3 4\n5 6.5\n"     | "value 2 of row 3 isn't a 64-bit integer"
  cut_csv     | "wing b --shape 2x1"                        | "1\n"                   | "the input ends early, in row 2"
  narrow      | "wing b --shape 1x2"                        | "1\n"                   | "row 1 has 1 values where 2 were expected"
  cut_raw     | "wing b -f i16 --shape 2x2"                 | "aabbccd"               | "the input ends early, in row 2"
  long_raw    | "wing b -f i16 --shape 1x2"                 | "aabbc"                 | "the input has more than its shape holds"
  vast_raw    | "wing b -f i64 --shape 1x72057594037927936" | "a"                     | "the input ends early, in row 1"
  huge        | "wing b"                                    | "9223372036854775808\n" | "value 1 of row 1 isn't a 64-bit integer"
  no_room     | "wing b"                                    | "0,99999999999999\n"    | "the studies' accuracy allows freeing 4 bytes, of the 163 needed"
}

test "a put that's refused drops nothing and leaves nothing" with scenarios {
  case = each(Refused.all)
  with_full_store(() => {
    before = (strata("list"), grid_files_of_store())
    expect run_command("db put {case.arguments} -", case.input) == failure(1, case.message)
    expect (strata("list"), grid_files_of_store()) == before
  })
}

test "the extremes read back, from any spacing and line ending" with scenarios {
  with_store(() => {
    _ = strata("put wing a -", " -9223372036854775808\t+0\r\n9223372036854775807 , -1\n")
    expect strata("get wing a") == "-9223372036854775808,0\n9223372036854775807,-1\n"
  })
}

test "rows that end in a bare carriage return aren't run together" with scenarios {
  with_store(() => {
    expect run_command("db put wing a -", "1 2\r3 4\r")
      == failure(1, "row 1 has no line end (LF or CR LF), so the input may be cut off")
    expect run_command("db put wing a -", "1 2\r3 4\r\n")
      == failure(1, "row 1 has a line break inside it, and rows must end in LF or CR LF")
    expect grid_files_of_store().is_empty()
  })
}

test "text that's cut off inside its last number is refused, and nothing is dropped"
    with scenarios {
  shape = each("", "--shape 2x2")
  with_full_store(() => {
    _ = strata("capacity 160")  // There's room for what was given, if layers are dropped.
    before = store_contents()
    expect run_command("db put wing b - {shape}", "101325,101300\n101280,101")
      == failure(1, "row 2 has no line end (LF or CR LF), so the input may be cut off")
    expect store_contents() == before
  })
}

test "an empty cell between tabs is refused, and a tab at a row's end isn't" with scenarios {
  with_store(() => {
    expect run_command("db put wing a -", "1\t\t3\n4\t5\t\n")
      == failure(1, "value 2 of row 1 isn't a 64-bit integer")
    expect strata("put wing a -", "100000\t100015\t100255\t\r\n  104000 \t 101234   100077\n")
      == "stored wing/a: 2x3, 3 of 3 layers, 73 bytes, exact\n"
    expect run_command("db get wing a") == reading(small_grid, "3 of 3 layers: exact")
  })
}

// It's too long to be read at one go.
fn solver_step(value: Int, rows: Size = 1000) -> Text { "{value},{value + 1}\n".repeat(rows) }

fn changed_input() -> CommandResult {
  failure(3, "the file in changed while it was being read, so nothing was stored")
}

test "a file that's rewritten during a put isn't stored" with scenarios {
  with_store(() => {
    before = store_contents()
    write_file("in", solver_step(100_000))
    scenarios.set_disk_fault(:slow(100ms))
    process = scenarios.start_command("db put wing a in")
    scenarios.wait(50ms)
    write_file("in", solver_step(200_000))
    expect result_of(process) == changed_input()
    expect store_contents() == before
  })
}

test "whenever and however its file is rewritten, a put stores one whole version or nothing"
    with scenarios {
  set_time_limit(120s)
  first = solver_step(100_000)
  second = each(
    solver_step(200_000),
    solver_step(200_000, rows: 10),
    solver_step(100_000, rows: 1001),
    solver_step(3_000_000_000),
  )
  with_store(() => {
    before = store_contents()
    var outcomes = List<Text>()
    _ = interfere_at_each_operation(
      "put wing a in",
      set_up: () => {
        restore(before)
        write_file("in", first)
        scenarios.wait(1s)
      },
      interfere: () => write_file("in", second),
      check: result => {
        if result.exit_code == 0 {
          outcomes.push(strata("get wing a"))
        } else {
          expect result == changed_input() and store_contents() == before
          outcomes.push("changed")
        }
      },
    )

    outcomes.dedup()
    expect outcomes.map(outcome => [second, "changed", first].find(outcome)) == [0, 1, 2]
  })
}

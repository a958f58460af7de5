import sim
import system { FakeDisk }
import ./grid_files { Writer }

with Fs, Disk, FileInfo, FileControl = FakeDisk.new()

// Its one grid has all sixteen layers, whose names don't sort in their order.
fn make_store() {
  create("db", 1000)
  _ = change("db", (edit state, edit turn) => {
    id = begin_put(edit turn, state)
    var writer = Writer.new(turn, id, 2, 2)
    writer.add_row([Int.min_value(), Int.max_value()])
    state.set_accuracy("wing", 0)
    state.add_grid("wing", "a", writer.finish())
  })
}

fn has_no_gap() -> Bool {
  names = List.filled_by(16, level => "1.layer{level}") + ["1.index"]
  names.map(name => Fs.files.has("db/grids/{name}")).is_sorted()
}

test "whatever fails, no layer's file goes while a finer one remains" {
  make_store()
  always(has_no_gap, () => {
    simulate(() => sim.with_crashes(() => {
      _ = change("db", (edit state, _) => state.remove_grid("wing", "a")) catch _ {}
    }))

    Disk.restart(Sim.below(9))
  })

  // The next change finishes any deletions, and keeps what's still listed.
  _ = change("db", (edit state, _) => state.set_accuracy("tail", 0))
  is_kept = catalog_file.load("db").study("wing").grids.has("a")
  expect io.list_names("db/grids").size == if is_kept { 17 } else { 0 }
}

// The commands that take more than a line or two.
import io
import ./catalog { Name }
import ./formats { RowReader }
import ./grid_files { Writer }
import ./options { Put }
import ./reports
import ./shedding
import ./store

// The new grid competes with the others for room, so it may lose layers at once.
pub fn put(folder: Path, study: Name, name: Name, input: Path?, options: Put) {
  var report = ""
  store.change(folder, (edit state) => {
    state.check_can_add(study, name)
    var rows = RowReader.open(io.reader_or_stdin(input))
    var writer =
      Writer.new(store.grid_folder(folder), state.next_id, rows.current().size, options.tile)
    writer.add_row(rows.current())
    while rows.advance() { writer.add_row(rows.current()) }
    state.add_grid(study, name, writer.finish())
    drops = shedding.shrink_to(edit state, state.capacity)
    report = reports.stored(state, study, name, drops)
  })

  io.write_stdout(report)
}

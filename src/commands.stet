// The commands that take more than a line or two.
import file_details
import io
import tasks
import ./catalog { Catalog, Name }
import ./catalog_file
import ./formats { RowReader }
import ./grid_files { Reader, Writer }
import ./input { Input }
import ./leftovers { WrongCatalog }
import ./options { Get, Put }
import ./reports
import ./shedding { Drop, NoRoom }
import ./snapshots { Need, Snapshot }
import ./store
import ./turns { Turn }
import ./windows { Window }

pub table Refusal | message: LogLine {
  out_in_store    | "the output can't go in the store's folder"
  outside_grid    | "those rows or columns go past the edge of the grid"
}

// Makes a change, and prints the report that `work` returns, even if the disk fails afterward.
fn change<E>(folder: Path, work: fn(edit Catalog, edit Turn) -> Text fails E | io.Error) {
  var report = ""
  late = store.change(folder, (edit state, edit turn) => { report = work(edit state, edit turn) })
  io.write_stdout(report)
  if late is some(failure) { fail failure }
}

pub fn set_accuracy(folder: Path, study: Name, accuracy: u64) {
  change(folder, (edit state, _) => {
    state.set_accuracy(study, accuracy)
    ""
  })
}

pub fn remove(folder: Path, study: Name, name: Name) {
  change(folder, (edit state, _) => {
    state.remove_grid(study, name)
    ""
  })
}

// The new grid competes with the others for room, so it may lose layers at once.
pub fn put(folder: Path, study: Name, name: Name, path: Path?, options: Put) {
  claim before Writer.new(_, id, _, _, _) { last store.begin_put returned id }

  change(folder, (edit state, edit turn) => {
    state.check_can_add(study, name)
    source = Input.open(path)
    var writer = {
      var rows = RowReader.open(source.reader(), options.format, options.shape, options.fill)
      id = store.begin_put(edit turn, state)
      write_rows(edit rows, turn, id, options)
    } catch e {
      // A file that's being rewritten may well seem cut off or garbled.
      source.check_unchanged()
      fail e
    }

    source.check_unchanged()
    grid = writer.finish()
    store.check_written(turn, grid)
    state.add_grid(study, name, grid)
    drops = shedding.shrink_to(edit state, state.capacity)
    var report = reports.losses(drops)
    if not options.quiet { report.add(reports.stored(state, study, name)) }
    report
  })
}

fn write_rows(edit rows: RowReader, turn: Turn, id: Size, options: Put) -> Writer {
  claim if succeeds { result.is_ready() }

  columns = rows.current().size
  var writer = Writer.new(turn, id, columns, options.tile, options.fill)
  writer.add_row(rows.current(), rows.current_blank())
  while rows.advance() { writer.add_row(rows.current(), rows.current_blank()) }
  writer
}

pub fn get(folder: Path, study: Name, name: Name, options: Get) {
  // It uses the fewest layers that meet the tolerance, or without one, all that remain.
  claim before grid_files.Reader.each_row(used, _, _) {
    if options.tolerance is some(tolerance) {
      used.error() <= tolerance and every level in used.skipped..used.grid.layers.size {
        used.grid.layers[level].error_without > tolerance
      }
    } else {
      used.skipped == used.grid.dropped
    }
  }

  // Values are never passed off without their error.
  claim if succeeds { Stderr.write returned :done }

  out = options.out?.path()
  if out is some(path)
      and is_saved(path)
      and io.is_within(file_details.resolve_link(path), folder) {
    fail Refusal.out_in_store
  }

  reader = open_grid(folder, study, name, options.tolerance)
  whole = Window.whole(reader.grid.shape)
  window = Window {
    rows: options.rows else whole.rows,
    columns: options.columns else whole.columns,
  }

  if not window.fits(reader.grid.shape) { fail Refusal.outside_grid }

  // The command line has already checked a fill that it names.
  fill = options.fill else reader.grid.blanks?.fill
  if fill is some(used) and not options.format.can_hold(used) {
    fail formats.Problem.fill_does_not_fit(used, options.format)
  }

  var line = List<u8>()
  io.save_or_print(out, add => reader.each_row(window, (row, blank) => {
    // Nothing else here waits, so this is the only place where Ctrl-C is noticed.
    if not tasks.yield_now() { fail io.Error { path: "the output", reason: :canceled } }
    line.clear()
    formats.write_row(row, blank, fill, options.format, edit line)
    add(line)
  }))

  if Stderr.write("{reports.precision(reader)}\n") is :failed(reason) {
    fail io.Error { path: "standard error", reason }
  }
}

fn open_grid(folder: Path, study: Name, name: Name, tolerance: u64?) -> Reader {
  need: Need = if tolerance is some(error) { :within(error) } else { :all_that_remain }
  var latest = Snapshot.of(folder)
  latest.open_grid(:named(study, name), need) else fail latest.catalog.why_unlisted(study, name)
}

// Returns false for a pipe or a device, which is written directly and not saved as a file.
pub fn is_saved(out: Path) -> Bool { (io.stat(out)?.kind else :file) == :file }

pub fn move(folder: Path, study: Name, name: Name, new_study: Name, new_name: Name) {
  change(folder, (edit state, _) => {
    state.move_grid(study, name, new_study, new_name)
    reports.moved(state, study, name, new_study, new_name)
  })
}

pub fn shed(folder: Path, size: Size, is_dry_run: Bool) {
  make_room(folder, is_dry_run, (edit state) => shedding.shrink_to(edit state, state.used() - size))
}

pub fn set_capacity(folder: Path, capacity: Size, is_dry_run: Bool) {
  make_room(folder, is_dry_run, (edit state) => {
    state.capacity = capacity
    shedding.shrink_to(edit state, capacity)
  })
}

fn make_room(folder: Path, is_dry_run: Bool, shrink: fn(edit Catalog) -> List<Drop> fails NoRoom) {
  claim if is_dry_run { store.change never called }

  if is_dry_run {
    var state = catalog_file.load(folder)
    drops = shrink(edit state)
    io.write_stdout("{reports.shed(state, drops)}this was a dry run, so nothing has changed\n")
  } else {
    change(folder, (edit state, _) => {
      drops = shrink(edit state)
      reports.shed(state, drops)
    })
  }
}

// If no damage was found, it's only that reading failed.
pub data Unsound { grids: Size, has_damage: Bool }

pub Unsound is Shown {
  fn text(self) -> LogLine { "{@grids} of the grids can't be read in full" }
}

pub fn verify(folder: Path) {
  var latest = Snapshot.of(folder), unsound = 0, has_damage = false
  var mismatched: Size? = none
  for study_name, study in copy latest.catalog.studies {
    for name, grid in study.grids {
      verdict = {
        // Another command may have moved it since, or removed it.
        reader = latest.open_grid(:id(grid.id), :all_that_remain) else continue
        reader.each_row(Window.whole(reader.grid.shape), (_, _) => {})
        copy "sound"
      } catch e {
        unsound += 1
        if e is grid_files.Damaged(damage) {
          has_damage = true
          if damage is :wrong_index(id) { mismatched = id }
        }

        "{e}"
      }

      io.write_stdout("{study_name}/{name}: {verdict}\n")
    }
  }

  // A failure to look mustn't hide damage that has been found.
  latest.check_leftovers() catch io.Error(error) {
    if unsound == 0 { fail error }
  }

  if mismatched is some(id) { fail WrongCatalog.mismatch(id) }
  if unsound > 0 { fail Unsound { grids: unsound, has_damage } }
}

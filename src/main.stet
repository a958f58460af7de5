// strata STORE COMMAND
//
// A store for grids of scaled integers, which gives up precision when it runs short of space.
import cli
import io
import sockets
import ./catalog
import ./catalog_file
import ./commands
import ./formats
import ./grid_files
import ./input
import ./leftovers
import ./marks
import ./options { Command, Options }
import ./reports
import ./shedding
import ./snapshots
import ./spare
import ./store
import ./sweeping
import ./turns

// Nothing else can change or delete a file, so the sweep's claims cover every command.
claim never uses files except [
  files.read,
  io.Folder.open_to_edit,
  io.Folder.open_or_create,
  io.Folder.lock,
  io.Folder.save_new,
  io.make_folders,
  io.save_or_print,
  marks.add,
  spare.keep,
  spare.give_up,
  catalog_file.save,
  catalog_file.save_through_mark,
  sweeping.sweep,
  grid_files.Writer.add_row,
  grid_files.Writer.finish,
]

// The exit codes. A mistake in the command line gives 2.
const refused = 1
const io_failed = 3
const damaged = 4

fn run(folder: Path, command: Command) {
  // No command can get around a study's accuracy, by changing it or by moving or removing a grid
  // unasked.
  claim before catalog.Catalog.set_accuracy(_, changed, accuracy) {
    command is :study(asked, wanted) and changed == asked and accuracy == wanted.accuracy
  }

  claim before catalog.Catalog.remove_grid(_, owner, removed) {
    command is :remove(asked_study, asked_grid) and owner == asked_study and removed == asked_grid
  }

  claim before catalog.Catalog.move_grid(_, owner, moved, new_owner, new_name) {
    command is :move(asked_study, asked_grid, wanted_study, wanted)
      and owner == asked_study
      and moved == asked_grid
      and new_owner == wanted_study
      and new_name == (wanted.new_name else asked_grid)
  }

  // A move writes no grid's files, and drops no layer.
  claim if command is :move(_, _, _, _) {
    grid_files.Writer.add_row never called
      and grid_files.Writer.finish never called
      and catalog.Catalog.drop_finest never called
  }

  claim if command is :shed(_, asked) | :capacity(_, asked) and asked.dry_run {
    store.change never called
  }

  match command {
    :init(init) => store.create(folder, init.capacity.bytes)
    :study(name, required) => commands.set_accuracy(folder, name, required.accuracy)
    :put(study, grid, file, put) => commands.put(folder, study, grid, file.path(), put)
    :get(study, grid, get) => if get.out is some(out) and commands.is_saved(out.path()) {
      cancel_on_signal(() => commands.get(folder, study, grid, get))
    } else {
      commands.get(folder, study, grid, get)
    }
    :shed(size, trial) => commands.shed(folder, size.bytes, trial.dry_run)
    :capacity(size, trial) => commands.set_capacity(folder, size.bytes, trial.dry_run)
    :move(study, grid, new_study, move) => {
      commands.move(folder, study, grid, new_study, move.new_name else grid)
    }
    :remove(study, grid) => commands.remove(folder, study, grid)
    :list => io.write_stdout(reports.listing(catalog_file.load(folder)))
    :show(study, grid) =>
      io.write_stdout(reports.layer_listing(catalog_file.load(folder), study, grid))
    :verify => commands.verify(folder)
  }
}

// A save that's canceled removes its unfinished file, and one that's killed doesn't. A pipe
// leaves nothing to clean up, and a write to it may block, so it's better killed.
fn cancel_on_signal<E>(work: fn() fails E) {
  (_, received) = sockets.until_signal([:int, :term, :hup], 5s, work)
  if received is some(signal) { Signals.exit_with_signal(signal) }
}

fn main() -> u8 {
  given = cli.read<Options>("strata") catch e { return cli.report(e) }
  run(given.store.path(), given.command) catch e {
    return match e {
      catalog.Refusal(refusal) => io.report(refused, "strata: {refusal}")
      catalog_file.NoStore(refusal) => io.report(refused, "strata: {refusal}")
      store.Refusal(refusal) => io.report(refused, "strata: {refusal.message}")
      commands.Refusal(refusal) => io.report(refused, "strata: {refusal.message}")
      snapshots.TooCoarse(refusal) => io.report(refused, "strata: {refusal}")
      shedding.NoRoom(shortage) => io.report(refused, "strata: {shortage}")
      formats.Problem(problem) => io.report(refused, "strata: {problem}")
      input.Changed(problem) => io.report(io_failed, "strata: {problem}")
      turns.Replaced(problem) => io.report(io_failed, "strata: {problem}")
      store.LateFailure(problem) => io.report(io_failed, "strata: {problem}")
      io.Error(error) => io.report(io_failed, "strata: {error}")
      commands.Unsound(found) => {
        io.report(if found.has_damage { damaged } else { io_failed }, "strata: {found}")
      }
      leftovers.WrongCatalog(damage) => io.report(damaged, "strata: {damage}")
      grid_files.Damaged(damage) => io.report(damaged, "strata: {damage}")
    }
  }

  0
}

# strata
strata is a store for grids of scaled integers, such as simulated pressure fields. It's for people
who produce more grids than they can keep at full precision. When it runs short of space, it gives up
precision instead of whole grids, and says exactly how much it gave up.

Each grid is cut into tiles and written as layers of four bits, from coarse to fine, with one
compressed, immutable file for each layer. A reader names a tolerance, and only the layers that it
needs are read. Each grid belongs to a study, which sets the largest error that it accepts. Within
that limit, the store drops the layers that free the most bytes for the least added error.

## A first run
Build the program with `stet release -o out/strata`, and put out/ on your PATH. These commands make a
store of 140 bytes in the folder db, and a study that accepts an error of 10. They store a grid, and
read it back roughly.

```console
$ strata db init --capacity 140
$ strata db study wing --accuracy 10
$ printf '100000,100015,100255\n104000,101234,100077\n' > run.csv
$ strata db put wing a run.csv
stored wing/a: 2x3, 3 of 3 layers, 73 bytes, exact
$ strata db get wing a --tolerance 200
100128,100128,100128
103968,101152,100128
read 1 of 3 layers: ±128
```

A second grid fits only if both lose their finest layer. After that the store refuses an exact read,
and refuses to free any more, since that would break the study's accuracy.

```console
$ strata db put wing b run.csv
dropped layer 0 of wing/a: 3 bytes, exact -> ±8
dropped layer 0 of wing/b: 3 bytes, exact -> ±8
stored wing/b: 2x3, 2 of 3 layers, 70 bytes, ±8
$ strata db get wing a --tolerance 0
strata: that grid has lost layers, and the best that's left is ±8
$ strata db shed 1
strata: the studies' accuracy allows freeing 0 bytes, of the 1 needed
```

The layers are in db/grids, and the file db/catalog lists the studies and their grids.

## What's proved, and what's only tested
So long as the store's files are intact, it's proved that a grid's values come back within the stated
error, that what a grid has lost is within its study's accuracy, and that a drop takes only a grid's
finest remaining layer. Crashes, damage, restoring a backup, running commands at once, choosing the
cheapest layer to drop, and parsing and printing the numbers are only tested.
[The last section](#the-proofs-and-tests-in-detail) says just where each proof stops.

## Commands
| `strata STORE …` | What it does |
|-|-|
| `init --capacity SIZE` | It makes a store. A size is written as `4096`, `500G` or `2TiB`. |
| `study NAME --accuracy ERROR` | It adds a study, or changes the largest error that it accepts. It can't ask for precision that's already gone. |
| `put STUDY GRID FILE` | It stores a grid (`-` is standard input), and drops layers if it needs the room. `--tile` sets the tiles' side, which is 128 by default. `--quiet` reports only the drops. |
| `get STUDY GRID` | It prints a grid, or saves it to `--out`, and states its error on standard error. Without `--tolerance` it gives the best that's left. `--rows 0:100` and `--columns 50:60` read only a window's tiles. |
| `shed SIZE` | It frees at least that many bytes. `--dry-run` only says what would go. |
| `capacity SIZE` | It changes the capacity, and drops layers to fit it. It has `--dry-run` too. |
| `move STUDY GRID NEW_STUDY` | It moves a grid to another study. `--as NAME` renames it, there or in its own study. |
| `remove STUDY GRID` | It deletes a whole grid, whatever its study requires. |
| `list`, `show STUDY GRID` | They list the grids, or one grid's layers, with their sizes and errors. |
| `verify` | It reads every grid and reports any damage. |

The exit code is 1 for a refusal, 2 for a wrong command line, 3 if reading or writing failed, and 4 if
the store is damaged. `verify` gives 4 only if it found damage. If the disk fails after a change is
made, the command still reports all its drops, says that the change was made, and exits with 3.

### Input
Values are 64-bit integers, and errors are in the same units. A grid is text, with a line for each row
and commas, tabs or spaces between values, or raw little-endian with `--format i16`, `i32` or `i64`. A
raw input needs `--shape ROWSxCOLUMNS`.

- In a row without commas a space always separates values, so `101 325` is two.
- An empty cell is refused. In a row without commas, each tab has to follow a value, with nothing but
  spaces between them. So a row may end in one tab, but can't begin with one.
- Every row of text has to end in LF or CR LF, the last too, or it's refused as possibly cut off.
- **Give `--shape` when you pipe into `put`,** since a source that fails midway may leave a shorter
  grid. Nothing else catches a cut just after a line end.
- If a regular file's size or modification time changes while it's read, `put` exits with 3, and
  stores and drops nothing. That includes `- < FILE`, unless part of it has been read already. It
  can't catch what comes through a pipe, a writer that pauses for the whole read, or a write that
  leaves both as they were: one through a memory map, within one tick of the disk's clock, or that
  puts the time back. It's safest to write each step under a new name.

### Blank cells
A grid around a body has cells with no pressure. `put --fill VALUE` makes every cell that equals VALUE
*blank*, and `get` writes that fill in just those cells, whatever has been dropped. Layers, the values
read back and every bound come from the other cells alone.

```console
$ strata flow init --capacity 1M
$ strata flow study wing --accuracy 10
$ printf '%s\n' -9999,-10127,-9872 -6127,-9999,-8893 > gauge.csv
$ strata flow put wing a gauge.csv --fill -9999
stored wing/a: 2x3, 3 of 3 layers, 117 bytes, exact, 2 blank as -9999
$ strata flow get wing a --tolerance 200
strata: a cell that has a value would be written as the fill, -9999: name another with --fill
$ strata flow get wing a --tolerance 200 --fill nan
nan,-9999,-9999
-6159,nan,-8975
read 1 of 3 layers: ±128
```

- A fill is a 64-bit integer that the format can hold, or `nan`, for text. Under `--fill nan`, a cell
  is blank if it's `nan` or `-nan`, in any case, and it counts as a value between tabs. Otherwise
  `nan` is refused, since it may mean that a run diverged.
- A true value that equals the fill is taken as blank, so **use a fill that no pressure can be.**
- `get` fails with 1 if a value would be written as the fill, as an approximated one may. Earlier rows
  may have been printed by then, but `--out` saves nothing. It fails before any output if the format
  can't hold the grid's fill. Either way, name another with `--fill`.
- The record of which cells are blank counts toward the capacity and is never dropped. `show` gives
  its size. It's read in strips of whole rows, of about a million cells, and a window reads only those
  that it touches.
- For a compact body the record takes about a byte for each row that the body crosses, and a large
  noisy grid takes at most 1% more room with `--fill` than without. Neither holds for other shapes: a
  rotor of 24 blades in a grid of 2,000 by 2,000 took 1.66% more. A grid of 500 by 500 that's mostly
  body can take up to 2% more, and cells that are blank at random take up to 1.5 bits for each cell of
  the grid.

### Moving and renaming
`move` changes only the catalog. So a large grid moves as quickly as a small one, it needs none of
the capacity, and it reads back just as it did.

- The new study's accuracy applies from then on. In a looser study the grid may lose more layers when
  space is next needed. A study that requires more than the grid has left refuses it with 1, until you
  loosen that study.
- The new study has to exist, and the name has to be free in it. The old name is free at once, and the
  old study stays.
- The grid is listed last in its study, even after a rename, but keeps its age for ties between drops.

### Space, time and memory
- The capacity counts the files in STORE/grids. A new grid is written in full before anything is
  dropped for it, so leave the disk room for one more grid and a few copies of the catalog. If the
  disk does fill, the store gives up a small spare file so that `shed` and `remove` can still run.
- grids/ can't be a link that leads out of the store's folder.
- Errors are compared as plain integers across all studies, since the store never learns a grid's
  scale. So a study that's scaled more finely keeps its layers longer, at the others' cost.
- Readers never wait, but commands that change the store take turns, so a `put` holds up the others
  for as long as its pipe stays open. **Two puts into one store that are fed by one `tee` can wait for
  each other forever.**
- Files are read once before they're deleted, so freeing space takes as long as reading it.
- On four cores, a smooth but noisy grid of 10,000 by 10,000 (400 MB as i32, 117 MB as layers) is
  stored in 1.1 s and read in 0.7 s, in 23 MB of memory. Memory grows with a grid's width, since one
  row of tiles is held at a time, and by a few hundred bytes for each tile, so very small tiles are
  costly.

## Backing up and restoring
To back up, copy the whole folder to a new name while you hold the store's lock, so that no change
runs meanwhile. To restore, rename a copy of the backup into the store's place, or switch a link to
it. Both are safe at any instant. This goes on with the store from the first run:

```console
$ flock db cp -a db backup
$ strata db remove wing b
$ cp -a backup restored && mv db db-old && mv restored db
$ strata db verify
wing/a: sound
wing/b: sound
```

To restore the catalog alone, hold the lock too, as in `flock db cp backup/catalog db/catalog`.

**Don't copy a backup over a store.** That overwrites grids' files, and if the backup caught the last
moment of a `put`, it has that grid cleared as unfinished. The `put-N` files beside the catalog belong
to the store, and go wherever its grids/ goes.

### If the store refuses changes afterward
Each grid has a number, and its files are `grids/N.index`, `grids/N.layerK` and, if it has a fill,
`grids/N.blanks`. The store keeps any such file that its catalog can't account for. A change then
exits with 4, touches nothing, and gives one of two reasons.

- **"The catalog is older than the grids."** There are files of a grid that was stored after the
  catalog was saved, and that stops every change.
- **"The catalog doesn't match the grids."** In another store, or once the whole folder has been
  restored, a number may stand for another grid. So a file is deleted only if its grid's index has the
  checksum in the catalog, and the file matches its own checksums. Each index has a random tag, so
  even grids with the same values differ. A file that fails this check stops every change if the
  catalog doesn't list it, and otherwise only the changes that would delete it.

Either way, put the right catalog back, or move the files that the message names out of grids/, and
the store works again. Move them back in only together with a catalog that lists them. `get`, `list`,
`show` and dry runs work meanwhile. `verify` reports on the listed grids, and then gives the same
reason for an unlisted file, or for a listed grid with the wrong index.

A damaged file can't be told from another grid's, and nor can any file of a grid whose index is
damaged or missing, so they get the same refusal. **A damaged layer that's next to be dropped stops a
`put` that needs the room,** until you delete that file. To get rid of a damaged grid, delete or move
away `grids/N.*`, for the number that `remove` gives, and `remove` it again.

### What the store can't tell
- An older catalog goes unnoticed if no grid that was stored since has files in grids/. The studies,
  their accuracies, the capacity and each grid's study and name then go back to what they were,
  without a word. Layers and grids that have gone since are reported as missing by `verify` and `get`,
  but don't stop a change.
- The next change clears a failed or killed `put`, which it knows by the file `put-N.unfinished`.
  Without that file it keeps the grid's files and refuses as above. With it, files with that number
  count as the `put`'s, unless the catalog lists them, or there's a whole index among them that's
  neither the `put`'s nor the catalog's.
- The next change also clears what a failed or killed `remove` leaves. Until that change, the catalog
  also deletes a copy of the removed files that's put back.

### If you restore while a change is running
A change keeps to the folder that it opened. If meanwhile a link is switched, the folder is moved or
restored, or the catalog or a `put`'s own files are replaced, the change is either already made, whole,
in the old store, or exits with 3. Both stores keep their other grids, and take further changes.

No system call both checks a file and acts on it. So if you replace files *inside* the folder without
holding the lock, four instants can't be covered:

- Between the last check and the catalog's rename, which may span a sync of the disk, a restored
  catalog is overwritten. Put it back again.
- Between checking a file and deleting it, a file that takes its name is deleted.
- Between a `put`'s check and its making a file, a restore leaves that file with no
  `put-N.unfinished`. Changes are then refused until it's moved away.
- While a grid's files arrive under a running `put`'s number, they count as the `put`'s until their
  index or their catalog is there too.

## Stores from earlier builds
Earlier builds' stores read back and take changes, including grids with blank cells.

- Once this build has changed a store, builds from before grids had tags call its catalog damaged, and
  leave it alone.
- Those builds' grids have no tag, so two of them with the same number and values count as one.
- What their failed or killed `remove` left isn't cleared, and what an earlier build's killed `put`
  left may not be. Changes are then refused until you move those files away.

## The proofs and tests in detail
### What's proved
These hold for every input, in commands that don't panic or run out of memory. They all suppose that
the store has the right catalog, and that a file reads back as it was written. The rules about the
catalog are proved of the copy that a command holds in memory. That each command makes the change that
you asked for, saves it and reports it, that commands take turns, and that `init` never replaces a
store, are only tested.

- **A grid reads back as stated.** With all its layers its values are exact. Without its finest, no
  cell that has a value is off by more than the recorded error, and one of them is off by just that
  much. The proof follows each row through tiles, layers, compression and the bytes of each file, and
  back out for any window. Parsing and printing the values, printing the error, and that a sound grid
  is read to its end without a failure, are only tested.
- **Just the cells that were stored as blank read back as blank,** in any window and with any layers.
  An integer fill goes in those cells of a row and no other, and the row is refused just when another
  cell equals the fill. Finding and counting the blank cells in the input, that `get` fills every row
  with the right fill, writing `nan`, and that blank cells add no layer and widen no bound, are only
  tested.
- **Compression loses nothing,** and its entropy coder doesn't panic, whatever bytes it's given to
  decode. How much it saves is only tested.
- **No grid's recorded error is ever more than its study's required accuracy,** whatever the command.
  Only `study` sets an accuracy, only `move` moves a grid and only `remove` removes one, each for the
  names that it's given. A dry run of `shed` or `capacity` never starts a change.
- **A move changes only where the catalog lists its grid.** The grid's number, layers, errors and
  fill stay as they were, and so do every other grid, every accuracy and the bytes used. The catalog
  refuses it, and is unchanged, just when the grid or the new study is missing, the name is taken, or
  the grid is off by more than that study accepts. `move` never calls the code that writes a grid or
  drops a layer. That `get` then prints the same, the order in `list` and `verify`, and ties between
  drops, are only tested.
- **A drop takes a grid's finest remaining layer and no other,** and the catalog can't record a gap.
  In the catalog, adding, removing or dropping from one grid changes no other grid and no accuracy,
  and setting an accuracy changes no grid. That the dropped files do go, finest first, is only tested.
- **Clearing out grids/ never deletes a file that the catalog lists.** So each listed grid keeps its
  index, its record of blank cells and the layers that its study requires. The only other code that
  changes files is what writes a new grid, the catalog, the `put-N` files, the spare file and `get`'s
  output. That those leave stored grids alone, wherever `--out` points, is only tested.
- **No grid's file is deleted without a check of whose it is.** That passes only if its put is marked
  as unfinished, or the catalog has reached its number and the comparison with that grid succeeds.
  Clearing out deletes nothing if it finds the catalog wrong. This alone doesn't make a restore safe.
  The comparison itself, finding the grid to compare with, reading numbers and marks from file names,
  telling a put's files from a stored grid's, refusing before the catalog is saved, and noticing that
  a store, a file or an input has changed, are only tested.
- **Shedding frees the room that it's asked for, or drops nothing.** It drops nothing if the grids
  already fit, no grid could have kept the last layer that it lost, and its list of drops is just
  those that it made. That the cheapest go first, that it's refused only when it has to be, and that
  each command asks for the right amount, are only tested.
- **A read with a tolerance uses the fewest layers that meet it,** and opens no other layer's file.
  It's refused as too coarse only if the layers that remain can't meet it. Without a tolerance it
  uses all that remain. `get` succeeds only if its write to standard error does.

### What's tested or checked as it runs
The tests in src/end_to_end/ run the whole program on a simulated machine, with a file for each
subject. Each module's own tests are beside it.

- Grids are written, read and measured at every depth, with values anywhere in 64 bits, any share of
  blank cells, and tiles of up to 128 by 128. Random histories of commands are measured against what
  was put.
- The order of drops, and which layers are spared, are tested against plain models, and against the
  best choice at each price of error in bytes.
- Kills, power cuts, failing and full disks, damaged files, cut or rewritten input, Ctrl-C and pairs of
  commands at once are simulated. So are random restores, and replacing the store before each file
  operation of `put`, `shed` and `remove`.
- The stores in test/stores/, which earlier builds wrote, have to read back. The proofs would allow
  the format to change, and this doesn't.
- Scripts in test/ run the built program on large grids and real pipes. They measure the 1% for
  `--fill` on a disc and a single blade, in grids of 1,200 by 1,000.
- The capacity is checked before every change is saved, and a checksum on everything that's read
  from the store. `verify` finds damage by those checksums and by decoding. It can't compare a grid
  with the original.

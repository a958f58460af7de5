# strata
A store for grids of scaled integers, such as simulated pressure fields, that frees space by giving
up precision and says exactly how much it gave up.

Each grid is cut into tiles and written as layers of four bits, from coarse to fine, with one
compressed, immutable file for each layer. A reader names a tolerance, and only the layers that it
needs are read. When the store is over its capacity, it drops the layers that free the most bytes for
the least added error, but never one that a study's required accuracy depends on.

## Using it
Build it with `stet release -o out/strata`, and put out/ on your PATH.

```console
$ strata db init --capacity 140
$ strata db study wing --accuracy 10
$ printf '100000,100015,100255\n104000,101234,100077\n' > run.csv
$ strata db put wing a run.csv
stored wing/a: 2x3, 3 of 3 layers, 73 bytes, exact
$ strata db get wing a --tolerance 200
100128,100128,100128
103968,101152,100128
read 1 of 3 layers: ±128
$ strata db put wing b run.csv
dropped layer 0 of wing/a: 3 bytes, exact -> ±8
dropped layer 0 of wing/b: 3 bytes, exact -> ±8
stored wing/b: 2x3, 2 of 3 layers, 70 bytes, ±8
$ strata db get wing a --tolerance 0
strata: that grid has lost layers, and the best that's left is ±8
$ strata db shed 1
strata: the studies' accuracy allows freeing 0 bytes, of the 1 needed
```

| `strata STORE …` | What it does |
|-|-|
| `init --capacity SIZE` | Makes a store. A size is written as `4096`, `500G` or `2TiB`. |
| `study NAME --accuracy ERROR` | Adds a study, or changes the largest error that it accepts. It can't ask for precision that's already gone. |
| `put STUDY GRID FILE` | Stores a grid (`-` is standard input), and drops layers if it needs the room. `--tile` sets the tiles' side, which is 128 by default. `--fill` names what stands in blank cells. `--quiet` reports only the drops. |
| `get STUDY GRID` | Prints a grid, or saves it to `--out`, and states its error on standard error. Without `--tolerance` it gives the best that's left. `--rows 0:100` and `--columns 50:60` read only a window's tiles. `--fill` chooses what to write in blank cells. |
| `shed SIZE` | Frees at least that many bytes. `--dry-run` only says what would go. |
| `capacity SIZE` | Changes the capacity, and drops layers to fit it. It has `--dry-run` too. |
| `move STUDY GRID NEW_STUDY` | Moves a grid to another study. `--as NAME` gives it another name, there or in its own study. |
| `remove STUDY GRID` | Deletes a whole grid, whatever its study requires. |
| `list`, `show STUDY GRID` | Lists the grids, or one grid's layers, with their sizes and errors. |
| `verify` | Reads every grid and reports any damage. |

- **Values** are 64-bit integers, and errors are in the same units. A grid is text, with a line for
  each row and commas, tabs or spaces between values, or raw little-endian with `--format i16`, `i32` or
  `i64`. A raw input needs `--shape ROWSxCOLUMNS`.
- **An empty cell is refused.** In a row without commas, each tab has to follow a value, with nothing
  but spaces between them. So a row may end in one tab, but can't begin with one.
- **Every row of text ends in LF or CR LF,** the last too, or it's refused as possibly cut off. A cut
  just after a line end is caught only by `--shape`, which text may have as well.
- **The capacity** counts the files in STORE/grids. A new grid is written in full before anything is
  dropped for it, so leave the disk room for one more grid and a few copies of the catalog. If the
  disk does fill, the store gives up a small spare file so that `shed` and `remove` can still run.
- **Errors are compared as plain integers,** across all studies. So a study that's scaled more finely
  keeps its layers longer, at the others' cost.
- **Commands that change the store take turns,** so a `put` from a slow pipe holds up the others.
  Readers never wait.
- **A file that changes while `put` reads it isn't stored.** If a regular file's size or modification
  time changes, `put` exits with 3 and drops nothing. That includes `- < FILE`, unless part of it has
  been read already. It can't catch what comes through a pipe, a writer that pauses for the whole
  read, or a write that leaves both as they were: one through a memory map, within one tick of the
  disk's clock, or that puts the time back. It's safest to write each step under a new name.
- **A change that's made is reported,** with all its drops, even if the disk fails afterward. The
  command then says that the change was made, and exits with 3.
- **The exit code** is 1 for a refusal, 2 for a wrong command line, 3 if reading or writing failed,
  and 4 if the store is damaged. `verify` gives 4 only if it found damage.

On four cores, a smooth but noisy grid of 10,000 by 10,000 (400 MB as i32, 117 MB as layers) is
stored in 1.1 s and read in 0.7 s, in 23 MB of memory. Memory grows with a grid's width, since one
row of tiles is held at a time, and by a few hundred bytes for each tile, since the whole index is
held. So very small tiles are costly.

## Blank cells
A grid around a body has cells with no pressure. `put --fill VALUE` makes every cell that equals VALUE
*blank*, and `get` writes that fill in just those cells, whatever has been dropped. Layers, the values
read back and every bound come from the other cells alone.

```console
$ strata flow init --capacity 1M
$ strata flow study wing --accuracy 10
$ printf '%s\n' -9999,-10127,-9872 -6127,-9999,-8893 > gauge.csv
$ strata flow put wing a gauge.csv --fill -9999
stored wing/a: 2x3, 3 of 3 layers, 117 bytes, exact, 2 blank as -9999
$ strata flow get wing a --tolerance 200
strata: a cell that has a value would be written as the fill, -9999: name another with --fill
$ strata flow get wing a --tolerance 200 --fill nan
nan,-9999,-9999
-6159,nan,-8975
read 1 of 3 layers: ±128
```

- **A fill** is a 64-bit integer that the format can hold, or `nan`, for text. Under `--fill nan`, a
  cell is blank if it's `nan` or `-nan`, in any case, and it counts as a value between tabs.
  Otherwise `nan` is refused, since it may mean that a run diverged.
- **A true value that equals the fill is taken as blank.** The store can't tell them apart, so use a
  fill that no pressure can be.
- **`get` fails with 1 if a value would be written as the fill,** as an approximated one may. Earlier
  rows may have been printed by then, but `--out` saves nothing. It fails before any output if the
  format can't hold the grid's fill. Either way, name another with `--fill`.
- **The record of which cells are blank** counts toward the capacity and is never dropped. `show`
  gives its size. A solid body takes about a byte for each row that it crosses, and cells that are
  blank at random take up to 1.5 bits for each cell of the grid. It's read in strips of whole rows,
  of about a million cells, and a window reads only those that it touches.
- **Earlier builds' stores take grids with blank cells.** But once this build has changed a store,
  earlier builds call its catalog damaged, and leave it alone.

## Moving and renaming
`move` changes only the catalog. So a large grid moves as quickly as a small one, it needs none of
the capacity, and it reads back just as it did. To go on with the full store from the first example:

```console
$ strata db move wing a wing --as run-1
moved wing/a to wing/run-1: 2x3, 2 of 3 layers, 70 bytes, ±8
$ strata db study tail --accuracy 0
$ strata db move wing run-1 tail
strata: grid run-1 of study wing has lost layers, and is off by up to 8
```

- **The new study's accuracy applies from then on.** In a looser study the grid may lose more layers
  when space is next needed. A study that requires more than the grid has left refuses it, with 1.
- **The new study has to exist, and the name has to be free in it,** so nothing is overwritten. The
  old name is free at once, and the old study stays.
- **The grid is listed last in its study,** even after a rename, but keeps its age for ties between
  drops.

## Restoring a catalog
Each grid has a number, and its files are `grids/N.index`, `grids/N.layerK` and, if it has a fill,
`grids/N.blanks`. If grids/ has files of a grid that was stored after STORE/catalog was saved, every
change exits with 4 and touches nothing:

```console
$ strata db shed 1
strata: the catalog is older than the grids, and their files from number 2 on are unknown to it: put the right catalog back, or move those files out of grids/
```

`verify` reports on the listed grids, then says the same and exits with 4. `get`, `list`, `show` and
dry runs still work. Put the right catalog back, or move the files from that number on out of grids/,
and the store works again with no further step. Move them back in together with a catalog that lists
them.

- **A failed or killed `put` is cleared by the next change,** which knows it by the file
  `put-N.unfinished` beside the catalog. Without that file the store can't tell, so it keeps the
  grid's files and refuses as above. It may do that for what an earlier build's killed `put` left.
- **An older catalog goes unnoticed if no grid that was stored since has files in grids/:** none was
  stored, or all were removed or moved away. The studies, their accuracies, the capacity and each
  grid's study and name then go back to what they were, without a word. Layers and grids that have
  gone since are reported as missing by `verify` and `get`, but don't stop a change.
- **Restore the catalog alone, or the whole folder in place of the old one.** The `put-N` files belong
  to the store, and go wherever its grids/ goes. Don't copy a backup *over* a store. That overwrites
  grids' files, and if the backup caught the last moment of a `put`, it brings back marks that have
  that grid cleared as unfinished.

## A catalog that doesn't match
In another store, or once the whole folder has been restored, a number may stand for another grid.
So a file is deleted only if its grid's index has the checksum in the catalog, and the file itself
matches its own checksums. Each index has a random tag, so even grids with the same values differ. A
change that would delete any other file exits with 4 and touches nothing:

```console
$ strata db shed 1
strata: the catalog doesn't match the grids, and the files with number 1 may be another grid's: put the right catalog back, or move those files out of grids/
```

If the catalog doesn't list the file, that stops every change. If it does, it stops those that would
drop or remove it. `verify` reports on the listed grids, then says the same of such an unlisted file,
or of a listed grid with the wrong index. Reading and dry runs work as before. Put the right catalog
back, or move `grids/N.*` away, and the store works again.

- **A damaged file can't be told from another grid's,** and nor can any file of a grid whose index is
  damaged or missing. They're kept, with the same refusal. **To get rid of a damaged grid,** delete or
  move away `grids/N.*`, for the number that `remove` gives, and `remove` it again.
- **What a failed or killed `remove` leaves is cleared by the next change,** unless an earlier build
  left it. Until that change, the catalog also deletes a copy of those files that's put back.
- **Earlier builds' grids have no tag,** so two of those with the same number and values count as one.
- **Files with an unfinished `put`'s number count as that `put`'s,** unless the catalog lists them,
  or there's a whole index among them that's neither the `put`'s nor the catalog's.
- **Files are read once before they're deleted,** so freeing space takes as long as reading it.

## Replacing a store that's in use
A change keeps to the folder that it opened. If meanwhile a link is switched, the folder is moved or
restored, or the catalog or a `put`'s own files are replaced, the change is either already made, whole,
in the old store, or exits with 3. Both stores keep their other grids, and take further changes.

```console
strata: the store or its catalog was replaced while this command ran, so no change was made
```

Switching a link, or renaming a whole folder into place, is safe at any instant. Replacing files
*inside* the folder has some that can't be covered, since no system call both checks a file and acts
on it. To avoid those, take the store's lock while you restore, as in `flock db cp saved db/catalog`.

- **Between the last check and the catalog's rename,** which may span a sync of the disk, a restored
  catalog is overwritten. Put it back again.
- **Between checking a file and deleting it,** a file that takes its name is deleted.
- **Between a `put`'s check and its making a file,** a restore leaves that file with no mark. Changes
  are then refused until it's moved away.
- **While a grid's files arrive under a running `put`'s number,** they count as the `put`'s until
  their index or their catalog is there too.

## What's proved
These hold for every input, in commands that don't panic or run out of memory.

They all suppose that the store has the right catalog, and that a file reads back as it was written.
So they don't cover crashes, damage or restoring a backup. The rules about the catalog are proved of
the copy that a command holds in memory. That each command makes the change that you asked for, saves
it and reports it, that commands take turns, and that `init` never replaces a store, are only tested.

- **A grid reads back as stated.** With all its layers its values are exact. Without its finest, no
  cell that has a value is off by more than the recorded error, and one of them is off by just that
  much. The proof follows each row through tiles, layers, compression and the bytes of each file, and
  back out for any window. Parsing and printing the values, printing the error, and that a sound grid
  is read to its end without a failure, are only tested.
- **Just the cells that were stored as blank read back as blank,** in any window and with any layers.
  An integer fill goes in those cells of a row and no other, and the row is refused just when another
  cell equals the fill. Finding and counting the blank cells in the input, that `get` fills every row
  with the right fill, writing `nan`, and that blank cells add no layer and widen no bound, are only
  tested.
- **Compression loses nothing,** and its entropy coder doesn't panic, whatever bytes it's given to
  decode. How much it saves is only tested.
- **No grid's recorded error is ever more than its study's required accuracy,** whatever the command.
  Only `study` sets an accuracy, only `move` moves a grid and only `remove` removes one, each for the
  names that it's given. A dry run of `shed` or `capacity` never starts a change.
- **A move changes only where the catalog lists its grid.** The grid's number, layers, errors and
  fill stay as they were, and so do every other grid, every accuracy and the bytes used. The catalog
  refuses it, and is unchanged, just when the grid or the new study is missing, the name is taken, or
  the grid is off by more than that study accepts. `move` never calls the code that writes a grid or
  drops a layer. That `get` then prints the same, the order in `list` and `verify`, and ties between
  drops, are only tested.
- **A drop takes a grid's finest remaining layer and no other,** and the catalog can't record a gap.
  In the catalog, adding, removing or dropping from one grid changes no other grid and no accuracy,
  and setting an accuracy changes no grid. That the dropped files do go, finest first, is only tested.
- **Clearing out grids/ never deletes a file that the catalog lists.** So each listed grid keeps its
  index, its record of blank cells and the layers that its study requires. The only other code that
  changes files is what writes a new grid, the catalog, the `put-N` files, the spare file and `get`'s
  output. That those leave stored grids alone, wherever `--out` points, is only tested.
- **No grid's file is deleted without a check of whose it is.** That passes only if its put is marked
  as unfinished, or the catalog has reached its number and the comparison with that grid succeeds.
  Clearing out deletes nothing if it finds the catalog wrong. This alone doesn't make a restore safe.
  The comparison itself, finding the grid to compare with, reading numbers and marks from file names,
  telling a put's files from a stored grid's, refusing before the catalog is saved, and noticing that
  a store, a file or an input has changed, are only tested.
- **Shedding frees the room that it's asked for, or drops nothing.** It drops nothing if the grids
  already fit, no grid could have kept the last layer that it lost, and its list of drops is just
  those that it made. That the cheapest go first, that it's refused only when it has to be, and that
  each command asks for the right amount, are only tested.
- **A read with a tolerance uses the fewest layers that meet it,** and opens no other layer's file.
  It's refused as too coarse only if the layers that remain can't meet it. Without a tolerance it
  uses all that remain. `get` succeeds only if its write to standard error does.

## What's tested or checked as it runs
- The order of drops, and which layers are spared, are tested against plain models, and against the
  best choice at each price of error in bytes.
- Whole grids are written, read and measured at every depth, with values anywhere in 64 bits, fill
  values among ordinary ones, and tiles of up to 128 by 128.
- Grids with no blank cells, a few, most or all are read at every depth and with other fills. A tile
  with blank cells has to be split just as its values would be alone.
- Noisy grids of 1,200 by 1,000 around a solid body have to take at most 1% more room than with their
  fill as a value. A grid of 500 by 500 that's mostly body can take up to 2% more.
- Random histories of commands are tested by measuring what comes back against what was put. They
  also check that no layer goes needlessly, and that a refused command changes nothing.
- Grids that have lost layers are read at every depth before and after a move, in a full store, and
  no file but the catalog may differ.
- Other histories restore earlier catalogs, kill puts and move files away. Changes have to stop, and
  touch nothing, just while a grid's file is newer than the catalog.
- Others restore whole folders, catalogs and single grids' files, and remember whose each file is. No
  command may touch one that its catalog takes for another grid's.
- The store is replaced before each file operation of `put`, `shed` and `remove`, and `put`'s input is
  rewritten before each of its own. Each write and deletion is failed in turn, and the report has to be
  printed just if the change is made.
- `verify` has to read an unchanged catalog just once, whatever is lost or damaged.
- Text grids are cut at each of their bytes, and have to give just their whole rows or be refused.
- test/stores/ has whole stores that earlier builds wrote, which have to read back. The oldest has
  to take changes too. The proofs would allow the format to change, and this doesn't.
- Nothing is proved about crashes or damage. Kills, power cuts, failing and full disks, damaged
  files, Ctrl-C and pairs of commands at once are simulated. Scripts in test/ run the built program
  on large grids and real pipes.
- The capacity is checked before every change is saved, and a checksum on everything that's read
  from the store. `verify` finds damage by those checksums and by decoding. It can't compare a grid
  with the original.

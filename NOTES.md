# Notes

## Rules that must always hold
1. With all its layers, and its own fill if it has one, my grid reads back exactly. Otherwise no cell
   that has a value is off by more than the stated bound, and one of them is off by just that much.
2. No layer is dropped if that would break my study's required accuracy, and no grid joins a study
   whose accuracy it doesn't meet.
3. No layer is dropped while a finer layer of its grid remains.
4. I get the tolerance that I ask for, from only the layers that it needs, or else I'm refused.
5. Precision is only given up for space that is needed, and the cheapest goes first. A command that
   is refused drops nothing, and one that says its change was made has reported every drop.
6. A crash or a failing disk leaves the store as it was before my command or after it, and it takes
   changes without my help. A damaged file is reported and never read as numbers.
7. A store that an earlier build wrote reads back and takes changes.
8. Whichever catalog or whole folder I put in place, no command deletes or overwrites a stored
   grid's files because that catalog doesn't know them, or takes them for another grid's. Where the
   store can't tell whose they are, it keeps them and refuses. A change that's running meanwhile is
   made whole in one store, or fails with 3. README.md gives the limits.
9. `put` stores neither a text grid that's cut off inside a row, nor a regular file whose size or
   modification time changes while it's read.
10. Whatever has been dropped, and at any tolerance, `get` writes the fill in every blank cell and in
    no other, or fails. So the record of those cells is never dropped, though it counts toward the
    capacity.
11. Layers, the values read back and every bound come from the cells that have values alone.
12. A grid that I've moved reads back just as it did, at every tolerance, with the same fill and the
    same stated bound. The move changes no other grid, and takes none of the capacity.

## Other rules
### Dropping layers
- Space is short only when the grids' files would pass the capacity, or when I ask for space. A full
  disk drops nothing by itself.
- The next layer to go is the one that frees the most bytes for each unit that it adds to its grid's
  bound. That holds even where the last drop frees more than was needed, and adds more error.
- A small layer may hide large ones behind it. So the drops are planned a second time, with each
  layer judged together with the coarser ones that may follow it. That plan is used if the errors
  that it adds come to less.
- Of two choices with the same ratio, the one that adds less error goes first, and then the older
  grid's. A layer that adds no error goes before all others, even in a study that requires ±0.
- A new grid competes for room like any other, so it may lose layers as it's stored.

### Stores and names
- `init` refuses a folder that has a `catalog`, a `spare`, a `put-N.latest`, a `put-N.unfinished` or
  anything in grids/. A store leaves the folder's other files alone.
- A name is any text that isn't empty and has no ASCII control character. One that isn't UTF-8
  works, but isn't printed as it was typed.
- A grid's name can't be used again until the grid is removed or moved. A study can't be removed.
- A move that's wrong in several ways is refused for the first of these: the old study, the grid,
  the new study, the new name, the new study's accuracy.
- A move doesn't read the grid's files, so a damaged grid moves too, and stays damaged.

### Putting a grid
- A blank line in a text grid is an error, since it may stand for a missing row. So is a carriage
  return or a form feed between two values, since it may stand for the end of one.
- A text row with no line end is reported as cut off, whatever else is wrong inside it. So is a file
  whose rows all end in a bare carriage return.
- If `put`'s file has changed, it says that, and not what seemed wrong with the values. If its input
  is refused, or there's no room, it says that even if the store has been replaced too.
- If another file is renamed over `put`'s while it's read, the one that it opened is stored, whole.
- A `put` fails with 3, and stores nothing, if the disk has no room for the spare file too.

### Blank cells
- On the command line `nan` is in lower case, with no sign. In a text grid `+nan` is refused.
- `get --fill` fails on a value that equals it even in a grid that was put without a fill. Only the
  window's values count, as they're read back at that tolerance.
- A grid's own fill has to fit `get`'s format even if no cell is blank.
- A large noisy grid takes at most 1% more room with `--fill` than without if its one solid body is
  compact. A body with many lobes, such as a rotor, may take more.

### Reading
- A window is read with its grid's layers and stated with its grid's bound, which may be more than
  the error of any value inside it.
- A value that's read back is never outside the range of its tile's true values.
- `get` leaves no partial file with `--out`, even after Ctrl-C. If it's killed outright, it leaves a
  hidden one, until the next save of that name. On standard output, the rows before a damaged tile
  have already been written when it fails.
- `get` refuses to save its output in the store's folder, even through a link.
- `get` fails with 3 if it can't state its error, though the values have been written by then.
- `verify` checks the grids that were there when it began, under the names that they had then. It
  still checks one that's moved meanwhile, and may leave out one that's removed.

### Failures and restores
- A command that fails with 3 doesn't say that its change was made if it can't read the catalog back
  or can't print its report. `list` then shows whether it was.
- A change that finds its store replaced fails, even if it could have finished in the old one. Putting
  back an identical catalog doesn't count as replacing it.
- The next change deletes any `N.index`, `N.blanks` or `N.layerK` in grids/ that the catalog doesn't
  list, if it's a dropped layer, the last removed grid's or an unfinished put's. Any other such file
  means that the catalog is older than the grids if it hasn't reached that number, and otherwise that
  it doesn't match them.
- The number in the message about an older catalog is the first that the catalog hasn't reached,
  whether or not a file has it. That message comes before the one about not matching.
- A change reports files that the catalog doesn't list before any refusal of its own. `verify` gives
  either message in place of its count of unreadable grids.
- A stored grid's number isn't used again under an older catalog, so numbers may be skipped.

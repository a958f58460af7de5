# Notes

## Open questions
- Should a catalog that doesn't match a listed grid stop every change? The ticket speaks of changes
  that would delete files, so only those are refused, and `verify` finds the rest. Stopping them all
  would mean reading every index for each change, and one damaged index would halt the store.

## Rules that must always hold
1. With all its layers, and its own fill if it has one, my grid reads back exactly.
2. Otherwise no cell that has a value is off by more than the stated bound, and the bound isn't
   overstated: one of them is off by exactly that much.
3. No layer is dropped if that would break my study's required accuracy, and no grid joins a study
   whose accuracy it doesn't meet.
4. No layer is dropped while a finer layer of its grid remains.
5. I get the tolerance that I ask for, from only the layers that it needs, or else I'm refused.
6. Precision is only given up for space that is needed, and the cheapest goes first. A command
   that is refused drops nothing.
7. A crash or a failing disk leaves the store as it was before my command or after it, and it
   takes changes without my help. A damaged file is reported and never read as numbers.
8. A store that an earlier build wrote still reads back.
9. Whichever older catalog I restore, no command deletes or overwrites the files of a grid that
   `put` has since reported as stored.
10. A text grid that's cut off inside a row is refused.
11. Whatever has been dropped, and at any tolerance, `get` writes the fill in every blank cell and in
    no other, or fails.
12. Layers, the values read back and every bound come from the cells that have values alone.
13. The record of which cells are blank counts toward the capacity, and is never dropped.
14. A grid that I've moved reads back just as it did before, at every tolerance, with the same fill
    and the same stated bound.
15. A move changes no other grid, and leaves the bytes used as they were.
16. Whichever catalog or whole folder I put in place, even while a `put` runs, no command deletes or
    overwrites one grid's files by taking them for another's. Where the store can't tell whose they
    are, it keeps them and refuses. README.md gives the limits.
17. If the store is replaced during a change, that's made whole in one store, or fails with 3.
18. A regular file whose size or modification time changes while `put` reads it isn't stored.
19. A command that says its change was made has reported every layer that it dropped.

## Other rules
- A grid that has lost layers can't move to a study that requires more accuracy than it has left.
  Loosening that study first lets it through.
- A move that's wrong in several ways is refused for the first of these: the old study, the grid,
  the new study, the new name, the new study's accuracy.
- A move doesn't read the grid's files, so a damaged grid moves too, and stays damaged.
- `verify` checks the grids that were there when it began, under the names that they had then. It
  still checks one that's moved meanwhile, and may leave out one that's removed.
- A large noisy grid with one solid body takes at most 1% more room with `--fill` than without.
- On the command line `nan` is in lower case, with no sign. In a text grid `+nan` is refused.
- `get --fill` fails on a value that equals it even in a grid that was put without a fill. Only the
  window's values count, as they're read back at that tolerance.
- A grid's own fill has to fit `get`'s format even if no cell is blank.
- Errors are compared as plain integers across studies. The store never learns a grid's scale.
- The next layer to go is the one that frees the most bytes for each unit that it adds to its grid's
  bound. That holds even where the last drop frees more than was needed, and adds more error.
- Space is short only when the grids' files would pass the capacity, or when I ask for space. A full
  disk drops nothing by itself.
- A stalled `put` may hold up other changes, for as long as its pipe stays open.
- A small layer may hide large ones behind it. So the drops are planned a second time, with each
  layer judged together with the coarser ones that may follow it. That plan is used if the errors
  that it adds come to less.
- Of two choices with the same ratio, the one that adds less error goes first, and then the older
  grid's. A layer that adds no error goes before all others, even in a study that requires ±0.
- If a large layer has to go anyway, cheaper ones are spared where the space is found without them.
- A new grid competes for room like any other, so it may lose layers as it's stored.
- A grid's name can't be used again until the grid is removed or moved. A study can't be removed.
- `init` refuses a folder that has a `catalog`, a `spare`, a `put-N.latest`, a `put-N.unfinished` or
  anything in grids/. A store leaves the folder's other files alone.
- A name is any text that isn't empty and has no ASCII control character. One that isn't UTF-8
  works, but isn't printed as it was typed.
- A blank line in a text grid is an error, since it may stand for a missing row. So is a carriage
  return or a form feed between two values, since it may stand for the end of one.
- A text row with no line end is reported as cut off, whatever else is wrong inside it. So is a file
  whose rows all end in a bare carriage return.
- A window is read with its grid's layers and stated with its grid's bound, which may be more than
  the error of any value inside it.
- A value that's read back is never outside the range of its tile's true values.
- `get` leaves no partial file with `--out`, even after Ctrl-C. If it's killed outright, it leaves a
  hidden one, until the next save of that name. On standard output, the rows before a damaged tile
  have already been written when it fails.
- `get` refuses to save its output in the store's folder, even through a link.
- `get` fails with code 3 if it can't state its error, though the values have been written by then.
- A `put` fails with code 3, and stores nothing, if the disk has no room for the spare file too.
- A command that fails with code 3 may still have made its change, whole. It says so unless it can't
  read the catalog back or can't print its report, and `list` then shows which.
- If `put`'s file has changed, it says that, and not what seemed wrong with the values. If its input
  is refused, or there's no room, it says that even if the store has been replaced too.
- If another file is renamed over `put`'s while it's read, the one that it opened is stored, whole.
- A change that finds its store replaced fails, even if it could have finished in the old one. Putting
  back an identical catalog doesn't count as replacing it.
- The next change deletes any `ID.index`, `ID.blanks` or `ID.layerN` in grids/ that the catalog
  doesn't list, if it's a dropped layer, the last removed grid's or an unfinished put's. Any other such
  file means that the catalog is older than the grids if it hasn't reached that number, and otherwise
  that it doesn't match them.
- The number in the message about an older catalog is the first that the catalog hasn't reached,
  whether or not a file has it. That message comes before the one about not matching.
- A change reports files that the catalog doesn't list before any refusal of its own. `verify` gives
  either message in place of its count of unreadable grids.
- A stored grid's number isn't used again under an older catalog, so numbers may be skipped. It may be
  once the whole folder has been restored.

# Reviews

## 2027-01-07, of commit 690e74c
In the inputs below, a.csv has the rows `100000,100015,100255` and `104000,101234,100077`, and c.csv
has `1,70000,3` and `4,5,999999`.

### What I tried, and found right
- 53,000 steps of random histories against a model: every format, values at both ends of 64 bits,
  fills, tiles from 1 up, windows, moves and drops. Every bound was exact, and no refusal changed the
  listing.
- 110,000 commands from six callers at once, of which 5,800 were killed. None reported damage or gave
  a wrong value.
- A cut and a flipped bit at each byte of a small store. `get` and `verify` always gave 4.
- Odd text, names that aren't UTF-8, the largest shapes and tiles, grids of one row or one column of
  20 million, closed and full streams, links, a store inside a store, and SIGHUP under `nohup`.

I didn't try a full disk or a power cut.

### Bugs, worst first
**1. After the whole folder has been restored, an older catalog destroys a newer grid.**

```sh
strata db init --capacity 1M
strata db study loose --accuracy 10
strata db study exact --accuracy 0
cp -a db monday                 # a backup of the whole folder
strata db put loose b a.csv
strata db shed 1
cp db/catalog tuesday           # a backup of the catalog
rm -r db; cp -a monday db       # restore the whole folder
strata db put exact c c.csv     # stored exact/c: 2x3, 5 of 5 layers, 105 bytes, exact
cp db/catalog right
cp tuesday db/catalog           # restore a catalog from before c
strata db remove loose nosuch
```

- **Right:** the last command exits with 4 and touches nothing. `c` was reported as stored after that
  catalog was saved (rule 9 in NOTES.md), and both restores are ones that README.md recommends.
- **Seen:** it exits with 1, "study loose has no grid nosuch", and has deleted `1.layer0`, `1.layer3`
  and `1.layer4`, which were `c`'s. With `right` put back, `get exact c` exits with 4. Its coarsest
  layers are gone, so the grid is lost. Run just before the `remove`, `verify` calls `b` damaged, and
  doesn't say that the catalog is older.

**2. `verify` takes minutes when many grids have a missing file.** Put a.csv as 10,000 grids in a
study with `--accuracy 10`. Copy the catalog, run `shed 30000`, put the copy back, and run `verify`.
Emptying grids/ has the same effect.

- **Right:** about as long as on the sound store. README.md names `verify` as the way to find what's
  missing after a restore.
- **Seen:** the right report, in the times below. For the last row I extended a real catalog with a
  script, to save 20,000 puts, and `verify` found that store sound.

| Grids | Sound | Each lacks a layer |
|-|-|-|
| 5,000 | 0.2 s | 3.9 s |
| 10,000 | 0.3 s | 15 s |
| 30,000 | 0.6 s | 165 s |

**3. A solid body with many lobes takes more than 1% extra room with `--fill`.** This one is minor.
Take a grid of 2,000 by 2,000, with random values from 1 to 15, and 0 wherever the distance from its
center is less than 600 + 300 sin(24 × the angle), like a rotor of 24 blades. Put it with and without
`--fill 0`.

- **Right:** at most 1% more, as NOTES.md says of any large noisy grid with one solid body.
- **Seen:** 1,621,205 bytes against 1,594,762, or 1.66% more. It's 1.15% with 12 blades, and 1.04%
  with 36 blades and values from 1 to 255. The record takes 15 bytes for each row that the body
  crosses, where README.md says about one. Discs and thin bodies were well within 1%.

### For the owner to decide
README.md or NOTES.md allows each of these, but each could hurt a user. I saw them all.

- **Should a catalog from before a move be noticed?** Move a grid from a ±200 study to a ±0 one, and
  restore the earlier catalog. `verify` says that all is sound, and `shed 4` takes the grid to ±128
  for good.
- **Should a change go ahead when the catalog lists layers that are gone?** After a `shed` and a
  restore, a ±8 grid moved into a ±0 study and was reported as "exact". `get` then exited with 4,
  unless it was given `--tolerance 8`.
- **Should a store know its own catalog?** Copy in another store's, which has passed number 1 but no
  longer lists it. The next change, even a refused one, deletes all of this store's grid 1 silently.
- **Should text from a pipe need `--shape`?** In `get w a | put x b -`, the `get` failed at a damaged
  tile. The `put` stored 768 of the 1,000 rows as "exact", and exited with 0. The same pipe with
  `--tolerance 200` stores a ±128 copy as "exact" in a ±0 study.
- **Should two puts from one source be able to block each other?** With 2 MB of input,
  `tee >(strata db put w a -) | strata db put w b -` stored nothing in the 24 s that I gave it. Each
  waits for the other, and no other change can run meanwhile.
- **Should a space separate values in a row that has tabs?** `101 325<TAB>101 300`, with spaces
  between thousands, is stored as four values unless `--shape` is given.
- **Should grids/ be able to live on another disk?** No page covers this. If it's a link out of the
  store's folder, `get`, `put` and `verify` exit with 3, and advise editing package.stet.

## 2027-01-07, a second review, of commit 3c50898
The code is the same as in the review above, so its bugs and questions stand, and I looked elsewhere.
a.csv and c.csv are as above.

### What I tried, and found right
- 1,589 runs of `put`, `shed`, `move`, `remove`, `get --out` and `verify`, with a failure or a kill at
  each open, read, write, sync, rename or delete in turn. The store was always as before or after,
  was sound, and took the next change.
- 5,000 commands on a disk that kept filling, which I imitated by failing the built program's writes
  past a limit. Only `put` ever failed, and it then left the listing as it was.
- 6,750 dry runs of `shed` against every possible choice of drops. Each was refused just when it had
  to be.
- A grid of 9 billion cells, with a layer of 4.5 GB, and tiles of up to 20,000 by 20,000.
- Stores that two earlier commits wrote, and those builds on a store that this one had changed.
- Odd paths, names and sizes, streams that don't block, a terminal, a limit on file size, another
  grid's files in a grid's place, and the room taken by cells that are blank at random.

I didn't try a real power cut, a network disk or a store that several users share.

### Bugs, worst first
**4. If the store is replaced while a `put` runs, the `put` destroys the grids of the store that's
there now.** Here a link is switched from last year's store to this year's:

```sh
for s in old new; do strata $s init --capacity 1G; strata $s study w --accuracy 0; done
strata new put w c c.csv        # stored w/c: 2x3, 5 of 5 layers, 105 bytes, exact
ln -s old db
(sleep 2; cat a.csv) | strata db put w a - &
sleep 1; ln -sfn new db; wait
strata new get w c
```

- **Right:** `c` reads back exactly, since nobody removed it and its study requires ±0 (rules 1 and 3
  in NOTES.md). The `put` either stores `a` whole, in one of the stores, or fails.
- **Seen:** the `put` exits with 0, and `get` says "study w has no grid c". `new` has `old`'s catalog,
  with `a` added, and all of `c`'s files are deleted, so a backup of the catalog doesn't bring it
  back. Nothing reports the loss, and `verify` exits with 0.

It needs neither a pipe nor a link. I saw each of these too:

- **From a plain file.** With three grids in each store, switch the link 0.3 s into a `put` of a
  400 MB file. It says "stored … exact" and exits with 0, but its layers are in `old` and its index is
  in `new`. `new`'s own grids have lost their coarsest layers, and none of the four can be read.
- **Restoring the whole folder,** as README.md recommends. Back up, remove `c` by mistake, and run
  `rm -r db; mv monday db` while that `put` waits for its first row. `verify` finds `c` sound, and then
  the `put` deletes it again. If the `put` has already written tiles, it fails with 3 instead, but
  leaves its index in the restored store, which then refuses changes with 4.
- **Starting afresh** with `mv db db-2026` and `init`. A grid that's put in the new store is deleted
  when the waiting `put` ends.
- **Moving files back into grids/ with the catalog that lists them,** as README.md describes. The
  waiting `put` deletes them.

**5. The message for a file that can't be deleted is garbled.** This one is only cosmetic. Run
README.md's first example, with `strace -e inject=unlinkat:error=EIO:when=1` before its second `put`.

- **Right:** it ends in `"db/grids/1.layer0": the system reported an error`, as other failures do.
- **Seen:** it ends in `"\x22db/grids/1.layer0\x22: the system reported an error"`.

### For the owner to decide
No page rules these out, but each could hurt a user. I saw them all.

- **Should `put` notice that its file is rewritten as it reads?** I overwrote a 400 MB input in place,
  0.3 s into the `put`, as a solver's next step might. It stored a mix that matched neither version,
  called it "exact", and exited with 0.
- **Should a backup that's copied over the store be safe?** Take `cp -a db bak` during a `put`, let the
  `put` finish, and restore with `cp -a bak/. db`. That brings back `put-1.unfinished`, so `verify`
  exits with 0, and the next change, even a refused one, silently deletes the stored grid. README.md
  says to restore "in place of" the old folder, but not what's at stake.
- **Should a change that fails with 3 still report its drops?** In bug 5, both grids went from exact
  to ±8 for good, and no "dropped" line was printed. A log of those lines would miss the loss.
- **Should the last drop be the least harmful that's enough?** In a ±200 study, put 80x80 random
  values below 256, and 10x10 below 16. `shed 3232` takes every layer of the large grid, leaving ±128,
  though ±8 on both would do. NOTES.md allows it. In 41 of my 6,750 dry runs the added error was over
  twice the least possible, and at worst it was 15 times.
- **Should a second Ctrl-C count as killing `get --out` outright?** With `--tile 10000`, the first took
  most of a second to act. A second one in that time left the hidden file, though it was empty.

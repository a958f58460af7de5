#!/bin/sh
# Tries the built program, $PROGRAM, on real pipes and a real disk. It runs in an empty folder.
set -eu

"$PROGRAM" db init --capacity 1G
"$PROGRAM" db study wing --accuracy 10

# Noise doesn't compress, and needs all sixteen layers.
head -c 200000000 /dev/urandom > noise
"$PROGRAM" db put wing noise noise --format i64 --shape 5000x5000 | grep -qF '16 of 16 layers'
"$PROGRAM" db get wing noise --format i64 | cmp - noise

# A reader and a writer of one store can share a pipe without waiting for each other.
"$PROGRAM" db get wing noise --rows 0:300 | "$PROGRAM" db put wing top -
"$PROGRAM" db get wing top --format i64 > top
head -c 12000000 noise | cmp - top

# A reader that has begun isn't disturbed when its layers are dropped.
mkfifo pipe
"$PROGRAM" db get wing noise --format i64 > pipe &
reader=$!
{
  dd bs=1 count=1 2> /dev/null
  "$PROGRAM" db shed 1M | grep -qF 'dropped layer 0 of wing/noise'
  cat
} < pipe | cmp - noise
wait "$reader"
test ! -e db/grids/1.layer0
"$PROGRAM" db verify

# A move leaves even a large grid's files as they are.
ls -il --full-time db/grids > files
"$PROGRAM" db get wing noise --format i64 | cksum > sum
"$PROGRAM" db move wing noise wing --as renamed
"$PROGRAM" db get wing renamed --format i64 | cksum | cmp - sum
"$PROGRAM" db move wing renamed wing --as noise
ls -il --full-time db/grids | cmp - files

# Values that are off don't count as read unless their error was stated.
code=0
"$PROGRAM" db get wing noise --rows 0:1 > row 2> /dev/full || code=$?
test "$code" = 3

# A get that's told to stop leaves no part of its output behind.
mkdir saved
"$PROGRAM" db get wing noise --out saved/noise.csv &
reader=$!
while [ -z "$(ls -A saved)" ] && kill -0 "$reader"; do sleep 0.01; done
kill -TERM "$reader"
code=0
wait "$reader" || code=$?
test "$code" = 143
test -z "$(ls -A saved)"

# The output may be a pipe that has no name, as in bash's --out >(gzip).
"$PROGRAM" db get wing top --format i64 --out /dev/fd/3 3>&1 | cmp - top

# A link can't lead the output into the store, even to a name that's free.
ln -s db/grids/9.index link
code=0
"$PROGRAM" db get wing top --out link || code=$?
test "$code" = 1
test ! -e db/grids/9.index

# A put that's running isn't damage, and what a killed one leaves is cleared by the next change.
cp db/catalog backup
ls -R db > before
"$PROGRAM" db put wing killed - --tile 2 < pipe &
writer=$!
exec 3> pipe
printf '1,2\n3,4\n' >&3
while [ ! -e db/grids/3.layer0 ] && kill -0 "$writer"; do sleep 0.01; done
"$PROGRAM" db verify
kill -KILL "$writer"
wait "$writer" || true
exec 3>&-
"$PROGRAM" db study wing --accuracy 10
ls -R db | cmp - before

# A file that keeps changing isn't stored, even as standard input. A named pipe's times don't count.
while [ ! -e stop ]; do touch noise; done &
toucher=$!
named=0
"$PROGRAM" db put wing mixed noise --format i64 --shape 5000x5000 2> error || named=$?
redirected=0
"$PROGRAM" db put wing mixed - --format i64 --shape 5000x5000 < noise 2>> error || redirected=$?
touch stop
wait "$toucher"
test "$named $redirected $(grep -c changed error)" = '3 3 2'
ls -R db | cmp - before
{ echo 1,2; sleep 0.1; echo 3,4; } > pipe &
"$PROGRAM" db put wing piped pipe

# A put keeps the catalog's permissions, and its grid is safe from an older catalog.
chmod 640 db/catalog
echo 1,2 | "$PROGRAM" db put wing newer -
ls -l db/catalog | grep -q '^-rw-r-----'
cp db/catalog right
cp backup db/catalog
code=0
"$PROGRAM" db remove wing noise || code=$?
test "$code" = 4
cp right db/catalog
"$PROGRAM" db verify | grep -qxF 'wing/newer: sound'

# The store's folder may be a link, and so may its catalog, which stays one.
ln -s db linked
mv db/catalog db/real
ln -s real db/catalog
echo 1,2 | "$PROGRAM" linked put wing linked -
test -L db/catalog
"$PROGRAM" db verify | grep -qxF 'wing/linked: sound'

# A put that has written some tiles fails once its link is switched, and both stores go on working.
"$PROGRAM" new init --capacity 1M
"$PROGRAM" new study wing --accuracy 0
echo 1,70000 | "$PROGRAM" new put wing own -
ls -R db new > before
"$PROGRAM" linked put wing late - --tile 2 < pipe 2> error &
writer=$!
exec 3> pipe
printf '1,2\n3,4\n' >&3
while [ ! -e db/grids/6.layer0 ] && kill -0 "$writer"; do sleep 0.01; done
ln -sfn new linked
exec 3>&-
code=0
wait "$writer" || code=$?
test "$code" = 3
grep -q replaced error
ls -R db new | cmp - before
"$PROGRAM" new get wing own | grep -qx 1,70000

# Even a large grid's files are all recognized as its own.
"$PROGRAM" db remove wing noise
test ! -e db/grids/1.index

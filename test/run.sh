#!/bin/sh
# Runs the built program, $PROGRAM, on a real file system. It starts in an empty folder.
set -eu

fail() { echo "$*"; cat out; exit 1; }
joined() { [ "$1" -ef "$2" ] || fail "$1 and $2 weren't joined"; }
apart() { [ ! "$1" -ef "$2" ] || fail "$1 and $2 were joined"; }
stored_bytes() { find t backup -type f -printf '%i %b\n' | sort -u | awk '{ n += $2 * 512 } END { print n }'; }
listing() { find t backup -type f -printf '%p %m %U %G ' -execdir cksum {} \; | sort; }
statuses() { find t backup -printf '%p %i %n %T@ %C@\n' | sort; }

mkdir -p t/old t/new backup
head -c 3000000 /dev/urandom > t/old/video
odd_name=$(printf 't/new/bad\377\nname')
for name in t/new/video t/new/private t/new/near t/new/open t/new/saved t/old/saved "$odd_name"; do
  cp t/old/video "$name"
done
chmod 700 t/new/private
printf 'an edit' | dd of=t/new/near bs=1 seek=2000000 conv=notrunc status=none
ln t/new/saved backup/new
ln t/old/saved backup/old
head -c 1000000 /dev/zero > t/dense
truncate -s 1000000 t/sparse t/sparse2
ln -s ../backup t/shortcut

# A path that's longer than the system takes in one call.
(cd t; for _ in $(seq 30); do part=$(printf '%0200d' 0); mkdir "$part"; cd -P "$part"; done; head -c 1000000 /dev/zero > deep)

sync -f .
listing > before
bytes_before=$(stored_bytes)
exec 3>> t/new/open

# A dry run leaves every file and folder as it was, down to the time of its last status change.
statuses > statuses_before
code=0
"$PROGRAM" --dry-run t > out 2>&1 || code=$?
[ $code = 1 ] || fail "the dry run's exit code was $code"
statuses | cmp statuses_before -
sed 's/would free/freed/' out | sort > forecast

code=0
"$PROGRAM" t > out 2>&1 || code=$?
exec 3>&-

[ $code = 1 ] || fail "the exit code was $code"
grep -qx 'samefile: new/open: a program has it open for writing' out || fail "no writer was seen"
grep -q ', 2 groups, 7 new links, .*, 1 problem$' out || fail "the totals are wrong"
sort out | cmp forecast - || fail "the dry run promised something else"
listing | cmp before -
for name in t/new/video t/new/saved t/old/saved "$odd_name"; do joined t/old/video "$name"; done
for name in t/new/private t/new/near t/new/open; do apart t/old/video "$name"; done
apart backup/new backup/old
joined t/dense t/sparse
[ "$(stat -c %h t/sparse)" = 4 ] || fail "the deep file or the sparse copy wasn't joined"

# The figures count the blocks of files, and not what a folder may grow by. See README.md.
freed=$(sed -n 's/^total: .* freed \([0-9,]*\) bytes.*/\1/p' out | tr -d ,)
[ "$freed" = $((bytes_before - $(stored_bytes))) ] || fail "$freed bytes weren't what was freed"

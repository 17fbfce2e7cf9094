#!/bin/sh
# Tries several folders and the options that leave files out, on a real file system.
set -eu

fail() { echo "$*"; cat out err; exit 1; }
joined() { [ "$1" -ef "$2" ] || fail "$1 and $2 weren't joined"; }

# Reading a file or a folder whose access time is this old moves it, unless the mount has noatime.
left_out="a/small a/new a/shared b/live b/live/shared b/live/work b/x.lock"
statuses() { stat -c '%n %i %h %x %z' $left_out; }

refused() {
  reason=$1
  shift
  code=0
  "$@" > out 2> err || code=$?
  [ $code = 2 ] && [ ! -s out ] && grep -q "$reason" err || fail "$* wasn't refused"
}

mkdir -p a/deep b/live elsewhere
for name in a/x a/new a/shared b/x b/x.lock b/live/work elsewhere/x; do seq 2000 > "$name"; done
echo small | tee a/small > b/small
ln a/shared b/live/shared
ln -s a/deep shortcut
ln -s ../elsewhere a/away
touch -d '3 days ago' a/x b/x elsewhere/x $left_out
touch -m -d '47 hours ago' a/new
statuses > before

for mode in --dry-run --; do
  refused overlap "$PROGRAM" $mode a shortcut
  refused overlap "$PROGRAM" $mode a/away elsewhere
done

refused busy flock b "$PROGRAM" a b

for mode in --dry-run --; do
  "$PROGRAM" --exclude live/ --exclude '*.lock' --min-size 1K --older-than 2 $mode a b/ a/away \
    > out 2> err || fail "the run failed"
  grep -qx 'left out: 2 excluded, 2 too small, 1 too new, 1 linked elsewhere' out || fail "wrong counts"
  grep -q '^total: 3 files examined, 1 group, 2 new links' out || fail "wrong totals"
  grep -qx '  link  a/away/x' out || fail "a path doesn't start with its folder"
  statuses | cmp before - || fail "something that was left out was read or changed"
done

joined a/x b/x
joined a/x elsewhere/x

# A folder that the shell names is excluded too, even if its name isn't UTF-8.
odd=projects/$(printf 'li\377ve')
mkdir -p projects/2019 projects/2020 projects/live "$odd"
for folder in projects/*; do seq 2000 > "$folder/x"; done
left_out="projects/live projects/live/x $odd $odd/x"
touch -d '3 days ago' $left_out
statuses > before

for mode in --dry-run --; do
  "$PROGRAM" --exclude 'li*ve' $mode projects/* > out 2> err || fail "the run failed"
  grep -qx 'left out: 2 excluded, 0 too small, 0 too new, 0 linked elsewhere' out || fail "wrong counts"
  statuses | cmp before - || fail "an excluded FOLDER was read or changed"
done

joined projects/2019/x projects/2020/x

# A dry run takes no lock, so a folder that's held makes no difference to it.
"$PROGRAM" --dry-run projects/* > forecast
flock projects/live "$PROGRAM" --dry-run projects/* > out 2> err || fail "a dry run was refused"
cmp forecast out || fail "a held folder changed a dry run's report"

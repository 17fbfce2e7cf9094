#!/bin/sh
# Tries --summary on a real file system.
set -eu

fail() { echo "$*"; cat out; exit 1; }

# One copy has names in two folders, of which the last has a name that isn't UTF-8.
odd=p/$(printf 'z\377\nz')
mkdir -p p/2019 p/2020/deep "$odd"
for name in p/2019/x p/2020/deep/x; do seq 2000 > "$name"; done
ln p/2019/x p/2019/y
ln p/2020/deep/x "$odd/x"
sync -f .
bytes=$(($(stat -c %b p/2020/deep/x) * 512))
mark=$(printf '\357\277\275')

cat > expected <<END
folder p/2019: 0 new links freed 0 bytes
folder p/2020: 1 new link freed 0 bytes
folder p/z$mark${mark}z: 1 new link freed $bytes bytes
total: 2 files examined 1 group 2 new links freed $bytes bytes
END

for mode in --dry-run --; do
  "$PROGRAM" --summary $mode p/*/ > out || fail "the run failed"
  sed 's/would free/freed/; s/,//g; s/ (.*)$//' out | cmp expected - || fail "wrong summary"
done

[ "$(stat -c %h p/2019/x)" = 4 ] || fail "the copy wasn't joined"

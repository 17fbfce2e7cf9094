#!/bin/sh
# Runs the built program, $PROGRAM, on a real file system. It starts in an empty folder.
set -eu

mkdir t
echo one > t/a
ln t/a t/b
"$PROGRAM" t > out
grep -q '1 file examined' out

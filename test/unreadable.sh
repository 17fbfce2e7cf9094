#!/bin/sh
# Meets other users' private files on a real file system, as root with no privileges.
set -eu

fail() { echo "$*"; cat out err; exit 1; }
unprivileged() { setpriv --bounding-set=-all --inh-caps=-all "$@"; }

mkdir t
echo same | tee t/a > t/b
echo private > t/c
chmod 600 t/c
if ! chown 5 t/c || ! unprivileged "$PROGRAM" --help > out; then
  echo "this needs root and setpriv" > "$SKIP_FILE"
  exit 0
fi

unprivileged "$PROGRAM" t > out 2> err || fail "the run failed"
[ t/a -ef t/b ] || fail "the copy wasn't joined"

cp -p t/c t/d
code=0
unprivileged "$PROGRAM" t > out 2> err || code=$?
[ $code = 1 ] || fail "the exit code was $code"
printf 'samefile: %s: access is denied\n' c d | cmp - err || fail "the wrong names were blamed"

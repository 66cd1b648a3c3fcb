#!/bin/sh
# Loads real folders with the built program, $PROGRAM. It runs in an empty folder.
set -eu

expect_exit() {
  expected=$1
  shift
  code=0
  "$PROGRAM" "$@" > out 2> err || code=$?
  [ "$code" = "$expected" ] || { echo "$*: exited with $code, not $expected"; cat out err; exit 1; }
}

expect_row() { grep -Eq -- "$1" out || { echo "no row matches '$1':"; cat out; exit 1; }; }

mkdir -p maps/north maps/empty new 'old set' elsewhere
echo 'feeder 12' > maps/north/12
echo 'index 2027' > maps/index
: > maps/blank
echo odd > "maps/$(printf 'not\377utf8\nand two lines')"

# The same size and time, but other contents, and a second name that has to keep them.
echo 'index 2026' > 'old set/index'
touch -r maps/index 'old set/index'
ln 'old set/index' last-year

# A link in place of a folder mustn't be followed.
echo precious > elsewhere/12
ln -s ../elsewhere 'old set/north'
mkfifo 'old set/pipe'

expect_exit 1 maps new 'old set'
expect_row '^new +READY +4 '
expect_row "^old set +SET ASIDE .*the source doesn't have north or 1 more"

expect_exit 0 maps new 'old set' --delete
expect_row '^new +READY +0 +0 B +4 +0$'
expect_row '^old set +READY +4 +25 B +0 +2$'
diff -r -x .fanout-ready maps new
diff -r -x .fanout-ready maps 'old set'
cmp new/.fanout-ready 'old set/.fanout-ready'
[ "$(cat elsewhere/12 last-year)" = "$(printf 'precious\nindex 2026')" ]

# A loaded drive can be the source of the same edition, and a drive can be named through a link.
mkdir third
ln -s third link
expect_exit 0 new link
cmp new/.fanout-ready third/.fanout-ready

ln -s third/north inner
expect_exit 1 maps inner --delete
expect_row "it's inside .*/third, which is marked ready"

ln -s maps alias
expect_exit 1 maps alias --delete
expect_row 'it overlaps the source'

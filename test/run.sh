#!/bin/sh
# Runs the built program, $PROGRAM, on real files. It starts in an empty folder.
set -eu

# plan BAY REVISION
plan() {
  printf 'voyage V\nbay %s\nrevision %s\nlimits 30000kg 5000mm\n' "$1" "$2"
  printf 'container A stack 1 1000kg 2591mm\nend %s\n' "$2"
}

mkdir ann
plan 1 1 > ann/1.bay

# Neither a pipe nor a link is read.
mkfifo ann/pipe.bay
plan 9 1 > elsewhere
ln -s ../elsewhere ann/link.bay

timeout 60 "$PROGRAM" ann > out 2> log
echo 'V bay 1 revision 1: OK, 1 stack within limits' | diff - out
grep -q "can't read a plan.*pipe.bay" log
grep -q "can't read a plan.*link.bay" log

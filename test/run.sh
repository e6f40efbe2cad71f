#!/bin/sh
# Runs the built program, $PROGRAM, on real files. It starts in an empty folder.
set -eu

# plan BAY REVISION
plan() {
  printf 'voyage V\nbay %s\nrevision %s\nlimits 30000kg 5000mm\n' "$1" "$2"
  printf 'container A stack 1 1000kg 2591mm\nend %s\n' "$2"
}

# wait_for PATTERN FILE: waits for up to 30 seconds.
wait_for() {
  for _ in $(seq 300); do
    if grep -q "$1" "$2"; then return; fi
    sleep 0.1
  done
  echo "never saw '$1' in $2"
  cat out log
  exit 1
}

# reported BAY REVISION: waits for that result, and adds it to the output that's expected.
reported() {
  echo "V bay $1 revision $2: OK, 1 stack within limits" >> expected
  wait_for "bay $1 revision $2:" out
}

mkdir ann bob
plan 1 1 > ann/1.bay
touch out log
"$PROGRAM" --state state ann bob > out 2> log &
watcher=$!
trap 'kill -KILL $watcher 2> /dev/null || true' EXIT
reported 1 1

# Neither a pipe nor a link is read.
mkfifo ann/pipe.bay
plan 9 1 > elsewhere
ln -s ../elsewhere ann/link.bay
ln -s ../bob ann/bobs
wait_for "can't read a plan.*pipe.bay" log
wait_for "can't read a plan.*link.bay" log
wait_for "skipped a link.*ann/bobs" log

# A tool writes slowly, and keeps the file open after the marker.
exec 3> bob/2.bay
plan 2 5 | head -n 5 >&3
wait_for "skipped a partial file.*bob/2.bay" log
echo 'end 5' >&3
reported 2 5
exec 3>&-

# Another saves by a rename, and a third moves a whole folder in.
plan 1 2 > ann/.draft
mv ann/.draft ann/1.bay
reported 1 2
mkdir aft
plan 3 1 > aft/3.bay
mv aft bob/
reported 3 1

touch ann/1.bay bob/2.bay
plan 2 4 > ann/2.bay
wait_for "refused a stale revision.*ann/2.bay" log

# The kernel's queue of events overflows while the watcher is stopped, so a change is lost.
kill -STOP $watcher
python3 - <<'END'
import os
for _ in range(int(open("/proc/sys/fs/inotify/max_queued_events").read())):
    os.utime("ann/1.bay")
    os.utime("ann/2.bay")
END
plan 4 1 > ann/4.bay
kill -CONT $watcher
wait_for "lost events" log
reported 4 1

rm -r bob
wait_for 'lashwatch: "bob": no such file or folder' log
status=0
wait $watcher || status=$?
test $status = 1
diff expected out

# Linux reports nothing when a link to the folder is pointed at another one.
mkdir this-voyage next-voyage
plan 5 1 > this-voyage/5.bay
ln -s this-voyage current
timeout 30 "$PROGRAM" --state state current > out 2> log &
watcher=$!
trap 'kill $watcher 2> /dev/null || true' EXIT
wait_for "bay 5 revision 1:" out
ln -sfn next-voyage current
status=0
wait $watcher || status=$?
test $status = 1
wait_for 'lashwatch: "current" is no longer the folder' log

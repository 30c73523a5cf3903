#!/bin/sh
# Tests the built program, $PROGRAM, with real files and signals. It runs in an empty folder.
set -eu
. "$(dirname "$0")/helpers.sh"

wait_for() { within 30 "$@"; }

# expect_spacing NAME SPACING: waits until that board's table has the spacing.
expect_spacing() { wait_for grep -qs ",GND,$2," "design/$1.widths.csv"; }

# start [FOLDER]
start() {
  : > log
  "$PROGRAM" "${1:-design}" 2> log &
  watcher=$!
  wait_for grep -q watching log
}

expect_exit() {
  code=0
  wait $watcher || code=$?
  test $code = "$1"
}

mkdir design
board 100 > design/a.stackup
trap 'kill -KILL $watcher 2> /dev/null || true' EXIT
start
wait_for grep -qs '^TOP,173,' design/a.widths.csv

# Editors save in place, by renaming a draft, or by linking one.
board 110 > design/a.stackup
expect_spacing a 110
board 120 > design/.draft; mv design/.draft design/a.stackup
expect_spacing a 120
board 130 > draft; rm design/a.stackup; ln draft design/a.stackup
expect_spacing a 130

# A half-written file changes nothing until it's finished.
exec 3> design/a.stackup
board 140 | head -n 5 >&3
wait_for grep -q 'cut short' log
expect_spacing a 130
echo end >&3; exec 3>&-
expect_spacing a 140

# A long explanation reaches the log whole.
board 145 | sed "s/GND/$(printf 'G%.0s' $(seq 2000))/" > design/a.stackup
wait_for grep -q 'G changed from 140 to 145 um" file="a.stackup"$' log

# A folder that's moved in is watched, and still is once it's renamed.
mkdir -p outside/deep; board 150 > outside/deep/b.stackup; mv outside design/old
expect_spacing old/deep/b 150
mv design/old design/new; board 160 > design/new/deep/b.stackup
expect_spacing new/deep/b 160

# A name needn't be UTF-8.
odd=$(printf 'caf\351')
board 170 > "design/$odd.stackup"
expect_spacing "$odd" 170

# A pipe doesn't hang the watcher, and a link doesn't lead it out of the folder.
mkfifo design/pipe.stackup
: > victim; ln -s ../victim design/c.widths.csv; board 100 > design/c.stackup
wait_for grep -q 'error.*pipe.stackup' log
wait_for grep -q 'error.*c.widths.csv' log
test ! -s victim

# A board with no classes says nothing of a pipe with the class table's name, nor of a name that's
# one byte too long for a class table.
long=$(printf 'n%.0s' $(seq 244))
mkfifo design/d.classes.csv
for name in d "$long"; do
  board 100 > "design/$name.stackup"
  wait_for grep -q "up to date.*file=\"$name.stackup" log
  test "$(grep -c "error.*file=\"$name.stackup" log)" = 0
done

# A save isn't missed when the kernel's queue of events overflows.
queue_size=$(cat /proc/sys/fs/inotify/max_queued_events)
if [ "$queue_size" -le 100000 ]; then
  kill -STOP $watcher
  (cd design && seq "$queue_size" | xargs touch)
  board 180 > design/a.stackup
  kill -CONT $watcher
  expect_spacing a 180
fi

# A board that's far larger than any real one still has just one row rewritten.
{
  printf 'fabricator min_width_um=75\nregions cpu\n'
  for i in $(seq 10000); do
    echo "signal S$i copper_um=18 target_ohm=50 region=cpu"
    echo "dielectric thickness_um=200 er=4.2 # under S$i"
    echo "plane P$i copper_um=18"
    echo "dielectric thickness_um=200 er=4.2"
  done
  echo end
} > design/large.stackup
wait_for grep -q 'solved=10000 kept=0' log
cp design/large.widths.csv before
sed -i '/under S5000$/s/=200/=210/' design/large.stackup
wait_for grep -q 'solved=1 kept=9999' log
test "$(diff before design/large.widths.csv | grep '^>' | cut -d, -f1)" = '> S5000'

# So does a class table of 100,000 rows.
{
  echo 'regions a b c d e f g h i'
  sed '$d' design/large.stackup
  echo "class usb target_ohm=90 gap_um=150 regions=a,b,c,d,e,f,g,h,i layers=$(seq -s, -f 'S%g' 10000)"
  echo "class ddr target_ohm=40 layers=$(seq -s, -f 'S%g' 10000)"
  echo end
} > draft.txt
mv draft.txt design/large.stackup
wait_for grep -q 'solved=100000 kept=10000' log
cp design/large.classes.csv before
sed -i 's/^plane P1 /&split=c /' design/large.stackup
wait_for grep -q 'solved=2 kept=109998' log
test "$(diff before design/large.classes.csv | grep '^>' | cut -d, -f1-3 | xargs)" = '> S1,usb,c > S2,usb,c'

# A limit on every layer holds all of those rows.
sed -i 's/^signal .*/& max_width_um=80/' design/large.stackup
wait_for grep -q 'solved=110000 kept=0' log
test "$(cat design/large.widths.csv design/large.classes.csv | grep -c ',80,.*,at_maximum,')" = 110000

kill -TERM $watcher
expect_exit 143

start
mv design elsewhere
wait_for grep -q 'moved or removed' log
expect_exit 1

mkdir design
start
rmdir design
wait_for grep -q 'moved or removed' log
expect_exit 1

# Linux doesn't report that a link on the way was repointed.
mkdir rev_a rev_b; ln -s rev_a current
start current
ln -sfn rev_b current
wait_for grep -q 'moved or removed' log
expect_exit 1

# Nor that an empty folder was removed, while a process is in it.
: > log
(cd rev_a && exec "$PROGRAM" .) 2> log &
watcher=$!
wait_for grep -q watching log
rmdir rev_a
wait_for grep -q 'moved or removed' log
expect_exit 1

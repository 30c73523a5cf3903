#!/bin/sh
# Tests the built program, $PROGRAM, on changes that Linux doesn't report to it. It runs in an empty
# folder. The cases share their waits, since each may take 20 seconds.
set -eu
. "$(dirname "$0")/helpers.sh"

# has_spacing FOLDER SPACING
has_spacing() { grep -qs ",GND,$2," "design/$1/a.widths.csv"; }

folders='rev1 linked backdated team/rev1'
for folder in $folders; do
  mkdir -p design/$folder
  board 100 > design/$folder/a.stackup
done

# Root's watcher gives up its right to ignore file modes.
if [ "$(id -u)" = 0 ]; then
  modes_apply='setpriv --bounding-set=-dac_override,-dac_read_search'
fi
${modes_apply:-} "$PROGRAM" design 2> log &
watcher=$!
trap 'kill -KILL $watcher 2> /dev/null || true' EXIT
for folder in $folders; do within 20 has_spacing $folder 100; done

# Saves in place, which keep the size: through a copy's link, through a link outside the folder,
# and through one with the file's time put back.
cp -al design/rev1 design/rev2
board 110 > design/rev2/a.stackup
ln design/linked/a.stackup linked
board 120 > linked
ln design/backdated/a.stackup backdated
board 130 > draft; touch -r backdated draft; cp -p draft backdated

# One folder is renamed and another made, in a folder that's closed by the time that the watcher
# hears of them.
kill -STOP $watcher
mv design/team/rev1 design/team/rev2
mkdir design/team/rev3; board 140 > design/team/rev3/a.stackup
chmod 0 design/team
kill -CONT $watcher
within 20 grep -q "can't look in a folder.*team/rev3" log
chmod 755 design/team

has_caught_up() {
  has_spacing rev1 110 && has_spacing rev2 110 && has_spacing linked 120 &&
    has_spacing backdated 130 && has_spacing team/rev3 140
}
within 20 has_caught_up

# Both are watched again, so a save doesn't have to wait for a sweep.
for spacing in 150 160; do
  for folder in team/rev2 team/rev3; do
    board $spacing > design/$folder/a.stackup
    within 5 has_spacing $folder $spacing
  done
done

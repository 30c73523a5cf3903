#!/bin/sh
# Tests the built program, $PROGRAM, on changes that Linux doesn't report to it. It runs in an empty
# folder. The cases share their waits, since each may take 20 seconds.
set -eu

# within SECONDS TEST...: waits that long for the test to pass.
within() {
  deadline=$(($(date +%s%3N) + $1 * 1000))
  shift
  until "$@"; do
    if [ "$(date +%s%3N)" -gt $deadline ]; then
      echo "still not true: $*"
      tail -n 100 log
      exit 1
    fi
    sleep 0.05
  done
}

# board SPACING: prints a stackup.
board() {
  cat <<END
fabricator min_width_um=75
regions cpu
signal TOP copper_um=35 target_ohm=50 region=cpu
dielectric thickness_um=$1 er=4.2
plane GND copper_um=18
end
END
}

# has_spacing FOLDER SPACING
has_spacing() { grep -qs ",GND,$2," "design/$1/a.widths.csv"; }

for folder in rev1 linked backdated; do
  mkdir -p design/$folder
  board 100 > design/$folder/a.stackup
done

"$PROGRAM" design 2> log &
watcher=$!
trap 'kill -KILL $watcher 2> /dev/null || true' EXIT
for folder in rev1 linked backdated; do within 20 has_spacing $folder 100; done

# Saves in place, which keep the size: through a copy's link, through a link outside the folder,
# and through one with the file's time put back.
cp -al design/rev1 design/rev2
board 110 > design/rev2/a.stackup
ln design/linked/a.stackup linked
board 120 > linked
ln design/backdated/a.stackup backdated
board 130 > draft; touch -r backdated draft; cp -p draft backdated

has_caught_up() {
  has_spacing rev1 110 && has_spacing rev2 110 && has_spacing linked 120 && has_spacing backdated 130
}
within 20 has_caught_up

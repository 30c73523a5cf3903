#!/bin/sh
# Tests the built program, $PROGRAM, with real files. It runs in an empty folder.
set -eu

mkdir design
cat > design/a.stackup <<END
fabricator min_width_um=75
regions cpu
signal TOP copper_um=35 target_ohm=50 region=cpu
dielectric thickness_um=100 er=4.2
plane GND copper_um=18
end
END
"$PROGRAM" design
grep -q '^TOP,173,' design/a.widths.csv

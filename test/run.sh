#!/bin/sh
# Runs one auction on the real clock and disk, and checks its result and who can read the files.
set -eu
umask 022

fail() { echo "$*"; exit 1; }

"$PROGRAM" sell lamp --opening 10 --for 8s --extension 1s --title 'Brass lamp' > /dev/null
"$PROGRAM" bid ann lamp=77.77 | grep -q '^accepted: ann leads lamp$'
echo lamp=20 | "$PROGRAM" bid bo - | grep -q '^accepted, but bo has been outbid$'

# The script holds the listing's lock across the deadline, so this bid starts in time and is late.
exec 9< market/private/locks/lamp
flock 9
"$PROGRAM" bid cy lamp=99 2> err 9<&- &
late=$!
sleep 10
exec 9<&-
code=0
wait "$late" || code=$?
[ "$code" = 1 ] || fail "the late bid exited with $code"
grep -q 'too late' err

grep -q '^lamp: sold to ann for 21.00 ' market/results/lamp.txt
if grep -qF 77.77 market/results/lamp.txt; then fail "the result shows the winner's maximum"; fi
modes=$(stat -c %a market/private market/private/listings/lamp market/results/lamp.txt | paste -sd ' ')
[ "$modes" = '700 600 644' ] || fail "the modes are $modes"

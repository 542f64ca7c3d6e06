#!/bin/sh
# Plays a whole festival set, and a shorter one on a heap that's too small for it. The expected
# reports are recorded ones, so they show any change in who gets which blocks.
set -e
folder=$(mktemp -d)
trap 'rm -rf "$folder"' EXIT
stet build festival/main.stet -o "$folder/festival"
"$folder/festival" 1 200000 64000000 > "$folder/reports"
"$folder/festival" 1 50000 24000000 >> "$folder/reports"
diff test/festival.expected "$folder/reports"

#!/bin/sh
# Plays a whole festival set, and a shorter one on a heap that's too small for it. The expected
# reports are recorded ones, so they show any change in who gets which blocks.
set -e
folder=$(mktemp -d)
trap 'rm -rf "$folder"' EXIT
stet build festival/main.stet -o "$folder/festival"
"$folder/festival" 1 200000 64000000 > "$folder/reports"
"$folder/festival" 1 50000 24000000 >> "$folder/reports"
diff test/festival.expected "$folder/reports"

# Making room for large blocks may add 5% at most to the refusals of a helper that makes none.
check_refusals() {
  total=$("$folder/festival" 1 50000 "$1" | awk '/ in period / { sum += $(NF - 2) } END { print sum }')
  echo "$total refusals with $1 samples, against $2"
  [ $((total * 100)) -le $(($2 * 105)) ]
}

check_refusals 24000000 290605
check_refusals 32000000 142367

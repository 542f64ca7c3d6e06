#!/bin/sh
# Counts the instructions of the calls within a period. They have to be few, and no more with many
# stocks, blocks and bookings than with few. Unlike a time, the count is the same on a busy machine.
set -e
if ! command -v valgrind > /dev/null; then
  echo "valgrind isn't installed" > "$SKIP_FILE"
  exit 0
fi

rounds=100
calls=$((10 * rounds))
most_per_call=40

folder=$(mktemp -d)
trap 'rm -rf "$folder"' EXIT
stet build steps/main.stet -o "$folder/steps"

instructions() {
  valgrind --quiet --tool=callgrind --callgrind-out-file="$folder/counts" "$folder/steps" "$@"
  sed -n 's/^totals: //p' "$folder/counts"
}

# Setting up costs the same with no rounds, so what's left is the calls.
cost() {
  with_rounds=$(instructions "$1" "$2" "$3" $rounds)
  without=$(instructions "$1" "$2" "$3" 0)
  echo $((with_rounds - without))
}

small=$(cost 2 128 1)
large=$(cost 64 65536 2000)
echo "$calls calls took $small instructions in a small allocator, and $large in a large one."
[ "$small" -ge "$calls" ]
[ "$small" -le $((calls * most_per_call)) ]

# Starting the program varies by a few instructions, which is far less than one a call.
[ "$large" -lt $((small + calls)) ]

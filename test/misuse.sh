#!/bin/sh
# The proofs take for granted that a caller can't copy, forge or lose a block, or copy an end. So a
# program that tries has to be refused, and for that reason.
set -e
mkdir -p tmp
folder=$(mktemp -d tmp/misuse_XXXXXX)
trap 'rm -rf "$folder"' EXIT

check() {
  cat > "$folder/main.stet" <<END
import reserves { Audio, Block, Helper, SceneId }

pub fn try_it(edit audio: Audio<u8>, helper: Helper, scene: SceneId, take block: Block) {
  $1
}
END
  stet check "$folder/main.stet" > "$folder/output" 2>&1
}

refused() {
  if check "$2" || ! grep -q "error: $1:" "$folder/output"; then
    echo "This should have been refused as $1: $2"
    cat "$folder/output"
    exit 1
  fi
}

give_back='audio.give_back(take block)'
check "$give_back" || { cat "$folder/output"; exit 1; }
refused use-after-move "$give_back; $give_back"
refused use-after-move "$give_back; audio.items(block).fill(0)"
refused unmet-trait "audio.give_back(copy block); $give_back"
refused not-finished "audio.items(block).fill(0)"
refused private-field "block.start = 1; $give_back"
refused private-field "block.stock = 1; $give_back"
refused unmet-trait "var other = copy audio; other.give_back(take block)"
refused unmet-trait "var other = copy helper; _ = other.withdraw(scene); $give_back"

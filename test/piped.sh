#!/bin/sh
# Tests that a prune's long report holds up no other command while it's unread.
set -eu
. "$(dirname "$0")/helpers.sh"

mkdir source
echo 1 > source/rates
expect_exit 0 "$PROGRAM" publish store source
seq -f 'store/versions/%06g-20200101T000000Z' 2 1500 | xargs mkdir
expect_exit 0 "$PROGRAM" publish store source

# A script asks what a prune would take, and holds a version that it wants to save.
"$PROGRAM" prune store --max-age 0s --dry-run | while read -r _ _ name _; do
  case $name in 000002-*) expect_exit 0 timeout 20 "$PROGRAM" hold store "${name%:}" early ;; esac
done
expect_match out '^held 000002-'

"$PROGRAM" prune store | {
  read -r _
  expect_exit 0 timeout 20 "$PROGRAM" publish store source
  cat > rest
}
expect_same "$(grep -c ^kept rest)" 1500

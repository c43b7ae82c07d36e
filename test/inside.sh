#!/bin/sh
# Prunes and removes the version that the command is run from.
set -eu
. "$(dirname "$0")/helpers.sh"

top=$PWD
from() { (cd "$1" && shift && "$PROGRAM" "$@"); }
expect_output() {
  expect_same "$(sed 's/-[0-9]*T[0-9]*Z//; s/:.*//; s/ [0-9]* bytes.*//' out)$(cat err)" "$1"
}

mkdir -p source/maps
echo hills > source/maps/north
for rate in 1 2 3; do
  echo "$rate" > source/rates
  expect_exit 0 "$PROGRAM" publish store source
done

fits_two=$(du --summarize --total --block-size=1 store/versions/00000[23]-* | tail -1 | cut -f1)
expect_exit 0 from store/versions/000001-*/maps prune "$top/store" --max-size "$fits_two" --dry-run
expect_output "would remove 000001
would keep 000002
would keep 000003
would free"
expect_exit 0 from store/versions/000001-*/maps prune "$top/store" --max-size "$fits_two"
expect_output "removed 000001
kept 000002
kept 000003
freed"

# Someone looks around in a bad version, rolls back, and removes it.
bad=$(realpath store/current)
expect_exit 0 from "$bad" rollback "$top/store" 2
expect_exit 0 from "$bad" remove "$top/store" 3
expect_output "removed 000003"
expect_exit 0 "$PROGRAM" list store
expect_output "000002
000004 current"
expect_same "$(ls -A store/.pinprune)" ""

# The store's name needn't be UTF-8.
odd=$(printf 'caf\351')
mv store "$odd"
expect_exit 0 from "$odd"/versions/000002-* remove "../../../$odd" 2
expect_output "removed 000002"

#!/bin/sh
# Prunes and removes the version that the command is run from.
set -eu
. "$(dirname "$0")/helpers.sh"

top=$PWD

# Anything on standard error goes into the output, so that it's noticed.
from() { (cd "$1" && shift && "$PROGRAM" "$@" 2>&1); }

mkdir -p source/maps
echo hills > source/maps/north
for rate in 1 2 3; do
  echo "$rate" > source/rates
  expect_exit 0 "$PROGRAM" publish store source
done

fits_two=$(space_of store/versions/00000[23]-*)
expect_exit 0 from store/versions/000001-*/maps prune "$top/store" --max-size "$fits_two" --dry-run
expect_output "would remove 000001: over the size limit
would keep 000002: within the limits
would keep 000003: current
would free"
expect_exit 0 from store/versions/000001-*/maps prune "$top/store" --max-size "$fits_two"
expect_output "removed 000001: over the size limit
kept 000002: within the limits
kept 000003: current
freed"

# Someone looks around in a bad version, rolls back, and removes it.
bad=$(realpath store/current)
expect_exit 0 from "$bad" rollback "$top/store" 2
expect_exit 0 from "$bad" remove "$top/store" 3
expect_output "removed 000003: by request"
expect_exit 0 from . list store
expect_output "000002
000004 current"
expect_same "$(ls -A store/.pinprune)" ""

# The store's name needn't be UTF-8.
odd=$(printf 'caf\351')
mv store "$odd"
expect_exit 0 from "$odd"/versions/000002-* remove "../../../$odd" 2
expect_output "removed 000002: by request"

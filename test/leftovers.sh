#!/bin/sh
# Tests what becomes of a version that has left the list but hasn't been deleted, on a real disk.
set -eu
. "$(dirname "$0")/helpers.sh"

# A prune clears it, though a dry run doesn't, and neither touches a folder that isn't a version.
publish_three store
mv store/versions/000001-* store/.pinprune
mkdir store/versions/notes
expect_exit 0 "$PROGRAM" prune store --dry-run
expect_output "would clear .pinprune/000001: left by an earlier run
would keep 000002: within the limits
would keep 000003: current
would free"
expect_exit 0 ls store/.pinprune
expect_output 000001

expect_exit 3 flock --shared store/versions/000002-*/ "$PROGRAM" prune store --max-size 0
expect_output "cleared .pinprune/000001: left by an earlier run
kept 000002: pinned
  pinned by pid
kept 000003: current
freed"
expect_same "$(ls store/.pinprune)" ""
expect_exit 0 ls store/versions
expect_output "000002
000003
notes"

[ "$(id -u)" = 0 ] || skip "only root can give a folder to another user"

# Another user's folder keeps a version from being deleted, so that frees nothing.
publish_three removed
publish_three pruned
chown 1 removed/versions/000001-*/maps pruned/versions/000001-*/maps

expect_exit 1 as_user remove removed 1
expect_output "removed 000001: by request"
expect_match out ', freeing 0 bytes$'
expect_exit 0 "$PROGRAM" prune removed
expect_output "cleared .pinprune/000001: left by an earlier run
kept 000002: within the limits
kept 000003: current
freed"
expect_match out '^cleared .*, freeing [1-9]'

expect_exit 1 as_user prune pruned --max-size 0
expect_output "removed 000001: over the size limit
removed 000002: over the size limit
kept 000003: current
freed"
expect_match out '^removed 000001-.*, freeing 0 bytes$'
expect_match out '^removed 000002-.*, freeing [1-9]'

#!/bin/sh
# Tests what root leaves in another user's store, on a real disk.
set -eu
. "$(dirname "$0")/helpers.sh"

[ "$(id -u)" = 0 ] || skip "only root can give files to other users and groups"

mkdir -p source/maps
echo 1 > source/rates
ln -s ../rates source/maps/link
for _ in 1 2; do expect_exit 0 "$PROGRAM" publish store source; done

# The store's folder is shared, as /tmp is, so its owner can only replace what's theirs.
chown -hR 1:4 store/* store/.pinprune
chmod 1777 store

umask 077
expect_exit 0 "$PROGRAM" hold store 1 audit
expect_exit 0 "$PROGRAM" hold store 2 year-end
expect_exit 0 "$PROGRAM" release store year-end
expect_exit 0 "$PROGRAM" rollback store audit
expect_same "$(find store -mindepth 1 ! \( -user 1 -group 4 \))" store/holds/audit
expect_same "$(stat -c %a store/holds store/history.json | xargs)" "755 644"

# A removal starts an older store's history, which has to be the owner's too.
rm store/history.json
expect_exit 0 "$PROGRAM" remove store 2
expect_same "$(find store -mindepth 1 ! \( -user 1 -group 4 \))" store/holds/audit
expect_same "$(stat -c %a store/history.json)" 644

# Anyone may list the store and read from it, but not change it.
expect_exit 0 as_user list store
expect_match out '^000001-.* audit$'
expect_exit 0 as_user read --version audit store true
expect_exit 0 as_user read --at "$(date -u +%FT%TZ)" store printenv PINPRUNE_VERSION
expect_match out '^000003-'
expect_exit 1 as_user hold store 1 mine

# A rollback that's killed may leave an empty folder that its store's owner can't open.
expect_exit 0 as_user publish own source
for folder in draft draft/maps; do
  mkdir -p "own/.pinprune/$folder"
  chown 1 "own/.pinprune/$folder"
  expect_exit 0 as_user prune own
  expect_same "$(ls own/.pinprune)" ""
done

# It's no rollback unless the owners are the same.
chown 1 own/current/maps
expect_exit 1 as_user rollback own 1
expect_match err "can't keep its owner"
expect_same "$(ls own/versions | wc -l)" 1

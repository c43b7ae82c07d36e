#!/bin/sh
# Tests that published files keep their groups on a real disk, and who they belong to.
set -eu
. "$(dirname "$0")/helpers.sh"

[ "$(id -u)" = 0 ] || skip "only root can give files to other users and groups"

publish() { expect_exit 0 "$PROGRAM" publish store "$@"; }
expect_stat() { expect_same "$(stat -c '%a %u %g %h' "$1")" "$2"; }

mkdir -p source bare/maps/north
echo 'EUR 1.09' > source/rates
echo 'ann 100' > source/pay
publish source

expect_exit 1 "$PROGRAM" publish store bare
expect_match err 'has no files'
expect_same "$(cat out; ls store/versions | wc -l; cat store/current/rates)" "1
EUR 1.09"
expect_exit 1 "$PROGRAM" publish other bare
[ ! -e other ] || die "a store was created"

mkdir source/staff
chmod 640 source/pay
chmod 770 source/staff
chgrp 4 source/pay source/staff
publish source
expect_stat store/current/pay "440 0 4 1"
expect_same "$(stat -c '%a %u %g' store/current/staff)" "750 0 4"

# A new group takes a new copy, and the older version stays as it was.
older=$(realpath store/current)
chgrp 7 source/pay
publish source
expect_stat "$older/pay" "440 0 4 1"
expect_stat store/current/pay "440 0 7 1"

# A new owner doesn't, since every copy is the publisher's.
chown 1 source/pay
publish source
expect_stat store/current/pay "440 0 7 2"
echo more >> source/pay
publish source
expect_stat store/current/pay "440 0 7 1"

publish bare --allow-empty
expect_same "$(ls store/current)" maps
: > bare/maps/north/blank
publish bare
expect_same "$(ls store/current/maps/north)" blank

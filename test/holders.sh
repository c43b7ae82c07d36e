#!/bin/sh
# Tests that a prune names the real processes that are keeping each version.
set -eu
. "$(dirname "$0")/helpers.sh"

mkdir source
echo 1 > source/rates
publish() { "$PROGRAM" publish store source | cut -d' ' -f2; }
expect_holder() {
  awk -v heading="$1" '/^[^ ]/ { below = ($0 == heading) } below' out > holders
  expect_match holders "^  pinned by pid $2 \\(($(id -un)|user $(id -u))\\): $3"
}

# Two readers share a version, and one of them tries to forge a line of the report.
shared=$(publish)
"$PROGRAM" read store sh -c "$linger" sh first &
first=$!
"$PROGRAM" read store sh -c "$linger" "
removed forged" second &
second=$!
wait_until test -e first -a -e second

# This reader has ended, but has left a process running.
inherited=$(publish)
"$PROGRAM" read store sh -c 'sh -c "$1" sh left & echo $! > left_pid' sh "$linger"
wait_until test -e left

# Any shared flock is a pin.
by_hand=$(publish)
flock --shared "store/versions/$by_hand" sh -c "$linger" sh manual &
manual=$!
wait_until test -e manual

unread=$(publish)
current=$(publish)
"$PROGRAM" read store sh -c "$linger" sh latest &
latest=$!
wait_until test -e latest

expect_exit 0 "$PROGRAM" prune store --max-age 0s
expect_holder "kept $shared: pinned" "$first" ".* read store .* first$"
expect_holder "kept $shared: pinned" "$second" ".* read store .* second$"
expect_same "$(grep -c 'pinned by' holders)" 2
expect_holder "kept $inherited: pinned" "$(cat left_pid)" "sh -c .* left$"
expect_holder "kept $by_hand: pinned" "$manual" "flock --shared"
expect_holder "kept $current: current" "$latest" ".* latest$"
expect_same "$(grep ^removed out | cut -d: -f1)" "removed $unread"

rm first second left manual latest
wait
wait_until flock --nonblock "store/versions/$inherited" true
expect_exit 0 "$PROGRAM" prune store --max-age 0s
expect_same "$(ls store/versions)" "$current"

# If it comes too late, flock makes a file where the version was. That isn't a version.
flock --shared "store/versions/$by_hand" true
expect_exit 0 "$PROGRAM" prune store --max-age 0s
expect_same "$(grep ^kept out)" "kept $current: current"

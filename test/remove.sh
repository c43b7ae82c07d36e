#!/bin/sh
# Removes single versions with the real program, on a real disk.
set -eu
. "$(dirname "$0")/helpers.sh"

show='cat "$PINPRUNE_DATA/rates" "$PINPRUNE_DATA/maps/north"'
expect_read() {
  expect_exit 0 "$PROGRAM" read --version "$1" store sh -c "$show"
  expect_output "$2
hills"
}

# Prints the permissions, times and sizes of all that's in the versions not numbered $1.
others() { find store/versions/* -name "$1-*" -prune -o -printf '%p %m %U %G %T@ %s\n' | sort; }

# Removes the version that $1 names, whose number is $2.
expect_removal() {
  space_before=$(space_of store/versions/*)
  others_before=$(others "$2")
  expect_exit 0 "$PROGRAM" remove store "$1"
  expect_output "removed $2: by request"
  expect_match out ", freeing $((space_before - $(space_of store/versions/*))) bytes"
  expect_same "$(others "$2")" "$others_before"
  expect_same "$(ls -A store/.pinprune)" ""
}

mkdir -p source/maps
echo hills > source/maps/north
for rate in 1.09 110 1.11 112 1.13; do
  echo "EUR $rate" > source/rates
  expect_exit 0 "$PROGRAM" publish store source
done

expect_removal 2 000002
expect_exit 0 "$PROGRAM" list store
expect_output "000001
000003
000004
000005 current"

expect_exit 1 "$PROGRAM" remove store 000002
expect_match err 'no such version'
expect_output ""
expect_read 1 'EUR 1.09'
expect_exit 125 "$PROGRAM" read --version 2 store true
expect_read 3 'EUR 1.11'

expect_removal "$("$PROGRAM" list store | grep ^000004)" 000004
expect_same "$(stat -c %h store/current/maps/north)" 3

for words in '' '1 3' '1 --max-age 1d'; do expect_exit 2 "$PROGRAM" remove store $words; done
for word in 9 unheard-of; do expect_exit 1 "$PROGRAM" remove store $word; done
expect_exit 1 "$PROGRAM" remove nowhere 1
[ ! -e nowhere ] || die "a removal created a store"

# A refusal names the reader, whose command line can't add a line to it.
"$PROGRAM" read --version 3 store sh -c "$linger" sh running "$(printf 'x\n  held as forged')" &
reader=$!
wait_until test -e running
expect_exit 1 "$PROGRAM" remove store 3
expect_same "$(sed 's/-[0-9]*T[0-9]*Z//; s/ (.*//' err)" "pinprune: can't remove 000003: pinned
  pinned by pid $reader"
rm running
wait

expect_exit 0 "$PROGRAM" list store
expect_output "000001
000003
000005 current"

expect_exit 0 "$PROGRAM" rollback store 1
expect_output "published 000006"
expect_removal 1 000001
expect_read current 'EUR 1.09'

expect_removal 5 000005
expect_exit 0 "$PROGRAM" prune store
expect_output "kept 000003: within the limits
kept 000006: current
freed"
expect_exit 0 "$PROGRAM" publish store source
expect_output "published 000007"

# Losing the line is a failure like any other.
expect_exit 1 sh -c '"$PROGRAM" remove store 3 > /dev/full'
expect_match err "removed 000003-.* can't say so"

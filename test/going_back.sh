#!/bin/sh
# Lists, reads, holds and rolls back older versions with the real program and the real clock.
set -eu
. "$(dirname "$0")/helpers.sh"

show='cat "$PINPRUNE_DATA/rates"'
expect_read() {
  expected=$1
  shift
  expect_exit 0 "$PROGRAM" read "$@" store sh -c "$show"
  expect_output "$expected"
}

expect_refusal() {
  reason=$1
  shift
  expect_exit 125 "$PROGRAM" read "$@" store echo ran
  expect_match err "$reason"
  expect_output ""
}

# Prints a time at which the new version was current.
publish() {
  echo "$1" > source/rates
  expect_exit 0 "$PROGRAM" publish store source
  date -u +%FT%TZ
  sleep 1.1
}

mkdir -p source/maps
echo hills > source/maps/north
first=$(publish 'EUR 1.09')
second=$(publish 'EUR 1.10')
third=$(publish 'EUR 110')

expect_exit 0 "$PROGRAM" list store
expect_output "000001
000002
000003 current"

expect_exit 0 "$PROGRAM" read --version 2 store sh -c "$show; printenv PINPRUNE_VERSION"
expect_output "EUR 1.10
000002"
expect_read 'EUR 110' --version "$(basename "$(readlink store/current)")"
expect_read 'EUR 1.09' --at "$first"
expect_read 'EUR 1.10' --at "$second"
expect_read 'EUR 110' --at "$third"
expect_refusal 'no such version' --at 2001-01-01T01:00:00+01:00
expect_refusal 'no such version' --at 2999-01-01T00:00:00Z
expect_exit 2 "$PROGRAM" read --at yesterday store true
expect_exit 2 "$PROGRAM" read --at "$first" --version 1 store true

for words in '1 year-end' '000001 audit' 'year-end audit'; do
  expect_exit 0 "$PROGRAM" hold store $words
  expect_output "held 000001 as ${words#* }"
done

expect_exit 1 "$PROGRAM" hold store 2 audit
expect_exit 2 "$PROGRAM" hold store 2 2026
expect_exit 1 "$PROGRAM" hold store 9 late
expect_exit 0 "$PROGRAM" list store
expect_output "000001 audit year-end
000002
000003 current"

expect_exit 3 "$PROGRAM" prune store --max-size 0
expect_output "removed 000002: over the size limit
kept 000001: held
  held as audit
  held as year-end
kept 000003: current
freed"
expect_read 'EUR 1.09' --at "$first"
expect_refusal 'no longer kept' --at "$second"
expect_refusal 'no such version' --version 2

"$PROGRAM" read store sh -c "$linger; $show" sh running > seen &
wait_until test -e running
expect_exit 0 "$PROGRAM" rollback store year-end
expect_output "published 000004"
expect_read 'EUR 1.09'
expect_same "$(stat -c %h store/current/rates)" 2

for label in audit year-end; do
  expect_exit 0 "$PROGRAM" release store $label
  expect_output "released $label"
done

expect_exit 1 "$PROGRAM" release store audit
expect_exit 0 "$PROGRAM" prune store --max-age 1s
expect_output "removed 000001: too old
kept 000003: pinned
  pinned by pid
kept 000004: current
freed"
expect_exit 0 "$PROGRAM" list store
expect_output "000003
000004 current"

rm running
wait
expect_same "$(cat seen)" 'EUR 110'

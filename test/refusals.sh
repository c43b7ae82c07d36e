#!/bin/sh
# Tests what's refused on a real disk: a bad source, a version that's in use, and a damaged store.
set -eu
. "$(dirname "$0")/helpers.sh"

expect_refusal() {
  expect_exit 1 "$@"
  expect_output ""
}

expect_reason() { expect_same "$(steady_part_of err)" "pinprune: can't remove $1"; }

# A source can't have a pipe, a link that leads out of it, or the store.
publish_three store
mkfifo source/maps/odd
expect_refusal "$PROGRAM" publish store source
for target in /etc ../../elsewhere; do
  ln -sfn "$target" source/maps/odd
  expect_refusal "$PROGRAM" publish store source
done

rm source/maps/odd
expect_refusal "$PROGRAM" publish source/inner source
expect_same "$(ls source | xargs)" "maps rates"
expect_same "$(ls -A store/.pinprune)" ""

# None of that has used up a number, and a link that stays inside is kept, even by a rollback.
ln -s ../rates source/maps/odd
expect_exit 0 "$PROGRAM" publish store source
expect_output "published 000004"
rm source/maps/odd
expect_exit 0 "$PROGRAM" rollback store 4
expect_output "published 000005"
expect_same "$(readlink store/current/maps/odd) $(cat store/current/maps/odd)" "../rates 3"

# A removal says what's keeping its version.
publish_three held
expect_exit 0 "$PROGRAM" hold held 1 audit
expect_output "held 000001 as audit"
expect_refusal "$PROGRAM" read --version 1 held "$PROGRAM" remove held 1
expect_reason "000001: pinned
  held as audit
  pinned by pid"
expect_refusal "$PROGRAM" remove held audit
expect_reason "000001: held
  held as audit"
expect_refusal "$PROGRAM" remove held current
expect_reason "000003: current"

# Nothing goes if the holds can't all be read.
: > held/holds/stray
expect_refusal "$PROGRAM" remove held 2
expect_refusal "$PROGRAM" prune held --max-size 0
expect_exit 0 ls held/versions
expect_output "000001
000002
000003"

# A damaged history stops all that needs it until it's deleted, apart from a prune.
publish_three damaged
echo > damaged/history.json
expect_refusal "$PROGRAM" publish damaged source
expect_refusal "$PROGRAM" rollback damaged 1
expect_refusal "$PROGRAM" remove damaged 1
expect_exit 125 "$PROGRAM" read --at "$(date -u +%FT%TZ)" damaged true
expect_exit 1 "$PROGRAM" prune damaged --max-size 0
expect_output "removed 000001: over the size limit
removed 000002: over the size limit
kept 000003: current
freed"
expect_same "$(grep -c 'is damaged' err)" 1

rm damaged/history.json
expect_exit 0 "$PROGRAM" publish damaged source
expect_output "published 000004"

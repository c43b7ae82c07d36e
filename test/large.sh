#!/bin/sh
# Publishes, rolls back, prunes and removes a wide tree, a deep one, odd names, and a year of hourly
# versions.
set -eu
. "$(dirname "$0")/helpers.sh"

mkdir -p source/wide "source/$(printf 'd/%.0s' $(seq 600))"
(cd source/wide && seq 20000 | split --lines=1 --suffix-length=4)
head -c 50000000 /dev/urandom > source/long
odd=$(printf 'caf\351\n-x')
echo odd > "source/$odd"
ln -s "$odd" source/link

for _ in 1 2 3; do expect_exit 0 timeout 60 "$PROGRAM" publish store source; done
expect_same "$(find store/current/ -type f ! -links 3)" ""
expect_exit 0 timeout 60 "$PROGRAM" rollback store 1
expect_same "$(find store/current/ -type f ! -links 4)" ""
diff -r --no-dereference source store/current/

# With no history, these all count as having been current.
seq -f 'store/versions/%06g-20200101T000000Z' 5 8760 | xargs mkdir
rm store/history.json
expect_exit 0 "$PROGRAM" publish store source
expect_match out '^published 008761-'
expect_same "$("$PROGRAM" list store | wc -l)" 8761
expect_same "$("$PROGRAM" read --at 2021-01-01T00:00:00Z store printenv PINPRUNE_VERSION)" \
  008760-20200101T000000Z
expect_exit 0 "$PROGRAM" prune store --dry-run --max-age 0s
expect_same "$(grep -c '^would remove' out)" 8760

# Each real removal waits for the disk several times, so only a hundred are left to do.
seq -f 'store/versions/%06g-20200101T000000Z' 101 8760 | xargs rmdir
expect_exit 0 "$PROGRAM" prune store --max-age 0s
expect_same "$(grep -c '^removed' out)" 100
diff -r source store/current/

expect_exit 0 timeout 60 "$PROGRAM" rollback store current
expect_exit 0 timeout 60 "$PROGRAM" remove store 8761
expect_same "$(find store/current/ -type f ! -links 1)" ""
diff -r source store/current/

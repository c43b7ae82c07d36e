#!/bin/sh
# Compares the bytes that a prune reports with what du finds on a real disk.
set -eu
. "$(dirname "$0")/helpers.sh"

# Prunes, and checks that the exit code is $1, and both totals.
prune_and_compare() {
  exit_code=$1
  shift
  before=$(space_of store/versions/* backup)
  expect_exit "$exit_code" "$PROGRAM" prune store "$@"
  freed=$((before - $(space_of store/versions/* backup)))
  expect_match out "^freed $freed bytes.* take up $(space_of store/versions/*) bytes"
}

mkdir -p source/deep/er backup
head -c 3000000 /dev/urandom > source/deep/er/constant
ln -s deep/er/constant source/shortcut

# A short target is kept in the link's inode, but this one takes up a block.
long_name=$(printf 'n%.0s' $(seq 200))
echo far > "source/$long_name"
ln -s "$long_name" source/long_way

# So do a folder's names, when there are many. An empty file takes none.
mkdir source/crowded source/empty
for number in $(seq 100); do touch "source/crowded/$number$long_name"; done

for hour in 1 2 3 4 5; do
  head -c 100000 /dev/urandom > source/hourly
  [ $((hour % 2)) = 0 ] || head -c 700000 /dev/urandom > source/slower
  expect_exit 0 "$PROGRAM" publish store source
  diff -r source store/current/
done

expect_same "$(stat -c %h store/current/deep/er/constant)" 5
ln store/versions/000002-*/hourly backup/hourly

# Each of these is one byte too small, so just the oldest version goes.
for number in 1 2 3 4; do
  prune_and_compare 0 --max-size $(($(space_of store/versions/*) - 1))
  expect_same "$(grep -c ^removed out)" 1
  expect_match out "^removed 00000$number-"
done

prune_and_compare 0 --max-age 0s
diff -r source store/current/

# A dry run says what the real one then does, even of a file that has a link outside the store.
rm -r store source
publish_three store
ln store/versions/000001-*/rates backup/rates
expect_exit 3 "$PROGRAM" prune store --max-size 0 --dry-run
foreseen=$(sed 's/^would remove/removed/; s/^would keep/kept/; s/^would free/freed/' out)
prune_and_compare 3 --max-size 0
expect_output "removed 000001: over the size limit
removed 000002: over the size limit
kept 000003: current
freed"
expect_same "$(cat out)" "$foreseen"
expect_same "$(cat backup/rates)" 1

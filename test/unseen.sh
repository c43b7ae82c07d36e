#!/bin/sh
# Tests that a prune mentions a pin that was left to a process which it can't look into.
set -eu
. "$(dirname "$0")/helpers.sh"

[ "$(cat /proc/2/comm)" = kthreadd ] || skip "a container hides a lock whose taker has ended"

# This job hides its descriptors, as another user's does, from a prune that can't trace it.
hidden_job='
import ctypes, os, time
PR_SET_DUMPABLE = 4
ctypes.CDLL(None).prctl(PR_SET_DUMPABLE, 0)
open("hidden", "w").close()
for _ in range(1200):
    if os.path.exists("hidden"): time.sleep(0.05)'

expect_holders() {
  expect_exit 0 without_capability sys_ptrace "$PROGRAM" prune store
  expect_same "$(grep '^ ' out | sed 's/ (.*//')" "$1"
}

mkdir source
echo 1 > source/rates
expect_exit 0 "$PROGRAM" publish store source
name=$(cut -d' ' -f2 out)
unseen="  pinned by a process that can't be seen from here"

"$PROGRAM" read store sh -c 'python3 -c "$1" &' sh "$hidden_job"
wait_until test -e hidden
expect_holders "$unseen"

"$PROGRAM" read store sh -c "$linger" sh running &
reader=$!
wait_until test -e running
both="  pinned by pid $reader
$unseen"
expect_holders "$both"

# It's the same once the version is no longer current.
expect_exit 0 "$PROGRAM" publish store source
expect_holders "$both"

rm hidden
is_only_pin() { [ "$(grep -c ":$(stat -c %i "store/versions/$name") " /proc/locks)" = 1 ]; }
wait_until is_only_pin
expect_holders "  pinned by pid $reader"
rm running
wait

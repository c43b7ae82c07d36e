#!/bin/sh
# Tests what a reader's command gets from real processes: streams, signals and the lock.
# killed_reader.py tests what happens if `read` itself is killed.
set -eu
. "$(dirname "$0")/helpers.sh"

mkdir source
echo 1 > source/rates
printf '#!/bin/sh\necho packed\n' > source/tool
chmod +x source/tool
expect_exit 0 "$PROGRAM" publish store source
name=$(cut -d' ' -f2 out)
is_unpinned() { flock --nonblock --exclusive "store/versions/$name" true; }
is_pinned() { ! is_unpinned; }

# The command is told its version, by a path that works from any folder.
expect_exit 0 "$PROGRAM" read store sh -c 'cd /; echo "$PINPRUNE_VERSION"; cat "$PINPRUNE_DATA/rates"'
expect_same "$(cat out)" "$name
1"

# Its input, arguments, variables and other descriptors reach it unchanged.
odd=$(printf 'caf\351 -x')
expect_same "$(echo in | "$PROGRAM" read store cat)" in
expect_same "$("$PROGRAM" read store printf '[%s]' "$odd" '' --help)" "[$odd][][--help]"
expect_same "$("$PROGRAM" read store -- printf '[%s]' --version '' 'a b')" '[--version][][a b]'
expect_same "$(COLOR=$odd "$PROGRAM" read store printenv COLOR)" "$odd"
expect_same "$("$PROGRAM" read store sh -c 'cat <&3' 3< source/rates)" 1
expect_same "$(echo in | "$PROGRAM" read store sh -c 'cat <&5; cat <&9' 5<&0 9< source/rates)" "in
1"
"$PROGRAM" read store sh -c 'echo >&3' 3> /dev/null
"$PROGRAM" read store sh -c 'echo >&5; echo >&6' 5>&1 6> /dev/null
expect_exit 0 "$PROGRAM" publish "$odd" source
expect_same "$("$PROGRAM" read "$odd" sh -c '"$PINPRUNE_DATA/tool"')" packed

# The copy of the lock is clear of the single digits that scripts use.
with_only_streams() { python3 -c 'import subprocess, sys; subprocess.check_call(sys.argv[1:])' "$@"; }
expect_exit 0 with_only_streams "$PROGRAM" read store sh -c 'readlink "/proc/$$/fd/20"'
expect_same "$(cat out)" "$(realpath "store/versions/$name")"

expect_exit 7 "$PROGRAM" read store sh -c 'exit 7'
expect_exit 137 "$PROGRAM" read store sh -c 'kill -KILL $$'
expect_exit 127 "$PROGRAM" read store ./missing
expect_exit 126 "$PROGRAM" read store source/rates
expect_exit 125 "$PROGRAM" read missing true
expect_exit 2 "$PROGRAM" read store

# A signal is passed on, and the version stays pinned while the command cleans up.
"$PROGRAM" read store sh -c "trap 'set -- cleaning; $linger; exit 3' TERM; $linger" sh running &
reader=$!
wait_until test -e running
kill -TERM "$reader"
wait_until test -e cleaning
is_pinned || die "the version isn't pinned"
rm cleaning running
expect_exit 3 wait "$reader"
is_unpinned || die "the version is still pinned"

# A command that closes its copy of the lock is pinned all the same.
"$PROGRAM" read store python3 -c 'import os, sys; os.closerange(3, 1024); os.execvp("sh", sys.argv[1:])' \
  sh -c "$linger" sh running &
reader=$!
wait_until test -e running
is_pinned || die "the version isn't pinned"
rm running
expect_exit 0 wait "$reader"

# What the command leaves running keeps the pin, even through a read of another store.
expect_exit 0 "$PROGRAM" read store "$PROGRAM" read "$odd" sh -c "($linger) &" sh running
wait_until test -e running
is_pinned || die "the version isn't pinned"
rm running
wait_until is_unpinned

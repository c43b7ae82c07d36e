# What the shell scripts share. Each runs in an empty folder, with the built program in $PROGRAM.

die() {
  echo "$*" >&2
  exit 1
}

skip() {
  echo "$*" > "$SKIP_FILE"
  exit 0
}

# Runs a command without the one of root's powers that $1 names. Other users have none to lose.
without_capability() {
  capability=$1
  shift
  if [ "$(id -u)" = 0 ]; then setpriv --bounding-set "-$capability" "$@"; else "$@"; fi
}

# Without root's powers over files, the program is a stranger to a store, or owns just its own.
as_user() { without_capability dac_override,-dac_read_search,-fowner,-chown "$PROGRAM" "$@"; }

# Runs a command, saves what it prints in the files out and err, and checks its exit code.
expect_exit() {
  expected_code=$1
  shift
  code=0
  "$@" > out 2> err || code=$?
  [ "$code" = "$expected_code" ] || die "$*: exited with $code, not $expected_code: $(cat out err)"
}

expect_same() {
  [ "$1" = "$2" ] || die "expected '$2', but got '$1'"
}

expect_match() {
  grep -qE -- "$2" "$1" || die "expected '$2' in $1, but got: $(cat "$1")"
}

# Prints a file without what changes from run to run: the times in names, bytes and readers' details.
steady_part_of() {
  sed -E 's/-[0-9]+T[0-9]+Z//; s/, freeing .*//; s/^(freed|would free) .*/\1/; s/(by pid) .*/\1/' "$1"
}

# Checks the steady part of what the last `expect_exit` printed on standard output.
expect_output() { expect_same "$(steady_part_of out)" "$1"; }

# Prints the bytes that these take up. du counts a file once, however many of its links it sees.
space_of() { du --summarize --total --block-size=1 "$@" | tail -1 | cut -f1; }

# Publishes three versions to the store $1, each with its number in the file named rates.
publish_three() {
  mkdir -p source/maps
  echo hills > source/maps/north
  for number in 1 2 3; do
    echo "$number" > source/rates
    expect_exit 0 "$PROGRAM" publish "$1" source
  done
}

# Waits up to a minute for a command to succeed.
wait_until() {
  for _ in $(seq 1200); do
    if "$@"; then return 0; fi
    sleep 0.05
  done
  die "still not true after a minute: $*"
}

# A command for `sh -c` that creates the file $1, and runs until that's removed or a minute is over.
linger='touch "$1"; for _ in $(seq 1200); do [ -e "$1" ] || break; sleep 0.05; done'

# What the scripts share. Each runs in an empty folder, with the built program in $PROGRAM.

die() {
  echo "$*" >&2
  exit 1
}

skip() {
  echo "$*" > "$SKIP_FILE"
  exit 0
}

# Runs a command without the one of root's powers that $1 names. Other users have none to lose.
without_capability() {
  capability=$1
  shift
  if [ "$(id -u)" = 0 ]; then setpriv --bounding-set "-$capability" "$@"; else "$@"; fi
}

# Runs a command, saves what it prints in the files out and err, and checks its exit code.
expect_exit() {
  expected_code=$1
  shift
  code=0
  "$@" > out 2> err || code=$?
  [ "$code" = "$expected_code" ] || die "$*: exited with $code, not $expected_code: $(cat out err)"
}

expect_same() {
  [ "$1" = "$2" ] || die "expected '$2', but got '$1'"
}

expect_match() {
  grep -qE -- "$2" "$1" || die "expected '$2' in $1, but got: $(cat "$1")"
}

# Waits up to a minute for a command to succeed.
wait_until() {
  for _ in $(seq 1200); do
    if "$@"; then return 0; fi
    sleep 0.05
  done
  die "still not true after a minute: $*"
}

# A command for `sh -c` that creates the file $1, and runs until that's removed or a minute is over.
hold='touch "$1"; for _ in $(seq 1200); do [ -e "$1" ] || break; sleep 0.05; done'

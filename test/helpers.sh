# What the scripts share. Each of them runs in an empty folder, and tests the built $PROGRAM.
set -eu

fail() {
  echo "$*"
  exit 1
}

# Runs a command, saves what it prints in the files out and err, and checks its exit code.
expect_exit() {
  expected_code=$1
  shift
  code=0
  "$@" > out 2> err || code=$?
  [ "$code" = "$expected_code" ] ||
    fail "$*: expected exit code $expected_code, but got $code: $(cat err)"
}

# expect_text FILE TEXT
expect_text() {
  grep -qF -- "$2" "$1" || fail "expected '$2' in $1, but got: $(cat "$1")"
}

# expect_line FILE PATTERN
expect_line() {
  grep -qE -- "$2" "$1" || fail "expected a line like '$2' in $1, but got: $(cat "$1")"
}

# expect_equal WHAT EXPECTED ACTUAL
expect_equal() {
  [ "$2" = "$3" ] || fail "$1: expected '$2', but got '$3'"
}

# expect_count WHAT EXPECTED FILE [PATTERN] counts the lines that match, or else all of them.
expect_count() {
  expect_equal "$1" "$2" "$(grep -cE -- "${4:-^}" "$3")"
}

# expect_same WHAT FILE FILE
expect_same() {
  diff "$2" "$3" || fail "$1: expected $2 and $3 to be the same"
}

# simulate BOARDS MARKERS prints a practice run, which legacy/drb_simulate.c describes.
simulate() {
  legacy=$(dirname "$0")/../legacy
  [ -x drb_simulate ] || cc -O2 -Wall -Wextra -o drb_simulate \
    "$legacy/drb_simulate.c" "$legacy/drb_writer.c" "$legacy/drb_crc.c"
  ./drb_simulate "$1" "$2"
}

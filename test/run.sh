#!/bin/sh
# Tests the output and exit codes of the built program, $PROGRAM.
set -eu

# Runs a command, saves what it prints in the files out and err, and checks its exit code.
expect_exit() {
  expected_code=$1
  shift
  code=0
  "$@" > out 2> err || code=$?
  if [ "$code" != "$expected_code" ]; then
    echo "$*: expected exit code $expected_code, but got $code: $(cat err)"
    exit 1
  fi
}

expect_text() {
  grep -qF -- "$2" "$1" || { echo "expected '$2' in $1, but got: $(cat "$1")"; exit 1; }
}

example=$(cd "$(dirname "$0")/../example" && pwd)
scratch=$(mktemp -d)
trap 'rm -rf "$scratch"' EXIT
cd "$scratch"

expect_exit 0 "$PROGRAM" "$example/rules.json" "$example/team.json" "$example/changes.json"
diff "$example/report.txt" out

expect_exit 0 "$PROGRAM" "$example/rules.json" "$example/team.json" "$example/changes.json" \
  --standbys "$example/standbys.json"
expect_text out 'Storm: Zoe joins'

expect_exit 1 "$PROGRAM" "$example/team.json" "$example/rules.json" "$example/changes.json"
expect_text err 'in the rules'

expect_exit 2 "$PROGRAM" "$example/rules.json" "$example/team.json" missing
expect_text err 'no such file or folder'

expect_exit 0 "$PROGRAM" --help
expect_text out usage

# Every write to /dev/full fails as it would on a full disk.
to_full_disk() {
  "$@" > /dev/full
}

expect_exit 3 to_full_disk "$PROGRAM" "$example/rules.json" "$example/team.json" \
  "$example/changes.json"
expect_text err 'the output is incomplete'

#!/bin/sh
# Tests the output and exit codes of the built program, $PROGRAM. It runs in an empty folder.
set -eu

# Runs a command, saves what it prints in the files out and err, and checks its exit code.
expect_exit() {
  expected_code=$1
  shift
  code=0
  "$@" > out 2> err || code=$?
  if [ "$code" != "$expected_code" ]; then
    echo "$*: expected exit code $expected_code, but got $code: $(cat err)"
    exit 1
  fi
}

expect_text() {
  grep -qF -- "$2" "$1" || { echo "expected '$2' in $1, but got: $(cat "$1")"; exit 1; }
}

cat > one.json <<'END'
{"seconds": 2, "points": ["a"], "tablets": [
  {"name": "ann", "demand_kbps": 1200, "signals_dbm": {"a": -50}, "closes_at_ms": 1500}
]}
END
expect_exit 0 "$PROGRAM" one.json
expect_text out 'Packets delivered: 50 of 50 (100.0%).'

expect_exit 1 "$PROGRAM" < /dev/null

expect_exit 2 "$PROGRAM" missing
expect_text err 'no such file or folder'

expect_exit 0 "$PROGRAM" --help
expect_text out usage

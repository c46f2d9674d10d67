#!/bin/sh
# Tests the output and exit codes of the built program, $PROGRAM. It runs in an empty folder.
set -e
set -u

# Runs a command, saves what it prints in the files out and err, and checks its exit code.
expect_exit() {
  expected_code=$1
  shift
  code=0
  "$@" > out 2> err || code=$?
  if [ "$code" != "$expected_code" ]; then
    echo "$*: expected exit code $expected_code, but got $code: $(cat err)"
    exit 1
  fi
}

expect_text() {
  grep -qF -- "$2" "$1" || { echo "expected '$2' in $1, but got: $(cat "$1")"; exit 1; }
}

cat > barge.json <<'END'
{
  "name": "Barge",
  "sections": [{"x": 0, "half": [[5, 0], [5, 6]]}, {"x": 60, "half": [[5, 0], [5, 6]]}],
  "weights": [{"name": "all", "mass": 1845, "x": 30, "z": 3.5}]
}
END
expect_exit 0 "$PROGRAM" barge.json
expect_text out '3.000 m aft, 3.000 m midships, 3.000 m forward'

sed 's/1845/4000/' barge.json > heavy.json
expect_exit 1 "$PROGRAM" - < heavy.json
expect_text out 'LOST: sinks'

expect_exit 2 "$PROGRAM" missing
expect_text err 'no such file or folder'

expect_exit 0 "$PROGRAM" --help
expect_text out usage

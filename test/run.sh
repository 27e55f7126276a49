#!/bin/sh
# Tests the output and exit codes of the built program, $PROGRAM. It runs in an empty folder.
set -eu

# Runs a command, saves what it prints in the files out and err, and checks its exit code.
expect_exit() {
  expected_code=$1
  shift
  code=0
  "$@" > out 2> err || code=$?
  if [ "$code" != "$expected_code" ]; then
    echo "$*: expected exit code $expected_code, but got $code: $(cat err)"
    exit 1
  fi
}

expect_text() {
  grep -qF -- "$2" "$1" || { echo "expected '$2' in $1, but got: $(cat "$1")"; exit 1; }
}

cat > well <<END
units us
hole 0 100 10
casing 0 100 6
grout 0 100
bag grout 0.5 waste 15%
END
expect_exit 0 "$PROGRAM" well
expect_text out 'grout      34.91     15       40.15      0.5    81'

echo 'screen 80 95' >> well
expect_exit 1 "$PROGRAM" - < well
expect_text err 'from 80 to 95 ft, grout is against a screen'
[ ! -s out ]

expect_exit 2 "$PROGRAM" missing
expect_text err 'no such file or folder'

expect_exit 0 "$PROGRAM" --help
expect_text out usage

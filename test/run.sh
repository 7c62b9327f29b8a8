#!/bin/sh
# Tests the output and exit codes of the built program, $PROGRAM. It runs in an empty folder.
set -eu

# Runs a command, saves what it prints in the files out and err, and checks its exit code.
expect_exit() {
  expected_code=$1
  shift
  code=0
  "$@" > out 2> err || code=$?
  if [ "$code" != "$expected_code" ]; then
    echo "$*: expected exit code $expected_code, but got $code: $(cat err)"
    exit 1
  fi
}

expect_text() {
  grep -qF -- "$2" "$1" || { echo "expected '$2' in $1, but got: $(cat "$1")"; exit 1; }
}

cat > show <<END
speed 1
distance 1
dancer Ann at -0.5 0
dancer Bo at 0.5 0
formation Forward in 2 counts
spot -0.5 2
spot 0.5 2
END
expect_exit 0 "$PROGRAM" show
expect_text out '2  0.500  2.000  1.000  Forward, spot 2'

# This quarter turn is safe on both counts, but not between them.
cat >> show <<END
formation Turn in 1 count
spot 0 1.5
spot 0 2.5
END
expect_exit 1 "$PROGRAM" show
expect_text err 'transition 2, from Forward to Turn'
expect_text err 'Ann and Bo'
diff /dev/null out

expect_exit 2 "$PROGRAM" missing
expect_text err 'no such file or folder'

expect_exit 0 "$PROGRAM" --help
expect_text out usage

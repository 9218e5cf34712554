#!/bin/sh
# Tests the output and exit codes of the built program, $PROGRAM. It runs in an empty folder.
set -eu

# Runs a command, saves what it prints in the files out and err, and checks its exit code.
expect_exit() {
  expected_code=$1
  shift
  code=0
  "$@" > out 2> err || code=$?
  if [ "$code" != "$expected_code" ]; then
    echo "$*: expected exit code $expected_code, but got $code: $(cat err)"
    exit 1
  fi
}

expect_text() {
  grep -qF -- "$2" "$1" || { echo "expected '$2' in $1, but got: $(cat "$1")"; exit 1; }
}

cat > in <<END
bird,journey,time,lat,lon
stork,1,2026-04-01T06:00:00Z,36.5,-6.5
stork,1,2026-04-01T08:00:00Z,37.5,-6.3
END
expect_exit 0 "$PROGRAM" init db
expect_exit 0 "$PROGRAM" add db in
expect_exit 0 "$PROGRAM" track db stork
diff in out

# A store's own output can be piped back into it without a deadlock.
"$PROGRAM" track db stork | expect_exit 0 "$PROGRAM" add db
expect_text out 'skipped 2 repeats'
"$PROGRAM" track db stork | expect_exit 0 "$PROGRAM" withdraw db
expect_text out 'withdrew 2 positions'
"$PROGRAM" withdrawn db | expect_exit 0 "$PROGRAM" restore db
expect_text out 'restored 2 positions'

expect_exit 3 "$PROGRAM" birds missing
expect_text err 'no such file or folder'

expect_exit 0 "$PROGRAM" --help
expect_text out usage

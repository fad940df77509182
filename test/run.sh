#!/bin/sh
# Tests the output and exit codes of the built program, $PROGRAM. It runs in an empty folder.
set -eu

# Runs a command, saves what it prints in the files out and err, and checks its exit code.
expect_exit() {
  expected_code=$1
  shift
  code=0
  "$@" > out 2> err || code=$?
  if [ "$code" != "$expected_code" ]; then
    echo "$*: expected exit code $expected_code, but got $code: $(cat err)"
    exit 1
  fi
}

expect_text() {
  grep -qF -- "$2" "$1" || { echo "expected '$2' in $1, but got: $(cat "$1")"; exit 1; }
}

echo 'processor host big widths 64' > unit
printf 'host\n  64-bit  0001020304050607 08090a0b0c0d0e0f\n' > expected
expect_exit 0 "$PROGRAM" paths unit
diff expected out

expect_exit 2 "$PROGRAM" paths missing
expect_text err 'no such file or folder'

expect_exit 2 "$PROGRAM" paths unit --no-such-option
[ ! -s out ]

# Output that can't be written is reported, whatever asked for it.
printf 'record r at 0 big\n  u8 x at 0\n' >> unit
printf 'processor host\nmemory 0x0%s\nload64 0x0 = 0x0\n' "$(printf ' 00%.0s' $(seq 16))" > capture
for arguments in 'paths unit' 'layout unit' 'recipes unit' 'identify unit capture' \
    'transfers unit' 'header unit host' \
    --help -h help 'paths --help' 'layout -h' 'help recipes' 'identify --help'; do
  expect_exit 0 "$PROGRAM" $arguments
  expect_exit 3 sh -c "\"\$PROGRAM\" $arguments >&-"
  expect_text err 'the output is incomplete'
  if [ -w /dev/full ]; then
    expect_exit 3 sh -c "\"\$PROGRAM\" $arguments > /dev/full"
    expect_text err 'the output is incomplete'
  fi
done

expect_exit 0 "$PROGRAM" --help
expect_text out usage

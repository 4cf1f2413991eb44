#!/bin/sh
# Tests the output and exit codes of the built program, $PROGRAM. It runs in an empty folder.
set -eu

# Runs the program, saves what it prints in the files out and err, and checks its exit code.
expect_exit() {
  expected_code=$1
  shift
  code=0
  "$PROGRAM" "$@" > out 2> err || code=$?
  if [ "$code" != "$expected_code" ]; then
    echo "$*: expected exit code $expected_code, but got $code: $(cat err)"
    exit 1
  fi
}

# Checks that nothing was printed but this message.
expect_refusal() {
  if [ -s out ] || ! grep -q "^$1" err; then
    echo "expected only '$1', but got: $(cat out err)"
    exit 1
  fi
}

printf 'deadline 60000\r\npart hood 2\r\nsupplier acme 5\r\nreply acme 0 quote hood=10' > good
printf 'supplier acme quoted 1\nbuy hood 2 acme 20\ndelivery acme 5\ntotal 25\n' > expected

# Any name is a file's, even one that looks like an option.
mkdir folder
for name in folder/s.txt "$PWD/with space" --help - --; do
  cat good > "$name"
  expect_exit 0 "$name"
  diff expected out
done

printf 'deadline 60000\npart hood 1\n' > unpriced
expect_exit 3 unpriced
echo 'missing hood' | diff - out

expect_exit 2
expect_refusal usage
expect_exit 2 good good
expect_refusal usage

for name in absent folder ''; do
  expect_exit 1 "$name"
  expect_refusal 'cannot read'
done

printf 'deadline 1\npart h\377 1\n' > binary
expect_exit 2 binary
expect_refusal malformed

if [ -w /dev/full ]; then
  code=0
  "$PROGRAM" unpriced > /dev/full 2> err || code=$?
  [ "$code" = 101 ] || { echo "lost output gave exit code $code"; exit 1; }
fi

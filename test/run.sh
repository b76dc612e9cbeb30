#!/bin/sh
# Tries the built program, $PROGRAM, on real files, links and pipes. It runs in an empty folder.
set -e

# Runs the program, saves what it prints in `out`, and checks its exit code.
expect_exit() {
  expected=$1
  shift
  code=0
  "$PROGRAM" "$@" > out 2>&1 || code=$?
  if [ "$code" != "$expected" ]; then
    echo "$*: expected exit code $expected, but got $code: $(cat out)"
    exit 1
  fi
}

seq 1 200000 > file
expect_exit 0 protect file -o side
test "$(wc -c < side)" -lt "$(($(wc -c < file) / 10))"

sed 's/^5000$/five thousand/' file | head -c 1280000 > copy
cp copy kept
expect_exit 3 check copy side
expect_exit 0 repair copy side -o fixed
cmp file fixed

# No other name for the copy can be the output.
ln copy hard
ln -s copy soft
for name in copy hard soft; do
  expect_exit 2 repair copy side -o "$name"
  grep -q 'already exists' out
done
cmp copy kept

mkfifo pipe
expect_exit 2 protect pipe -o other
grep -q "isn't a regular file" out

# An incomplete repair leaves nothing behind, not even a temporary file.
head -c 1000000 file > short
names=$(ls -A)
expect_exit 1 repair short side -o other
test "$(ls -A)" = "$names"

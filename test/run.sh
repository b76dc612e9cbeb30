#!/bin/sh
# Tries the built program, $PROGRAM, on real files. It runs in an empty folder.
set -e

seq 1 200000 > file
"$PROGRAM" protect file -o side
test "$(wc -c < side)" -lt "$(($(wc -c < file) / 10))"

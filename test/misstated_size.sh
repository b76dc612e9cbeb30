#!/bin/sh
# $PROGRAM refuses a file that states 0 bytes and gives more, as those of procfs do.
set -e

liar=/proc/version
if [ ! -f "$liar" ] || [ -s "$liar" ]; then
  echo "no file that misstates its size is to hand" > "$SKIP_FILE"
  exit 0
fi

cat "$liar" > copy
"$PROGRAM" protect copy -o side -p 100% > out
names=$(ls -A)
for command in "protect $liar -o new" "check $liar side" "repair $liar side -o new" \
  "check copy side $liar" "repair copy side $liar -o new" \
  "check copy side --also $liar" "repair copy side --also $liar -o new --salvage part"; do
  code=0
  "$PROGRAM" $command > out 2>&1 || code=$?
  if [ "$code" != 2 ] || ! grep -q 'has bytes past its stated size' out; then
    echo "$command: exit code $code: $(cat out)"
    exit 1
  fi

  test "$(ls -A)" = "$names"
done

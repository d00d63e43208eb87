#!/bin/sh
# Tries the built program, $PROGRAM, on real files in two folders.
set -eu

mkdir one two
mirror() { "$PROGRAM" one/store two/store "$@"; }

mirror create --pages 1000
head -c 4064 /dev/urandom > page
mirror put 999 < page
mirror get 999 | cmp - page

mv two unplugged
mirror put 3 'gauze 120'
mv unplugged two
test "$(mirror get 3)" = 'gauze 120'

# Each of these is another name for one/store, and keeps it.
ln one/store hard
ln -s one/store soft
for name in ./one/store "$PWD/one/store" hard soft; do
  "$PROGRAM" one/store gone put 3 "$name"
  "$PROGRAM" two/store gone put 3 other
  mirror keep "$name"
  test "$("$PROGRAM" two/store gone get 3)" = "$name"
done

mkfifo pipe
"$PROGRAM" one/store pipe replace 2>&1 | grep -q 'not an ordinary file'
"$PROGRAM" new pipe create --pages 10 2>&1 | grep -q 'not an ordinary file'
test -p pipe && test ! -e new

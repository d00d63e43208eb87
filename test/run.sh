#!/bin/sh
# Tries the built program, $PROGRAM, on real files in two folders.
set -eu

mkdir one two
mirror() { "$PROGRAM" one/store two/store "$@"; }

mirror create --pages 1000
head -c 4064 /dev/urandom > page
mirror put 999 < page
mirror get 999 | cmp - page

mv two unplugged
mirror put 3 'gauze 120'
mv unplugged two
test "$(mirror get 3)" = 'gauze 120'

#!/bin/sh
# Uses a store of 256 MB, or of $PAGES pages: a short absence, a drive that's replaced while other
# commands edit, one that's cut short, a check, and a count that changes nothing.
set -eu

pages=${PAGES:-65536}
last=$((pages - 1))
mirror() { "$PROGRAM" a b "$@"; }
have_same_pages() { cmp -i 12288 a b; }

mirror create --pages "$pages"
mv b unplugged
mirror put "$last" 'saline 9'
mv unplugged b
mirror resync 2> progress
grep -q 'copying 1 of' progress
have_same_pages

rm a
mirror replace 2> progress &
replacing=$!
for page in 0 1000 2000 3000 4000 5000; do mirror put "$page" "edit $page" 2> /dev/null; done
wait "$replacing"
mirror resync
have_same_pages
mirror scrub 2> progress
grep -q 'done, 0 pages differed' progress
mirror status

# A drive is cut in half while it alone has an edit, and is then edited past its end.
"$PROGRAM" b gone put 1 x
truncate -s $((pages * 2048)) b
mirror put "$((last - 1))" x 2> /dev/null
mirror resync 2> /dev/null
mirror status
have_same_pages

printf damaged | dd of=a bs=4096 seek=$((3 + last)) conv=notrunc 2> /dev/null
test "$(echo scrub | mirror serve)" = ok
mirror health > report
grep -q '^a: 1 damaged page mended$' report
have_same_pages

# Saving 2,000 full pages again, and every page that's empty, leaves both files as they were.
seq 6000 7999 | awk '{ printf "put %d %04064d\n", $1, $1 }' > count
test "$(mirror serve --check-every 0 < count | uniq)" = ok
seq 8000 "$((last - 2))" | sed 's/.*/put & /' >> count
was=$(cksum a b; stat -c %y a b)
test "$(mirror serve --check-every 0 < count | uniq)" = 'ok unchanged'
test "$(mirror put "$last" 'saline 9' 2>&1)" = "mirror: page $last is unchanged"
test "$(cksum a b; stat -c %y a b)" = "$was"

truncate -s 12288 b
mirror health > report && exit 1
grep -q '^b: .*, needs resync$' report

rm b
test "$(mirror get "$last")" = 'saline 9'
test "$(mirror get 5000)" = 'edit 5000'

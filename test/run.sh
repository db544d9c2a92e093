#!/bin/sh
# Runs the built program, $PROGRAM, in an empty folder.
set -eu

printf 'fragment\na\nb\n' > fragments.csv
printf 'a,b\na,b\n' > links.csv
printf 'pre,post\na,b\n' > contacts.csv
"$PROGRAM" . --helper cat < /dev/null > out
echo '{"event":"start","cell":1,"fragments":["a","b"]}' | diff - out

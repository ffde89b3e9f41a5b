#!/bin/sh
# Tries the built program, $PROGRAM, on odd input. It runs in an empty folder.
set -eu

"$PROGRAM" --help > out
grep -q -- '--level' out

# Bytes that aren't text, and a line of 10 MB, are answered like any other mistake.
{ printf '\377\376 \000\n'; head -c 10000000 /dev/zero | tr '\0' a; printf '\nquit\n'; } > in
"$PROGRAM" --table -9223372036854775808 < in > out
grep -q 'on the table\.$' out
grep -q '^Type two words' out
tail -n 1 out | grep -q 'Nood gight'

# Input that can't be read, and output that can't be written, each exit with 1 and say why.
code=0
"$PROGRAM" --table 1 < . > out 2> err || code=$?
[ "$code" -eq 1 ]
grep -q '^waiters: "standard input"' err

code=0
"$PROGRAM" --table 1 < /dev/null >&- 2> err || code=$?
[ "$code" -eq 1 ]
grep -q '^waiters: "standard output"' err

code=0
"$PROGRAM" --help 2> err >&- || code=$?
[ "$code" -eq 1 ]
grep -q '^waiters: "standard output"' err

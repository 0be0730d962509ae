#!/bin/sh
# Replaces a phrase in every story of a large site and of a long schedule. Each command takes about
# a second or less, and the limit leaves room for a slow machine.
set -eu

# Commits the lines that this awk statement prints for each n, between a first and a last line.
commit() {
  awk "BEGIN { print \"$1\"; for (n = 1; n <= 20000; n++) { $2 }; print \"$3\" }" \
    | tr ';' '\n' > script
  timeout 30 "$PROGRAM" run news script > out || { echo "too slow, or refused: $2" >&2; exit 1; }
}

"$PROGRAM" init news
commit 'begin launch by ann' 'print "write s" n " Two hurt"' commit
commit '' 'print "begin a" n " by ann at +" n "h;write v" n " Polls open at noon;commit"' ''

commit '' 'print "begin b" n " by bob;replace s" n " Two => Three;commit"' ''
commit '' 'print "begin c" n " by cy at +" 20000 + n "h;replace v" n " open at noon => are open"
  print "commit"' ''
commit 'begin close by cy at +50000h;cancel c1' 'print "replace v" n " open => shut"' commit

[ "$("$PROGRAM" read news | grep -c '| Three hurt$')" = 20000 ]
[ "$("$PROGRAM" preview news +20000h | grep -c '| Polls open at noon$')" = 20000 ]
[ "$("$PROGRAM" preview news +50000h | grep -c '| Polls are shut$')" = 19999 ]
"$PROGRAM" preview news +50000h v1 | grep -q '| Polls shut at noon$'

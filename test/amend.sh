#!/bin/sh
# Amends every story of a large bundle, and every bundle of a long schedule. Each command takes
# about a second or less, and the limit leaves room for a slow machine.
set -eu

# Commits the lines that this awk statement prints for each n, between a first and a last line.
commit() {
  awk "BEGIN { print \"$1\"; for (n = 1; n <= 10000; n++) { $2 }; print \"$3\" }" \
    | tr ';' '\n' > script
  timeout 30 "$PROGRAM" run news script > out || { echo "too slow, or refused: $2" >&2; exit 1; }
}

"$PROGRAM" init news
commit 'begin morning by ann at +1h' 'print "write s" n " Two hurt"' commit
commit '' 'print "begin b" n " by ann at +" n + 1 "h;write s" n " Two hurt, roads open;commit"' ''

commit 'begin toll by bob' 'print "amend morning replace s" n " Two => Three"
  print "amend b" n " replace s" n " Two => Three"' commit
commit 'begin trim by cy' 'if (n % 10 == 0) print "amend morning drop s" n' commit

[ -z "$("$PROGRAM" read news)" ]
[ "$("$PROGRAM" preview news +1h | grep -c '| Three hurt$')" = 9000 ]
[ "$("$PROGRAM" preview news +10001h | grep -c '| Three hurt, roads open$')" = 10000 ]
[ "$("$PROGRAM" timeline news | grep -c 'amended in toll')" = 10001 ]

#!/bin/sh
# Enters and rearranges a schedule of 100,000 bundles. Each script takes about a second and each
# later read a fraction of one, and the limits leave room for a slow machine.
set -eu

# Commits the lines that this awk statement prints for each n, between a first and a last line, and
# then reads the store.
commit() {
  awk "BEGIN { print \"$1\"; for (n = 1; n <= 100000; n++) { $2 }; print \"$3\" }" \
    | tr ';' '\n' > script
  timeout 20 "$PROGRAM" run news script > out || { echo "too slow, or refused: $2" >&2; exit 1; }
  timeout 4 "$PROGRAM" read news > out || { echo "too slow to read after: $2" >&2; exit 1; }
}

# Starts again, with bundle n at the hour that this awk expression gives.
schedule() {
  rm -rf news
  "$PROGRAM" init news
  commit '' "print \"begin a\" n \" by ann at +\" $1 \"h;write a\" n \" Lead;commit\"" ''
}

pages_at() { "$PROGRAM" preview news "$1" | grep '^a' | tr '\n' ' '; }

schedule '100001 - n'
[ "$(pages_at +2h)" = 'a100000 a99999 ' ]

schedule '(n * 7919) % 100000 + 1'
[ "$(pages_at +2h)" = 'a100000 a17679 ' ]

schedule n
commit 'begin delay by ann' 'print "move a" n " to +" n + 24 "h"' commit
[ "$(pages_at +26h)" = 'a1 a2 ' ]

# No other way of adding, finding or removing a bundle may depend on the schedule's length either.
commit 'begin reverse by ann' 'print "move a" n " to +" 100001 - n "h"' commit
commit 'begin reword by bob' 'print "amend a" n " replace a" n " Lead => Story"' commit
commit '' 'print "begin b" n " by cy;write ticker " n ";commit"' ''
commit 'begin spike by bob' 'if (n < 100000) print "cancel a" n' commit
[ "$(pages_at +100000h)" = 'a100000 ' ]

# Nor may finding the bundle that a replace was made on.
schedule n
commit '' 'print "begin c" n " by cy at +" 200001 - n "h;replace a" n " Lead => Story;commit"' ''
commit 'begin spike by bob' 'print "cancel a" n ";cancel c" n' commit

# Nor may looking for swaps, when every bundle writes the same page.
commit '' 'print "begin d" n " by cy at +" n "h;write ticker " n ";commit"' ''
commit 'begin delay by ann' 'print "move d" n " to +" n + 24 "h"' commit

schedule 1
commit 'begin reverse by ann' 'print "move a" 100001 - n " to +2h"' commit
[ "$(pages_at +1h)" = '' ]

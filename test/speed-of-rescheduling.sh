#!/bin/sh
# Enters and rearranges a schedule of 100,000 bundles. Each script takes about a second and each
# later read a fraction of one, and the limits leave room for a slow machine.
set -eu
. "$(dirname "$0")/timed.sh"
limit=20
count=100000

# Runs this command, and then times a read of the store.
with_read() {
  "$@"
  timeout 4 "$PROGRAM" read news > out || { echo "too slow to read after: $*" >&2; exit 1; }
}

# Starts again, with bundle n at the hour that this awk expression gives.
schedule() {
  new_store
  with_read commit_each "print \"begin a\" n \" by ann at +\" $1 \"h;write a\" n \" Lead;commit\""
}

pages_at() { "$PROGRAM" preview news "$1" | grep '^a' | tr '\n' ' '; }

schedule '100001 - n'
[ "$(pages_at +2h)" = 'a100000 a99999 ' ]

schedule '(n * 7919) % 100000 + 1'
[ "$(pages_at +2h)" = 'a100000 a17679 ' ]

schedule n
with_read commit_batch 'begin delay by ann' 'print "move a" n " to +" n + 24 "h"'
[ "$(pages_at +26h)" = 'a1 a2 ' ]

# No other way of adding, finding or removing a bundle may depend on the schedule's length either.
with_read commit_batch 'begin reverse by ann' 'print "move a" n " to +" 100001 - n "h"'
with_read commit_batch 'begin reword by bob' \
  'print "amend a" n " replace a" n " Lead => Story"'
with_read commit_each 'print "begin b" n " by cy;write ticker " n ";commit"'
with_read commit_batch 'begin spike by bob' 'if (n < 100000) print "cancel a" n'
[ "$(pages_at +100000h)" = 'a100000 ' ]

# Nor may finding the bundle that a replace was made on.
schedule n
with_read commit_each 'print "begin c" n " by cy at +" 200001 - n "h"
  print "replace a" n " Lead => Story;commit"'
with_read commit_batch 'begin spike by bob' 'print "cancel a" n ";cancel c" n'

# Nor may looking for swaps, when every bundle writes the same page.
with_read commit_each 'print "begin d" n " by cy at +" n "h;write ticker " n ";commit"'
with_read commit_batch 'begin delay by ann' 'print "move d" n " to +" n + 24 "h"'

schedule 1
with_read commit_batch 'begin reverse by ann' 'print "move a" 100001 - n " to +2h"'
[ "$(pages_at +1h)" = '' ]

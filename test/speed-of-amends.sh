#!/bin/sh
# Amends every story of a large bundle, and every bundle of a long schedule. Each command takes
# about a second or less, and the limit leaves room for a slow machine.
set -eu
. "$(dirname "$0")/timed.sh"
limit=30
count=10000

new_store
commit_batch 'begin morning by ann at +1h' 'print "write s" n " Two hurt"'
commit_each 'print "begin b" n " by ann at +" n + 1 "h;write s" n " Two hurt, roads open;commit"'

commit_batch 'begin toll by bob' 'print "amend morning replace s" n " Two => Three"
  print "amend b" n " replace s" n " Two => Three"'
commit_batch 'begin trim by cy' 'if (n % 10 == 0) print "amend morning drop s" n'

[ -z "$("$PROGRAM" read news)" ]
[ "$("$PROGRAM" preview news +1h | grep -c '| Three hurt$')" = 9000 ]
[ "$("$PROGRAM" preview news +10001h | grep -c '| Three hurt, roads open$')" = 10000 ]
[ "$("$PROGRAM" timeline news | grep -c 'amended in toll')" = 10001 ]

#!/bin/sh
# Replaces a phrase in every story of a large site and of a long schedule. Each command takes about
# a second or less, and the limit leaves room for a slow machine.
set -eu
. "$(dirname "$0")/timed.sh"
limit=30
count=20000

new_store
commit_batch 'begin launch by ann' 'print "write s" n " Two hurt"'
commit_each 'print "begin a" n " by ann at +" n "h;write v" n " Polls open at noon;commit"'

commit_each 'print "begin b" n " by bob;replace s" n " Two => Three;commit"'
commit_each 'print "begin c" n " by cy at +" 20000 + n "h;replace v" n " open at noon => are open"
  print "commit"'
commit_batch 'begin close by cy at +50000h;cancel c1' 'print "replace v" n " open => shut"'

[ "$("$PROGRAM" read news | grep -c '| Three hurt$')" = 20000 ]
[ "$("$PROGRAM" preview news +20000h | grep -c '| Polls open at noon$')" = 20000 ]
[ "$("$PROGRAM" preview news +50000h | grep -c '| Polls are shut$')" = 19999 ]
"$PROGRAM" preview news +50000h v1 | grep -q '| Polls shut at noon$'

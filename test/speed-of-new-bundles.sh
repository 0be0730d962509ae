#!/bin/sh
# Runs long scripts against a long schedule. Readers wait while a script is checked, so each has to
# be quick. They take about a second, and the limit leaves room for a slow machine.
set -eu
. "$(dirname "$0")/timed.sh"
limit=30
count=20000

commit_all() {
  commit_each "$1"
  [ "$(grep -c ': committed ' out)" = "$count" ]
}

new_store
printf 'begin launch by ann\nwrite front News\ncommit\n' | "$PROGRAM" run news > out

# A new lead story for each hour.
commit_all 'print "begin a" n " by ann at +" n "h;write a" n " Lead;link front:lead a" n ";commit"'
"$PROGRAM" preview news +20000h front | grep -q 'lead -> a20000$'

# An archive that's published at once, and then given a time to expire.
commit_all 'print "begin old" n " by cy;write old" n " Old;commit"'
commit_all 'print "begin end" n " by cy at +" n "h;withdraw old" n ";commit"'

# Stories in a scattered order of time, which link to the front page and to a waiting story.
commit_all 'print "begin b" n " by ann at +" (n * 7919) % 20000 + 2 "h;write b" n " Story"
  print "link b" n ":home front;link b" n ":also a1;commit"'

# Updates to waiting stories, all at one moment.
commit_all 'print "begin c" n " by bob at +30000h;write b" n " Update;commit"'

# The links come off again.
commit_all 'print "begin f" n " by bob at +40000h;unlink b" n ":also;commit"'

[ "$(timeout 30 "$PROGRAM" timeline news | grep -c 'Z waiting ')" = 100000 ]

#!/bin/sh
# Builds a store with 20,000 stories and 300 waiting bundles, killing the writer along the way.
set -eu

awk 'BEGIN {
  text = "word"
  while (length(text) < 1000) text = text " word"
  print "begin launch by ann\nwrite front News\nwrite s0 First\ncommit"
  for (n = 1; n <= 20300; n++) {
    when = n > 20000 ? "+" n - 20000 "h" : "now"
    print "begin t" n " by ann at " when
    print "write s" n " " text
    print "link s" n ":previous s" n - 1
    print "link front:lead s" n
    print "commit"
  }
}' > script

"$PROGRAM" init news
for delay in 0.05 0.1 0.15 0.2 0.3; do
  "$PROGRAM" run news script > /dev/null &
  sleep "$delay"
  kill -KILL $! 2> /dev/null || true  # It may have finished.
  wait $! || true
  "$PROGRAM" log news > log
  count=$(grep -c '(version ' log || true)
  [ "$count" = 0 ] || [ "$count" = 20301 ]
done

"$PROGRAM" run news script > /dev/null
[ "$("$PROGRAM" log news | grep -c '(version ')" = 20301 ]
[ "$("$PROGRAM" timeline news | grep -c 'Z waiting ')" = 300 ]
[ "$("$PROGRAM" read news | grep -c '^s')" = 20001 ]
[ "$("$PROGRAM" preview news +301h | grep -c '^s')" = 20301 ]

code=0
printf 'begin kill by bob\ncancel t20150\ncommit\n' | "$PROGRAM" run news > out || code=$?
[ "$code" = 1 ]
grep -q 's20151:previous would link to s20150' out

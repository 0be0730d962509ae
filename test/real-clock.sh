#!/bin/sh
# Releases a bundle on the real clock, with the built program. It runs in an empty folder.
set -eu

"$PROGRAM" init news
"$PROGRAM" run news > /dev/null <<'END'
begin launch by ann
  write front Tonight
commit
begin morning by ann at +1h
  write vote Passed
  link front:lead vote
commit
END

printf 'front\n  | Tonight\n' > before
printf 'front\n  | Tonight\n  lead -> vote\nvote\n  | Passed\n' > after
"$PROGRAM" preview news +1h | diff after -
"$PROGRAM" read news | diff before -

printf 'begin hurry by bob\nmove morning to +1s\ncommit\n' | "$PROGRAM" run news > /dev/null
sleep 2
"$PROGRAM" read news | diff after -

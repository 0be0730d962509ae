#!/bin/sh
# Schedules a much-linked page to come and go daily for a year. Readers wait while that's checked.
# It takes under a second, and the limit leaves room for a slow machine.
set -eu
. "$(dirname "$0")/timed.sh"
limit=10

# Makes a store whose stories each have the link $3. Then, at the time $4, it withdraws `live` and
# makes the edit $5 for each story. The year's schedule comes after that.
try() {
  echo "trying: $1"
  each="for (n = 1; n <= $2; n++)"
  new_store
  commit_printed "print \"begin vote by ann;write front News;write live Results\"
    $each print \"write s\" n \" Story;\" $3
    print \"commit;begin over by ann at $4;withdraw live\"
    $each print $5
    print \"commit\""
  commit_printed 'for (n = 1; n <= 365; n++) {
    print "begin on" n " by ann at +" n "d;write live On air;commit"
    print "begin off" n " by ann at +" n "d2h;withdraw live;commit" }'
  "$PROGRAM" preview news +365d1h live | grep -q '| On air$'
}

try unlinked 1000 '"link s" n ":live live"' now '"unlink s" n ":live"'

# Links that are gone cost nothing, however many there were and however they went.
try many 20000 '"link s" n ":live live"' now '"unlink s" n ":live"'
try repointed 20000 '"link s" n ":live live"' now '"link s" n ":live front"'
try emptied 20000 '"link live:s" n " s" n' now '"unlink live:s" n'

# Links that are still there cost once for each transaction, and not again for each day.
try unlinked-later 1000 '"link s" n ":live live"' +1h '"unlink s" n ":live"'
try repointed-later 1000 '"link s" n ":live live"' +1h '"link s" n ":live front"'
try hidden 1000 '"link s" n ":live live"' now '"withdraw s" n'
try outgoing 1000 '"link live:s" n " s" n' now '""'

#!/bin/sh
# Runs a line that's full to capacity: 50 stations, and a train each way every three minutes all day.
set -eu

# Each awk program starts with this.
clock='
  function clock(seconds) {
    return sprintf("%02d:%02d:%02d", seconds / 3600 % 24, seconds / 60 % 60, seconds % 60)
  }'

timetable() {
  awk -v headway="$1" "$clock"'
    BEGIN {
      print "headway " headway
      for (at = 0; at < 50; at++) print "station " at * 25 " S" at
      for (minute = 0; minute < 1440; minute += 3) {
        leaves = clock(minute * 60)
        arrives = clock((minute + 245) * 60)
        if (minute != 720) print "train D" minute "\n" leaves " S0\n" arrives " S49"
        print "train U" minute "\n" leaves " S49\n" arrives " S0"
      }
      print "extra X\n06:00 S0\n10:05 S49"
    }'
}

# The one train that's left out is the only room.
timetable 3m > full
"$PROGRAM" check full > report
grep -q '959 trains, headway 3m, no conflicts' report
grep -q 'in 1 window' report
grep -q '12:00:00 exactly' report
"$PROGRAM" chart full --out full.svg
[ "$(grep -c '<polygon' full.svg)" = 1 ]

# With a second more, all but the train after that gap are too close at all 50 stations.
timetable 3m1s > tight
"$PROGRAM" chart tight --out tight.svg
grep -q '47,\?900 conflicts' tight.svg
[ "$(grep -c '<polygon' tight.svg)" = 0 ]

# A thousand expresses, and an extra that stops everywhere. It loses 5s to them at each station, so
# it fits only by letting some of them by.
awk "$clock"'
  BEGIN {
    print "headway 30s"
    for (at = 0; at < 50; at++) print "station " at * 10 " S" at " passing 1"
    for (train = 0; train < 1000; train++) {
      start = int(train * 86400 / 1000)
      print "train T" train "\n" clock(start) " S0\n" clock(start + 49 * 120) " S49"
    }
    print "extra X\nwait 2h"
    for (at = 0; at < 50; at++) print clock(at * 125) " " clock(at * 125 + 1) " S" at
  }' > busy
"$PROGRAM" check busy > report
[ "$(grep -c 'least wait' report)" = 1000 ]
"$PROGRAM" chart busy --out busy.svg
grep -q '<polygon class="window waiting"' busy.svg
{ sed '/^extra/,$d' busy; "$PROGRAM" path busy; } > pasted
"$PROGRAM" check pasted > report
grep -q '1,001 trains, headway 30s, no conflicts' report

# The same in round times, with the extra's written times moved to even seconds.
{
  sed '/^wait/q' busy
  awk "$clock"'
    BEGIN { for (at = 0; at < 50; at++) print clock(at * 124), clock(at * 124 + 2), "S" at }'
} > even
"$PROGRAM" path even --round 2s > run
grep -q waits run
[ "$(grep -c ':.[02468] ..:..:.[02468] S' run)" = 50 ]
{ sed '/^extra/,$d' even; cat run; } > pasted
"$PROGRAM" check pasted > report
grep -q '1,001 trains, headway 30s, no conflicts' report

#!/bin/sh
# Runs a line that's full to capacity: 50 stations, and a train each way every three minutes all day.
set -eu

timetable() {
  awk -v headway="$1" '
    function clock(minutes) { return sprintf("%02d:%02d", minutes / 60 % 24, minutes % 60) }
    BEGIN {
      print "headway " headway
      for (at = 0; at < 50; at++) print "station " at * 25 " S" at
      for (start = 0; start < 1440; start += 3) {
        if (start != 720) print "train D" start "\n" clock(start) " S0\n" clock(start + 245) " S49"
        print "train U" start "\n" clock(start) " S49\n" clock(start + 245) " S0"
      }
      print "extra X\n06:00 S0\n10:05 S49"
    }'
}

# The one train that's left out is the only room.
timetable 3m > full
"$PROGRAM" check full > report
grep -q '959 trains, headway 3m, no conflicts' report
grep -q 'in 1 window' report
grep -q '12:00:00 exactly' report
"$PROGRAM" chart full --out full.svg
[ "$(grep -c '<polygon' full.svg)" = 1 ]

# With a second more, all but the train after that gap are too close at all 50 stations.
timetable 3m1s > tight
"$PROGRAM" chart tight --out tight.svg
grep -q '47,\?900 conflicts' tight.svg
[ "$(grep -c '<polygon' tight.svg)" = 0 ]

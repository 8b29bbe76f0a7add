#!/bin/sh
# Runs four weeks of a chain of 20 branches through the built program: about 470,000 events.
set -eu

awk -v branches="${BRANCHES:-20}" '
  function row(minute, cells) {
    printf "2027-02-%02d %02d:%02d:00,B%d,%d-%d,%s\n",
      day, minute / 60, minute % 60, branch, day, party, cells
  }
  BEGIN {
    print "time,branch,check,event,course,table,item,dish,station"
    for (branch = 1; branch <= branches; branch++)
      for (day = 1; day <= 28; day++)
        for (party = 0; party < 120; party++) {
          start = 720 + party * 5
          row(start, "order,mains," party % 30 ",a,Adana kebap,grill")
          row(start, "order,mains," party % 30 ",b,Lahmacun,oven")
          row(start + 1, "hold,mains,,,,")
          row(start + 3, "fire,mains,,,,")
          row(start + 9, "done,,,b,,")
          row(start + 14, "done,,,a,,")
          row(start + 15, "pickup,mains,,,,")
        }
  }' > log.csv

"$PROGRAM" log.csv > out

# Each branch's grill sells 3,360 dishes, takes 12 minutes over each and holds up every course.
test "$(grep -cE '^grill +3360 +0 +0 +3360 +12m +3360$' out)" = "${BRANCHES:-20}"

# The grill is 2 minutes late with each. The oven is over its target too, but holds nothing up.
printf 'station,dish,target\ngrill,Adana kebap,10m\noven,,6m\n' > targets.csv
"$PROGRAM" log.csv --targets targets.csv > out
test "$(grep -cE '^grill +3360 +6720m +6720m ' out)" = "${BRANCHES:-20}"
test "$(grep -cE '^  Lahmacun +3360 +0 +0 +3360 +7m +0 +6m +3360$' out)" = "${BRANCHES:-20}"

# One hour has 12 of each branch's courses. The party that orders as it ends is left out.
"$PROGRAM" log.csv --from '2027-02-05 20:00:00' --to '2027-02-05 21:00:00' > out
test "$(grep -cE '^grill +12 +0 +0 +12 +12m +12$' out)" = "${BRANCHES:-20}"
test "$(grep -c '(check ' out)" = "$((12 * ${BRANCHES:-20}))"

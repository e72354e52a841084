#!/bin/sh
# Runs $PROGRAM on 200,000 notices, newest first, with a step for each. Half of the steps are early.
set -eu

awk -v domains=10000 -v days=20 'BEGIN {
  for (domain = 1; domain <= domains; domain++) print "domain d" domain ".test ttl 3600" > "log"
  for (day = days; day >= 1; day--) {
    for (domain = 1; domain <= domains; domain++) {
      record = sprintf("%d 13 2 %032d%032d", day, domain, day)
      print "From registrar@example.net Fri Jan  1 00:00:00 2027" > "mbox"
      printf "Date: %d Jan 2027 00:00 +0000\n\n", day > "mbox"
      printf "Domain: d%d.test\nDS: %s\n\n", domain, record > "mbox"
      clock = domain % 2 ? "00:59:59" : "01:00:00"
      printf "2027-01-%02dT%sZ d%d.test retire needs %s\n", day, clock, domain, record > "log"
    }
  }
}'

for run in first second; do
  code=0
  "$PROGRAM" mbox log > "$run" || code=$?
  [ "$code" = 1 ] || { echo "expected exit code 1, but got $code"; exit 1; }
done

cmp first second
echo '200,000 steps checked, 100,000 flagged, 0 notices rejected, 0 warnings' > expected
tail -n 1 first | diff expected -

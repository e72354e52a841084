#!/bin/sh
# Runs $PROGRAM on four large inputs: many domains, many partial notices for one domain, one notice
# with many style rules, and a long mailbox that's cut short.
set -eu
. "$(dirname "$0")/helpers.sh"

# 200,000 notices come newest first, with a step for each. Half of the steps are early. After the
# first day, each step also needs the record of the day before to be removed.
awk -v domains=10000 -v days=20 'BEGIN {
  for (domain = 1; domain <= domains; domain++) print "domain d" domain ".test ttl 3600" > "log"
  for (day = days; day >= 1; day--) {
    for (domain = 1; domain <= domains; domain++) {
      record = sprintf("%d 13 2 %032d%032d", day, domain, day)
      print "From registrar@example.net Fri Jan  1 00:00:00 2027" > "mbox"
      printf "Date: %d Jan 2027 00:00 +0000\n\n", day > "mbox"
      printf "Domain: d%d.test\nDS: %s\n\n", domain, record > "mbox"
      clock = domain % 2 ? "00:59:59" : "01:00:00"
      previous = sprintf("%d 13 2 %032d%032d", day - 1, domain, day - 1)
      needs = day > 1 ? record " and removal of " previous : record
      printf "2027-01-%02dT%sZ d%d.test retire needs %s\n", day, clock, domain, needs > "log"
    }
  }
}'

expect_exit 1 "$PROGRAM" mbox log
mv out first
expect_exit 1 "$PROGRAM" mbox log
cmp first out
echo '200,000 steps checked, 100,000 flagged, 0 notices rejected, 0 warnings' > expected
tail -n 1 first | diff expected -

# Choosing every domain, last first, changes nothing.
every_domain=$(awk 'BEGIN { for (n = 10000; n >= 1; n--) print "--only d" n ".test" }')
expect_exit 1 "$PROGRAM" $every_domain mbox log
cmp first out

# A domain whose steps all waited exits with 0, and reads as it does in the full report.
expect_exit 0 "$PROGRAM" --only d5000.test mbox log
sed -n '/^d5000\.test /,/^$/p' first > expected
echo '20 steps checked, 0 flagged, 0 notices rejected, 0 warnings' >> expected
diff expected out

# 20,000 partial notices for one domain each add a record. The first is only removed after them all.
awk -v notices=20000 'BEGIN {
  print "domain a.test ttl 3600" > "log"
  for (number = 0; number <= notices; number++) {
    clock = sprintf("%02d:%02d:%02d", number / 3600, number / 60 % 60, number % 60)
    print "From registrar@example.net Fri Jan  1 00:00:00 2027" > "mbox"
    heading = number < notices ? "Added:" : "Held:"
    printf "Date: 1 Jan 2027 %s +0000\n\n%s\n", clock, heading > "mbox"
    printf "Domain: a.test\nDS: %d 13 2 %064d\n\n", number, number > "mbox"
  }

  printf "2027-01-01T06:33:19Z a.test drop needs removal of 0 13 2 %064d\n", 0 > "log"
  printf "2027-01-01T06:33:20Z a.test drop needs removal of 0 13 2 %064d\n", 0 > "log"
}'

expect_exit 1 "$PROGRAM" mbox log
echo '2 steps checked, 1 flagged, 0 notices rejected, 0 warnings' > expected
tail -n 1 out | diff expected -

# One HTML notice has 100,000 style rules and 100,000 elements, and then a heading that a rule makes.
awk -v count=50000 'BEGIN {
  print "From registrar@example.net Fri Jan  1 00:00:00 2027"
  print "Date: 1 Jan 2027 00:00 +0000\nContent-Type: text/html\n\n<style>"
  for (n = 0; n < count; n++) print ".c" n " b { margin: 1px } b { padding: 0 " n "px }"
  print "</style>"
  for (n = 0; n < count; n++) print "<p class=c" n "><b>Held</b>records:</p>"
  printf "<p><b>Old</b>records:</p><p>a.test. IN DS 0 13 2 %064d</p>\n", 0
}' > mbox

expect_exit 1 "$PROGRAM" mbox log
expect_text out 'REJECTED message 1: a record follows "Old records:"'

# The last of 200,000 notices is rejected for its Content-Length, and no other is.
awk 'BEGIN {
  for (n = 0; n < 200000; n++) {
    print "From registrar@example.net Fri Jan  1 00:00:00 2027"
    print "Date: 1 Jan 2027 00:00 +0000\nContent-Length: 9999999\n\nDomain: a.test\nDS: none\n"
  }
}' > mbox

expect_exit 1 "$PROGRAM" mbox log
echo 'REJECTED message 200000: the message is damaged: the file ends in the middle of it' > expected
grep '^REJECTED' out | diff expected -

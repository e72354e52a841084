#!/bin/sh
# Tests the output and exit codes of the built program, $PROGRAM. It runs in an empty folder.
set -eu
. "$(dirname "$0")/helpers.sh"

printf 'From registrar@example.net Fri Jan  1 00:00:00 2027\n' > mbox
printf 'Date: 1 Jan 2027 00:00 +0000\n\nDomain: a.test\nDS: none\n' >> mbox
echo 'domain a.test ttl 60' > log
expect_exit 0 "$PROGRAM" mbox log
expect_text out 'no DS records'

# A clean report that couldn't be written isn't an all-clear.
if [ -w /dev/full ]; then
  expect_exit 3 sh -c '"$PROGRAM" mbox log > /dev/full'
  expect_text err 'the report is incomplete'
fi

example=$(dirname "$0")/../example
expect_exit 1 "$PROGRAM" "$example/notices.mbox" "$example/steps.log"
diff "$example/report.txt" out

expect_exit 2 "$PROGRAM" missing log
expect_text err 'no such file or folder'

expect_exit 0 "$PROGRAM" --help
expect_text out usage
expect_text out '--only NAME'

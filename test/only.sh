#!/bin/sh
# Checks that --only, in the built program $PROGRAM, doesn't wait for what it leaves out. Each run
# takes a fraction of a second.
set -eu

awk 'BEGIN {
  print "question lit: yes/no question code: count"
  for (i = 0; i < 1000; i++) print "question q" i ": yes/no"
  print "permit sign rule s: lit\npermit other rule long: code = 0 and q0"
  for (i = 1; i < 1000; i++) print "  or code = " 7 * i " and q" i
}' > unrelated
timeout 10 "$PROGRAM" --only sign unrelated > out
printf 'sign: undetermined\n  rule s may apply\n  missing answer: lit\n' | diff - out

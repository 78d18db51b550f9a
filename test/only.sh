#!/bin/sh
# Checks that --only, in the built program $PROGRAM, doesn't wait for what it leaves out. Each run
# takes a fraction of a second.
set -eu

awk 'BEGIN {
  print "question lit: yes/no question code: count"
  for (i = 0; i < 1000; i++) print "question q" i ": yes/no"
  print "permit sign rule s: lit\npermit other rule long: code = 0 and q0"
  for (i = 1; i < 1000; i++) print "  or code = " 7 * i " and q" i
}' > unrelated
timeout 10 "$PROGRAM" --only sign unrelated > out
printf 'sign: undetermined\n  rule s may apply\n  missing answer: lit\n' | diff - out

# The rule `slow` takes minutes to find the missing questions for, or to explain once it's ruled out.
awk 'BEGIN {
  print "question lit: yes/no question code: count"
  for (i = 0; i < 6000; i++) print "question q" i ": yes/no"
}' > questions
awk 'BEGIN {
  print "rule slow: code = 0 and q0"
  for (i = 1; i < 6000; i++) print "  or code = " 7 * i " and q" i
}' > slow
: > unanswered
echo 'lit = yes' > lit
echo 'lit = no' > unlit
awk 'BEGIN { for (i = 0; i < 6000; i++) print "q" i " = no" }' > noes
cat lit noes > lit_and_noes

# Takes permits, of which the last gets that rule, and then answers with which no paragraph cites it.
# So the report has to be the same as without the rule, and mustn't wait for it.
expect_no_wait() {
  permits=$1
  shift
  echo "$permits" | cat questions - > without
  cat without slow > with
  for answers in "$@"; do
    "$PROGRAM" --only sign without "$answers" > expected
    timeout 10 "$PROGRAM" --only sign with "$answers" > out ||
      { echo "no report in time for '$permits', with the answers in $answers"; exit 1; }
    diff expected out
  done
}

sign='permit sign rule s: lit'
expect_no_wait "$sign permit other" unanswered lit unlit noes lit_and_noes
expect_no_wait "$sign needs other permit other" unanswered unlit noes lit_and_noes
expect_no_wait "$sign permit other needs sign" lit noes lit_and_noes
expect_no_wait "$sign needs license permit license permit other needs license" \
  unanswered lit unlit noes lit_and_noes

#!/bin/sh
# Runs the built program, $PROGRAM, on rulebooks that are far larger than a real one.
set -eu
. "$(dirname "$0")/helpers.sh"

# One open question is carried down a chain of 5,000 prerequisites, and so is its answer.
awk 'BEGIN {
  print "question exempt: yes/no"
  print "permit p0 rule r: not exempt"
  for (i = 1; i < 5000; i++) print "  needs p" i "\npermit p" i
}' > chain
"$PROGRAM" chain > out
test "$(head -n 1 out)" = "p4999: undetermined"
expect_count 5000 ': undetermined$'
expect_count 5000 'missing answer: exempt$'
echo 'exempt = no' > answers
"$PROGRAM" chain answers > out
expect_count 5000 ': required$'

# Naming every permit, from the top of the chain down, gives them in that order while they're open.
# Once the top one is required, it brings the whole chain in ahead of it, even if it's named alone.
names=$(awk 'BEGIN { for (i = 0; i < 5000; i++) print "p" i }' | paste -s -d , -)
timeout 60 "$PROGRAM" --only "$names" --only "$names" chain > chosen
test "$(sed -n 's/: undetermined$//p' chosen | paste -s -d , -)" = "$names"
timeout 60 "$PROGRAM" --only p0 chain answers > chosen
cmp out chosen

# One more link closes that chain into a circle, all of which is named, whatever the answers are.
echo '  needs p0' >> chain
code=0
"$PROGRAM" chain answers > findings 2> out || code=$?
test "$code" = 1
test ! -s findings
expect_count 1 'circular prerequisites: p0 needs p1, which needs p2, .*, which needs p4999, which needs p0$'

# 1,000 permits share a prerequisite, which turns on all 2,000 of their questions.
awk 'BEGIN {
  print "permit shared"
  for (i = 0; i < 1000; i++) {
    print "question a" i ": yes/no question n" i ": count"
    print "permit p" i " needs shared rule r" i ": not a" i " and n" i " > " i
  }
}' > wide
"$PROGRAM" wide > out
expect_count 1001 ': undetermined$'
expect_count 4000 'missing answer'

# 1,000 bands leave no gap, and it takes every one of them to settle the permit.
awk 'BEGIN {
  print "question seats: count permit p rule top: seats >= 9990"
  for (i = 0; i < 999; i++) print "rule r" i ": seats >= " 10 * i " and seats <= " 10 * i + 9
}' > bands
"$PROGRAM" bands > out
expect_count 1 '^p: required$'
expect_count 1000 '^    rule '

# One permit is for 4,000 district codes, and another is for all the rest. This takes about a second.
awk 'BEGIN {
  listed = "district = 0"
  for (i = 1; i < 4000; i++) listed = listed " or district = " 7 * i
  print "question district: count permit license"
  print "permit city needs license rule inside: " listed
  print "permit county needs license rule outside: not (" listed ")"
}' > districts
timeout 30 "$PROGRAM" districts > out
expect_count 1 '^license: required$'
expect_count 2 ': undetermined$'

# A misplaced number sign is found after 200,000 comments, and as many quoted signs on its own line.
awk 'BEGIN {
  for (i = 0; i < 200000; i++) print "  #" i " see form#" i
  printf "permit p \""
  for (i = 0; i < 200000; i++) printf "#"
  print "\" needs form#12"
}' > signs
code=0
timeout 30 "$PROGRAM" signs > findings 2> out || code=$?
test "$code" = 1
test ! -s findings
expect_count 1 "^permits: signs:200001:200023: misplaced '#'"

# A business is one of 200 types, each with a permit that needs one license. Each run takes under a
# second.
awk 'BEGIN {
  listed = "t0"
  for (i = 0; i < 200; i++) print "question t" i ": yes/no"
  for (i = 1; i < 200; i++) listed = listed ", t" i
  print "assume kind: exactly one of " listed "\npermit license"
  for (i = 0; i < 200; i++) print "permit p" i " needs license rule r" i ": t" i
}' > types
timeout 30 "$PROGRAM" types > out
expect_count 1 '^  one of these is sure to apply, assuming kind:$'
expect_count 200 ': undetermined$'
expect_count 200 'missing answer'
echo 't150 = yes' > answers
timeout 30 "$PROGRAM" types answers > out
expect_count 2 ': required$'
expect_count 199 "doesn't apply, given t150 = yes, assuming kind$"

# It takes all of 199 noes to leave the last type, and one more is a contradiction.
awk 'BEGIN { for (i = 0; i < 199; i++) print "t" i " = no" }' > answers
timeout 30 "$PROGRAM" types answers > out
expect_count 1 "^  rule r199 applies, given $(paste -s -d , answers | sed 's/,/, /g'), assuming kind$"
echo 't199 = no' >> answers
code=0
timeout 30 "$PROGRAM" types answers > findings 2> out || code=$?
test "$code" = 1
test ! -s findings
expect_count 1 "^permits: answers:200:1: .* t0 = no, .*, t199 = no, assuming kind$"

# An assumption that has nothing to do with the 1,000 permits changes none of their findings.
"$PROGRAM" wide > without
echo 'question x: yes/no question y: yes/no assume idle: exactly one of x, y' >> wide
timeout 60 "$PROGRAM" wide > out
cmp without out

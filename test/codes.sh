#!/bin/sh
# Runs the built program, $PROGRAM, on business types that assumptions tie to codes. Each run takes
# a few seconds at most.
set -eu
. "$(dirname "$0")/helpers.sh"

# Writes rules for so many types, each with a permit whose rule is like $2, and an assumption like
# $3. In those, TYPE and CODE stand for its own.
write_rules() {
  awk -v n="$1" -v rule="$2" -v tie="${3:-if TYPE then code = CODE}" '
    function filled(form, i) {
      gsub(/TYPE/, "t" i, form)
      gsub(/CODE/, 1000 + 7 * i, form)
      return form
    }
    BEGIN {
      print "question code: count"
      for (i = 0; i < n; i++) print "question t" i ": yes/no"
      print "assume kind: exactly one of t0"
      for (i = 1; i < n; i++) print "  , t" i
      for (i = 0; i < n; i++) print "assume a" i ": " filled(tie, i)
      print "permit license"
      for (i = 0; i < n; i++) print "permit p" i " needs license rule r" i ": " filled(rule, i)
    }' > rules
}

say_no_to() { seq "$@" | sed 's/.*/t& = no/' > answers; }

run() {
  timeout 30 "$PROGRAM" rules answers > out ||
    { echo "no report in time for '$(tail -n 1 rules)', given '$(tail -n 1 answers)'"; exit 1; }
}

write_rules 1000 TYPE
echo 'code = 1700' > answers
run
expect_count 999 "^  rule r\([0-9]*\) doesn't apply, given code = 1700, assuming a\1$"
others=$(seq 0 999 | sed '/^100$/d; s/^/, a/' | tr -d '\n')
expect_count 2 " applies, given code = 1700, assuming kind$others$"

write_rules 1000 'code = CODE'
: > answers
run
expect_count 1 '^license: required$'
expect_count 1000 '^  missing answer: code$'

write_rules 400 'code = CODE'
say_no_to 0 199
run
noes=$(paste -s -d , answers | sed 's/,/, /g')
others=$(seq 200 399 | sed 's/^/, a/' | tr -d '\n')
expect_count 200 " doesn't apply, given $noes, assuming kind$others$"
expect_count 200 '^  missing answer: code$'

# Takes how many permits are required and how many aren't, of the license and 600 others.
expect_results() {
  run
  expect_count "$1" ': required$'
  expect_count "$2" ': not required$'
  expect_count $((601 - $1 - $2)) ': undetermined$'
}

# The report comes in time whether or not other assumptions come between the codes, whichever the
# rules ask about, and whichever way the owner narrows the types down.
for tie in 'code = CODE' 'code = CODE assume spare-TYPE: if TYPE then code > 0'; do
  for rule in TYPE 'code = CODE'; do
    write_rules 600 "$rule" "if TYPE then $tie"
    : > answers
    expect_results 1 0
    for answer in 't300 = yes' 'code = 1700'; do
      echo "$answer" > answers
      expect_results 2 599
    done
    say_no_to 0 4 599
    expect_results 1 150
  done
done

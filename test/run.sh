#!/bin/sh
# Runs the built program, $PROGRAM, on the example and on a fault. It starts in an empty folder.
set -eu
examples=$(dirname "$0")/../examples

"$PROGRAM" "$examples/cafe.rules" "$examples/cafe.answers" > out
diff "$examples/cafe.findings" out

# README.md shows each of those files in full.
for file in cafe.rules cafe.answers cafe.findings; do
  case $(cat "$examples/../README.md") in
    *"$(sed 's/^./    &/' "$examples/$file")"*) ;;
    *) echo "README.md doesn't show $file as it is"; exit 1 ;;
  esac
done

echo 'permit a needs b permit b needs a' > circle
code=0
"$PROGRAM" circle > out 2> err || code=$?
test "$code" = 1
test ! -s out
echo 'permits: circle: circular prerequisites: a needs b, which needs a' | diff - err

# Findings that couldn't be written aren't taken as printed.
if test -w /dev/full; then
  code=0
  "$PROGRAM" "$examples/cafe.rules" > /dev/full 2> err || code=$?
  test "$code" = 3
  grep -q '^permits: the output is incomplete' err
fi

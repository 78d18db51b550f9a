#!/bin/sh
# Adds the library to another project, and runs the example that README.md gives for it.
set -eu
top=$(cd "$(dirname "$0")/.." && pwd)

# The project can't be inside this one, or stet would take it for a part of it.
caller=$(mktemp -d)
trap 'rm -rf "$caller"' EXIT
cd "$caller"
stet new . tool empty
stet add "$top/src" adviser/permits

sed -n '/^    import /,/^    }$/s/^    //p' "$top/README.md" > src/main.stet
stet run src/main.stet > out
diff - out <<'END'
restaurant: ask seats
restaurant: required
  rule dining applies, given serves_food = yes, seats = 24

END

# What the scripts share. This has no #! line, so it isn't run as one of them.

# Expects $1 lines of the file `out` to match the pattern $2.
expect_count() {
  found=$(grep -c -- "$2" out || true)
  test "$found" = "$1" || { echo "expected $1 lines with '$2', but found $found"; exit 1; }
}

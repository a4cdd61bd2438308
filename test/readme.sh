#!/bin/sh
# Checks that README.md shows its first study, and the report that $PROGRAM prints for it, exactly.
set -eu

top=$(dirname "$0")/..

# Prints README.md's Nth indented block.
block() {
  awk -v wanted="$1" '
    /^$/ { gap = gap "\n"; next }
    !/^    / { inside = 0; next }
    !inside { inside = 1; count++; gap = "" }
    count == wanted { print gap substr($0, 5); gap = "" }
  ' "$top/README.md"
}

block 1 | diff "$top/studies/squash.txt" -
block 2 | grep -qx 'tmp/main studies/squash.txt'
"$PROGRAM" "$top/studies/squash.txt" > report
block 3 | diff report -

#!/bin/sh
# Runs $PROGRAM on a seed library's full study, and on the one with reserves. A seed has to keep its
# figures and recommended plantings from one version to the next, so that a librarian can repeat a
# report that they've passed on.
set -eu

here=$(dirname "$0")
"$PROGRAM" "$here/../studies/library.txt" --trials 100 --by-trait | diff "$here/library.report" -
"$PROGRAM" "$here/../studies/reserve.txt" | diff "$here/reserve.report" -

#!/bin/sh
# Runs the built program, $PROGRAM, at a real size. It starts in an empty folder.
set -eu

cat > study <<'END'
growers 6
years 30
plantings 10 40 160
selfing 10%
traits 50 at 20% common genes
traits 50 at 5% rare genes
plan alone
plan pool 10% every year
target every grower keeps 85% of traits in 90% of trials
END

"$PROGRAM" study --trials 2000 > report
cat > expected <<'END'
    10%  alone                no tested planting met the target
    10%  pool 10% every year  160 plants
END
tail -n 2 report | diff expected -

# The report is the same on one core.
if command -v taskset > /dev/null; then
  core=$(taskset -cp $$ | sed 's/.*: //; s/[-,].*//')
  "$PROGRAM" study --trials 200 > all_cores
  taskset -c "$core" "$PROGRAM" study --trials 200 | diff all_cores -
fi

# Output that can't be written is a failure.
if [ -w /dev/full ]; then
  code=0
  "$PROGRAM" study --trials 1 > /dev/full 2> error || code=$?
  [ "$code" = 3 ]
  grep -q 'the report is incomplete' error
fi

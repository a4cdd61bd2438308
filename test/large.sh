#!/bin/sh
# Runs $PROGRAM on studies that are huge in one direction each. A trait at 100% can never be lost,
# so each has an exact answer.
set -eu

keeps_everything() {
  trials=$1
  shift
  printf '%s\n' "$@" 'selfing 10%' 'plan pool 10% every year' 'shelf-life 2' \
    'plan pool 10% every year with reserve 50% every year renewed every 3 years' \
    'target every grower keeps 100% of traits in 100% of trials' > study
  "$PROGRAM" study --trials "$trials" > report
  perfect='^ *[0-9,]+( +0\.00){2,} +[0-9.,]+ +[0-9,]+  met$'
  [ "$(grep -Ec "$perfect" report)" = 2 ] || { cat report; exit 1; }
}

keeps_everything 2 'growers 2' 'plantings 500000' 'traits 64 at 100% genes'
keeps_everything 2 'growers 200000' 'plantings 1' 'trait 100% gene'
keeps_everything 2 'growers 2' 'plantings 20' 'traits 100001 at 100% genes'
keeps_everything 2 'growers 2' 'plantings 2' 'trait 100% gene' 'years 5000000'
keeps_everything 2000000 'growers 2' 'plantings 2' 'trait 100% gene' 'years 1'

# A repeat is found among very many names, without comparing each with all of the others.
{ seq -f 'trait 5%% gene %g' 500000; echo 'traits 2 at 1% gene 1'; } > study
code=0
"$PROGRAM" study > report 2> error || code=$?
[ "$code" = 1 ]
[ ! -s report ]
grep -q "line 500001: the trait 'gene 1' was given twice" error

# As many names can be required. Of all those traits, only one is ever missing.
requiring() {
  printf '%s\n' 'growers 2' 'years 2' 'plantings 2' 'selfing 10%' 'plan alone' \
    'target every grower keeps 99% of traits in 50% of trials' > study
  { seq -f 'must-keep gene %g' "$1"; seq -f 'trait 100%% gene %g' 499999; } >> study
  echo 'trait 0.0001% gene 500000' >> study
  "$PROGRAM" study --trials 2 > report
  [ "$(grep -c '^Must keep: gene' report)" = "$1" ]
  [ "$(tail -n 1 report)" = "    10%  alone  $2" ]
}

requiring 499999 '2 plants'
requiring 500000 'no tested planting met the target'

# The gardens fail long before the end, while the reserve never does. Its draws never start again,
# which takes a look at every year to find out, so that mustn't be done once a year.
printf '%s\n' 'growers 20' 'years 1000000' 'plantings 1' 'selfing 10%' 'traits 10 at 50% genes' \
  'plan pool 50% every year with reserve 0% every year' 'shelf-life 4294967295' \
  'target the library keeps 100% of traits in 100% of trials' > study
"$PROGRAM" study --trials 2 > report
tail -n 1 report | grep -q '  1 plant (counting only growing plants, it takes more than was tested)$'

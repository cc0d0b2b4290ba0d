#!/bin/sh
# Runs the largest inputs through each command of the built program, $PROGRAM.
set -eu

# Writes a line of 200 buses and 500 stops that have the numbers $1. Any further arguments give the
# first stops their own numbers.
largest_line() {
  usual=$1
  shift
  echo 'buses 200'
  for number in $(seq 500); do
    echo "stop S$number ${1:-$usual}"
    if [ $# -gt 0 ]; then shift; fi
  done
}

expect_line() {
  grep -qxF -- "$1" out || { echo "expected '$1', but the output ends: $(tail -n 2 out)"; exit 1; }
}

expect_line_count() {
  [ "$(wc -l < out)" -eq "$1" ] || { echo "expected $1 lines, but got $(wc -l < out)"; exit 1; }
}

# Every stop multiplies mode 100 by -3.
largest_line '60 0 0 0 1 1' > wild
"$PROGRAM" check wild --top 100 > out
expect_line_count 103
expect_line 'radius 3.636029e+238'

"$PROGRAM" sweep wild --gain forward --from 0 --to 1 --step 0.001 > out
expect_line_count 1003
expect_line 'gain 1.000 radius 3.636029e+238 unstable'
expect_line 'best 0.000'

# Of the stops that tie, place takes the earliest, and each turns a factor of -3 into -2.
"$PROGRAM" place wild --gain forward --value 0.5 --max 20 > out
expect_line_count 23
expect_line 'add S20 radius 1.093458e+235 unstable'
expect_line "stops 20 $(seq -s , -f 'S%g' 20)"
expect_line 'ended limit'

# The longest list, which names every stop in reverse with 64 characters, is the same as no list.
awk '$1 == "stop" { $2 = sprintf("%064d", NR - 1) } { print }' wild > named
longest_list=$(seq -s , -f '%064g' 500 -1 1)
for command in \
  'check named --gain backward --value 0.001 --top 100' \
  'sweep named --gain forward --from 0 --to 1 --step 0.001' \
  'trace named --gain forward --value 0 --delay 60 --laps 1000' \
  'place named --gain forward --value 0.5 --max 20'
do
  "$PROGRAM" $command > expected
  "$PROGRAM" $command --at "$longest_list" > out
  cmp expected out
done

# The highest rate at the highest demand gives the same load as ten times the boarding time.
largest_line '60 0 1000 0.002 0.333 0.001' '60 0 1000 0.002 0.3 0.01' > average
largest_line '60 0 1000 0.02 0.333 0.001' '60 0 1000 0.02 0.3 0.01' > peak
for options in \
  'check --top 100' \
  'sweep --gain forward --from 0 --to 1 --step 0.001' \
  'trace --delay 60 --laps 1000' \
  'place --gain forward --value 0.34 --max 20'
do
  set -- $options
  command=$1
  shift
  "$PROGRAM" "$command" peak "$@" > expected
  "$PROGRAM" "$command" average "$@" --demand 1000 > out
  cmp expected out
done

# P6 at its limit, where H is 36000 seconds.
largest_line '14382 0 0.01 3 0.001 0.001' > calm
"$PROGRAM" trace calm --delay 35999.999 --laps 1000 > out
expect_line_count 1002
expect_line 'spaced laps 1000'
awk '$1 == "lap" {
  error = -200 * 36000
  for (field = 3; field <= NF; field++) error += $field
  if (error > 0.2 || error < -0.2) { print "lap " $2 " is off by " error; exit 1 }
}' out

# The longest headway is one load unit short of overload, which 200 buses reach at 12,000,000,000.
# So 498 stops have 24,000,000 units each, and the first two have 24,999,999 and 23,000,000.
largest_line '36000 36000 8 3 0.4 0' '36000 36000 5.001 4.999 0.4 0' '36000 36000 23 1 0.4 0' \
  > longest_headway
"$PROGRAM" check longest_headway > out
expect_line 'headway 2160000000000000.000'
"$PROGRAM" trace longest_headway --delay 36000 --laps 1000 > out
expect_line 'spaced laps 1000'

# One line of 150 MB, made of blanks, leading zeros and a comment.
many() { head -c 50000000 /dev/zero | tr '\0' "$1"; }
{
  printf 'buses'; many ' '; many 0; printf '2#'; many '\377'
  printf '\nstop A 500 40 2 6 0 0\n'
} | "$PROGRAM" check - > out
expect_line 'radius 1.400000'

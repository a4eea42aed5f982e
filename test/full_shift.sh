#!/bin/sh
# Runs the built program on a whole shift of a long line, and then follows its plan by hand.
# STATIONS and CARS make it larger.
set -eu

awk -v stations="${STATIONS:-24}" 'BEGIN {
  print "line: cycle 60 s, spacing 6 m, variation 15%"
  print "options: o0, o1, o2, o3, o4, o5"
  for (s = 0; s < stations; s++) {
    print "station S" s ": length " 8 + s % 3 " m, walk 1.1 m/s"
    print "task A: time 20 s\ntask B: time 15 s\ntask C: time 11 s"
    print "task D: time " 8 + s * 7 % 20 " s, with o" s % 6 (s % 2 ? ", after B" : "")
    if (s % 4 == 1) print "task E: time 2 s, after D"
  }
}' > stations.txt

awk -v cars="${CARS:-480}" 'BEGIN {
  print "car,options,locked"
  state = 1
  for (c = 1; c <= cars; c++) {
    options = ""
    for (o = 0; o < 6; o++) {
      state = state * 16807 % 2147483647
      if (state % 100 < 25) options = options " o" o
    }
    print (c % 4 ? "C" c "," options "," : "LOCKED" c "," options ",yes")
  }
}' > cars.csv

cat > relief.txt <<END
relief R1: walk 1.4 m/s, knows S13, knows S14, knows S17, knows S19, knows S20, knows S22
relief R2: walk 1.4 m/s, knows S1, knows S2, knows S5, knows S8, knows S11, until 150 min
relief R3: walk 1.4 m/s
END
cat stations.txt relief.txt > line.txt

"$PROGRAM" forecast line.txt cars.csv > forecast
"$PROGRAM" forecast line.txt cars.csv | cmp - forecast
"$PROGRAM" trace line.txt cars.csv S5 > trace
[ "$(grep -c '|' trace)" -eq "$(grep -c . cars.csv)" ]

"$PROGRAM" plan line.txt cars.csv > plan
grep -e '<->' plan > swaps
if grep LOCKED swaps; then
  echo "a locked car was swapped"
  exit 1
fi

# Copy the printed posts and swaps into the files, as a supervisor would.
{
  cat stations.txt
  awk -F '  +' '/^R[0-9] / { print $2 }' plan | paste -d , relief.txt -
} > planned.txt
awk -F '<->' '
  NR == FNR { from[$1 + 0] = $2 + 0; from[$2 + 0] = $1 + 0; next }
  { rows[FNR - 1] = $0 }
  END { for (slot = 0; slot < FNR; slot++) print rows[slot in from ? from[slot] : slot] }
' swaps cars.csv > planned.csv

promised=$(awk -F '  +' '/^With posts and swaps/ { print "Expect " $2 " line stops, losing " $3 }' plan)
[ -n "$promised" ]
"$PROGRAM" forecast planned.txt planned.csv > followed
grep -F "$promised" followed

#!/bin/sh
# Converts a large survey and one very long trace, also to the most depths that are allowed, and
# checks the shape of what comes out.
set -eu
. "$(dirname "$0")/helpers.sh"

# 101 by 101 nodes with 10 layers, of which one thins to nothing, and 100 wells.
awk 'BEGIN {
  print "x,y,layer,top_ms,speed"
  for (i = 0; i <= 100; i++) for (j = 0; j <= 100; j++) for (k = 0; k < 10; k++) {
    top = k == 0 ? 0 : 300 * k + j + (k == 5 && i > 50 ? 300 : 0)
    print i * 100 "," j * 100 ",L" k "," top "," 1500 + 300 * k + i
  }
}' > grid.csv
awk 'BEGIN {
  print "well,x,y,layer,top_m"
  for (i = 0; i < 100; i++) print "W" i "," i * 100 "," i * 37 % 100 * 100 ",L9," 3700 + i
}' > wells.csv

awk 'BEGIN {
  for (k = 0; k < 1000; k++) samples = samples "," sin(k / 3)
  for (i = 0; i < 20000; i++) print "T" i "," i % 200 * 50 "," int(i / 200) * 100 ",0,4" samples
}' > traces.csv

# In the top layer, 8 m takes about 10 ms, which is too coarse for every trace.
catch_exit "$PROGRAM" --grid grid.csv --wells wells.csv --radius 2000 --step 8 --to 8000 \
  traces.csv > out.csv 2> err
expect_exit 1 'in 20,000 traces, starting with T0, so use a smaller --step'
[ "$(wc -l < err)" -eq 1 ]
awk -F, 'NF != 5 + 1001 || $1 != "T" (NR - 1) || $6 == "" || $NF != "" { exit 1 }
  END { exit NR != 20000 }' out.csv

# The longest recording, at the highest speed, down to the greatest depth.
printf 'x,y,layer,top_ms,speed\n0,0,rock,0,20000\n0,0,end,200000,20000\n' > grid.csv
printf 'well,x,y,layer,top_m\nW,1e9,-1e9,end,4000000\n' > wells.csv
awk 'BEGIN { printf "long,1e9,-1e9,0,0.1"; for (k = 0; k <= 2000000; k++) printf ",%d", k }' > in.csv
echo >> in.csv
"$PROGRAM" --grid grid.csv --wells wells.csv --radius 4e6 --step 1 --to 4e6 in.csv > out.csv
[ "$(tr -cd , < out.csv | wc -c)" -eq 4000005 ]
[ "$(tail -c 18 out.csv)" = "1999999.5,2000000" ]

"$PROGRAM" --grid grid.csv --wells wells.csv --radius 4e6 --from 0.4 --step 0.4 --to 4e6 in.csv \
  > out.csv
[ "$(tr -cd , < out.csv | wc -c)" -eq 10000004 ]
[ "$(tail -c 18 out.csv)" = "1999999.8,2000000" ]

echo 'short,0,0,0,4,0' | "$PROGRAM" --grid grid.csv --step 0.4 --to 3999999.6 --empty 0 > out.csv
[ "$(tr , '\n' < out.csv | tail -n +6 | uniq -c | tr -s ' \n' ' ')" = " 1 1.1754944e-38 9999999 0 " ]

# SEG-Y with 32,767 further headers, and 100 traces of 65,535 IBM floats that are 3 ms apart, to the
# most depths that it can hold. The last five are below the recording.
zeros() { head -c "$1" /dev/zero; }
{
  zeros 3216; printf '\013\270\0\0\377\377\0\0\0\001'
  zeros 274; printf '\001\0\0\0\177\377'
  zeros $((94 + 32767 * 3200 + 100 * (240 + 65535 * 4)))
} > in.sgy
printf 'x,y,layer,top_ms,speed\n0,0,rock,0,2000\n' > grid.csv
"$PROGRAM" --grid grid.csv --in segy --out segy --from 65 --step 5.999 --to 196630 in.sgy > out.sgy
[ "$(wc -c < out.sgy)" -eq $((3600 + 32767 * 3200 + 100 * (240 + 32767 * 4))) ]
[ "$(tail -c 24 out.sgy | od -An -N8 -tx1 | tr -d ' ')" = 000000007fc00000 ]

"$PROGRAM" --grid grid.csv --in segy --out segy --from 65 --step 5.999 --to 196630 --empty -0 \
  in.sgy > marked.sgy
[ "$(wc -c < marked.sgy)" -eq "$(wc -c < out.sgy)" ]
[ "$(tail -c 24 marked.sgy | od -An -N8 -tx1 | tr -d ' ')" = 0080000000000000 ]

#!/bin/sh
# Runs the built program on README.md's SEG-Y example, and with real pipes and redirections.
set -eu
. "$(dirname "$0")/helpers.sh"
copy_example

cat > expected <<END
1:1,0,0,0,25,0,0.6666666,0.2,0,,
1:2,500,0,0,25,0,0.5,0.40625,0.022727275,0,
1:3,1000,0,0,25,0,0.7647059,0.1764706,-0.4117647,-1,-0.1666667
END
convert --in segy traces.sgy > out
diff expected out
convert --in segy --out segy traces.sgy > depths.sgy
[ "$(wc -c < depths.sgy)" -eq 4392 ]
[ "$(od -An -tx1 -j3840 -N24 depths.sgy | tr -d ' \n')" \
  = 000000003f2aaaaa3e4ccccd000000007fc000007fc00000 ]

# A trace comes out before the next one goes in, and a pipe that stops inside that one is cut off.
mkfifo to_tool from_tool
convert --in segy --out segy < to_tool > from_tool 2> err &
exec 3> to_tool 4< from_tool
head -c 3860 traces.sgy >&3
timeout 20 head -c 3864 <&4 > out
head -c 3864 depths.sgy | cmp - out
printf x >&3
exec 3>&-
catch_exit wait $!
expect_exit 2 'trace 2: the input is cut off'
[ "$(wc -c <&4)" -eq 0 ]

# The table never joins the SEG-Y, whatever name standard output is given by.
try_table() { attempt --in segy --out segy traces.sgy --boundaries "$1" 5>&1; }

ln -s /dev/stdout link
for name in /dev/stdout /dev/fd/1 /dev/fd/5 link; do
  try_table $name | cat > out
  expect_refusal 'would mix its table'
  try_table $name > out
  expect_refusal 'would mix its table'
done

mkfifo shared
cat shared > out &
try_table shared > shared
wait $!
expect_refusal 'would mix its table'

convert --in segy --out segy traces.sgy --boundaries /dev/stderr 2>&1 | cat > out
[ "$(cat out)" = "$(cat err)" ]

# A pipe of its own is fine.
convert --in segy --out segy traces.sgy --boundaries /dev/stderr 2>&1 > out | cat > tops.csv
cmp depths.sgy out
grep -qx '1:3,1000,0,shale,60,100,3000,yes,' tops.csv

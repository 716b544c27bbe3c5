#!/bin/sh
# Runs the built program on README.md's example, and with real pipes and redirections.
set -eu
. "$(dirname "$0")/helpers.sh"
copy_example

cat > expected <<END
west,0,0,0,25,0,0.6666666,0.2,0,,
middle,500,0,0,25,0,0.5,0.40625,0.022727275,0,
east,1000,0,0,25,0,0.7647059,0.1764706,-0.4117647,-1,-0.1666667
END
convert --boundaries tops.csv traces.csv > out
diff expected out
grep -qx 'east,1000,0,shale,60,100,3000,yes,' tops.csv

convert --empty -999.25 traces.csv > out
diff - out <<END
west,0,0,0,25,0,0.6666666,0.2,0,-999.25,-999.25
middle,500,0,0,25,0,0.5,0.40625,0.022727275,0,-999.25
east,1000,0,0,25,0,0.7647059,0.1764706,-0.4117647,-1,-0.1666667
END

# A trace comes out before the next one goes in.
mkfifo to_tool from_tool
convert < to_tool > from_tool &
exec 3> to_tool 4< from_tool
head -n 1 traces.csv >&3
[ "$(timeout 20 head -n 1 <&4)" = "$(head -n 1 expected)" ]
exec 3>&-
wait $!

# A pipe whose writer stops inside a trace.
head -c 45 traces.csv | attempt > out
expect_exit 1 'cut off, since its last trace, middle,'

# A device, a named pipe and a descriptor of a new file all take the table.
convert --boundaries /dev/null traces.csv > out
mkfifo table
cat table > piped.csv &
convert --boundaries table traces.csv > out
wait $!
cmp tops.csv piped.csv
convert --boundaries /dev/fd/3 traces.csv > out 3> opened.csv
cmp tops.csv opened.csv

attempt traces.csv > /dev/full
expect_exit 2 'the disk is full'

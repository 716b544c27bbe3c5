#!/bin/sh
# --boundaries must never write into standard input's pipe, whatever name it's given by, and wherever
# the traces come from. Any other pipe takes the table.
set -eu
. "$(dirname "$0")/helpers.sh"
copy_example
mkfifo named
ln -s /dev/stdin stdin_link
ln -s named named_link
ln named hard_link

# Each case is the file that's piped in, and then the arguments. Descriptor 5 is a copy of standard
# input.
for case in 'traces.csv' 'traces.csv -' 'traces.csv traces.csv' 'traces.sgy --in segy' \
    'traces.sgy --in segy --out segy traces.sgy'; do
  set -- $case
  piped=$1
  shift
  for name in /dev/stdin /dev/fd/0 /dev/fd/5 stdin_link; do
    cat $piped | attempt --boundaries $name "$@" > out 5<&0
    expect_refusal "standard input's pipe"
  done

  for name in /dev/stdin named "$PWD/named" named_link hard_link; do
    cat $piped > named &
    attempt --boundaries $name "$@" < named > out 5<&0
    wait
    expect_refusal "standard input's pipe"
  done
done

row=east,1000,0,shale,60,100,3000,yes,
cat traces.csv | attempt --boundaries /dev/stdout | cat > out
expect_exit 0
grep -qx $row out

cat named > tops.csv &
cat traces.csv | attempt --boundaries named > out
wait
expect_exit 0
grep -qx $row tops.csv

# A device isn't a pipe, so it can be both.
attempt --boundaries /dev/null traces.csv < /dev/null > out
expect_exit 0

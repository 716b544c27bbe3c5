#!/bin/sh
# --boundaries must never write into standard input's pipe, whatever name it's given by, and wherever
# the traces come from. Any other pipe takes the table.
set -eu
cp "$(dirname "$0")"/../example/* .
mkfifo named
ln -s /dev/stdin stdin_link
ln -s named named_link
ln named hard_link

# Runs the tool with --boundaries $1, and with a copy of standard input as descriptor 5.
convert() {
  code=0
  timeout 20 "$PROGRAM" --grid grid.csv --step 25 --to 125 --boundaries "$@" 5<&0 2> err || code=$?
  echo $code > code
}

was_refused() {
  [ "$(cat code)" = 2 ] && [ ! -s out ] && grep -q "standard input's pipe" err \
    || { echo "--boundaries $*: exit $(cat code): $(cat err)" >&2; exit 1; }
}

# Each case is the file that's piped in, and then the arguments.
for case in 'traces.csv' 'traces.csv -' 'traces.csv traces.csv' 'traces.sgy --in segy' \
    'traces.sgy --in segy --out segy traces.sgy'; do
  set -- $case
  piped=$1
  shift
  for name in /dev/stdin /dev/fd/0 /dev/fd/5 stdin_link; do
    cat $piped | convert $name "$@" > out
    was_refused $name "$@"
  done

  for name in /dev/stdin named "$PWD/named" named_link hard_link; do
    cat $piped > named &
    convert $name "$@" < named > out
    wait
    was_refused $name "$@"
  done
done

row=east,1000,0,shale,60,95,3000,yes,
cat traces.csv | convert /dev/stdout | cat > out
[ "$(cat code)" = 0 ]
grep -qx $row out

cat named > tops.csv &
cat traces.csv | convert named > out
wait
[ "$(cat code)" = 0 ]
grep -qx $row tops.csv

# A device isn't a pipe, so it can be both.
convert /dev/null traces.csv < /dev/null > out
[ "$(cat code)" = 0 ]

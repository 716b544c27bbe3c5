#!/bin/sh
# --boundaries must never replace a file that the run reads or writes, or one that isn't an earlier
# table, whatever name it's given by.
set -eu
. "$(dirname "$0")/helpers.sh"
files='grid.csv wells.csv traces.csv stdin out err'
heading=trace,x,y,layer,top_ms,top_m,speed,recorded,crosses

# Runs the tool on new files, with --boundaries naming the file $1 in the way $2, as $target.
try_table() {
  rm -f $files survey table empty link
  copy_example
  cp traces.csv survey
  : > empty
  for name in stdin out err table; do echo "$heading,older $name" > $name; done
  for name in $files; do head -n 1 $name > $name.first; done
  case $2 in
    itself) target=$1 ;;
    full_path) target=$PWD/$1 ;;
    symbolic_link) target=link; ln -s $1 link ;;
    hard_link) target=link; ln $1 link ;;
  esac

  echo "--boundaries names $1 by $2"
  catch_exit convert traces.csv --boundaries "$target" < stdin >> out 2>> err
  for name in $files; do head -n 1 $name | cmp -s - $name.first || fail "$name was replaced"; done
}

for way in itself full_path symbolic_link hard_link; do
  for file in $files; do
    try_table $file $way
    expect_exit 2 'would overwrite'
  done

  try_table survey $way
  expect_exit 2 "won't replace $target,"
  cmp traces.csv survey
  cmp out.first out

  for file in table empty; do
    try_table $file $way
    expect_exit 0
    grep -q '^east,1000,0,shale,' "$target" || fail "expected the table"
  done
done

# Above, the traces are always named. Here they come from standard input.
attempt --boundaries survey < survey > out
expect_refusal 'would overwrite'
cmp traces.csv survey

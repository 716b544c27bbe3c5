#!/bin/sh
# --boundaries must never replace a file that the run reads or writes, or one that isn't an earlier
# table, whatever name it's given by.
set -eu
example=$(dirname "$0")/../example
files='grid.csv wells.csv traces.csv stdin stdout stderr'
heading=trace,x,y,layer,top_ms,top_m,speed,recorded,crosses

# Runs the tool on new files, with --boundaries naming the file $1 in the way $2.
convert() {
  rm -f $files survey table empty link
  cp "$example"/*.csv .
  cp traces.csv survey
  : > empty
  for name in stdin stdout stderr table; do echo "$heading,older $name" > $name; done
  for name in $files; do head -n 1 $name > $name.first; done
  case $2 in
    itself) out=$1 ;;
    full_path) out=$PWD/$1 ;;
    symbolic_link) out=link; ln -s $1 link ;;
    hard_link) out=link; ln $1 link ;;
  esac

  code=0
  "$PROGRAM" --grid grid.csv --wells wells.csv --radius 400 --step 25 --to 125 traces.csv \
    --boundaries "$out" < stdin >> stdout 2>> stderr || code=$?
  for name in $files; do head -n 1 $name | cmp -s - $name.first || fail "$name was replaced"; done
}

fail() { echo "--boundaries named $file by $way: $1" >&2; exit 1; }

for way in itself full_path symbolic_link hard_link; do
  for file in $files; do
    convert $file $way
    [ $code = 2 ] && grep -q 'would overwrite' stderr || fail "exit $code: $(cat stderr)"
  done

  file=survey
  convert $file $way
  [ $code = 2 ] && grep -qF "won't replace $out," stderr || fail "exit $code: $(cat stderr)"
  cmp traces.csv survey
  cmp stdout.first stdout

  for file in table empty; do
    convert $file $way
    [ $code = 0 ] && grep -q '^east,1000,0,shale,' "$out" || fail "exit $code: $(cat stderr)"
  done
done

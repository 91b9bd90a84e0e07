#!/bin/sh
# Expects searches among settled peers to be complete at the delays that README.md calls safe.
set -eu
export LC_ALL=C

safe_delay=40

# Takes a seed, a delay, a file of names in the order that they join, and a file of searches.
expect_complete() {
  {
    echo join $(cat "$3")
    echo settle
    echo delay "$2"
    sed 's/$/ \&/' "$4"
  } | "$PROGRAM" --seed "$1" > out
  asked=$(wc -l < "$4")
  complete=$(awk '/: complete/ { count++ } END { print count + 0 }' out)
  if [ "$complete" -ne "$asked" ]; then
    echo "seed $1, delay $2, $3: $complete of $asked searches were complete"
    exit 1
  fi
}

seq -f n%04g 0 999 > ascending
echo nearest n0999 > farthest
expect_complete 12 $safe_delay ascending farthest

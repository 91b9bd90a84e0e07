#!/bin/sh
# Expects searches among settled peers to be complete at the delays that README.md calls safe.
set -eu
export LC_ALL=C

safe_delay=15
safe_delay_within_1000=60

# Takes a seed, a delay, a file of names in the order that they join, and a file of searches.
expect_complete() {
  {
    echo join $(cat "$3")
    echo settle
    echo delay "$2"
    sed 's/$/ \&/' "$4"
  } | "$PROGRAM" --seed "$1" > out
  asked=$(wc -l < "$4")
  complete=$(awk '/: complete/ { count++ } END { print count + 0 }' out)
  if [ "$complete" -ne "$asked" ]; then
    echo "seed $1, delay $2, $3: $complete of $asked searches were complete"
    exit 1
  fi
}

seq -f n%04g 0 999 > ascending
echo nearest n0999 > farthest
expect_complete 12 $safe_delay ascending farthest

for peers in 200 1000; do
  seq -f n%04g 0 $((peers - 1)) > ascending
  sort -r ascending > descending
  awk '{ name[NR - 1] = $0 } END { for (i = 1; i <= NR; i++) print name[i * 7919 % NR] }' \
    ascending > scattered

  # Either the entry asks for each name, or each peer asks a question of its own.
  sed 's/^/nearest /' ascending > from_entry
  paste ascending scattered | awk '{
    if (NR == 1) print "range * * from", $2
    else if (NR % 2) print "nearest", $1 "x", "from", $2
    else printf "range %s n%04d from %s\n", $1, NR + 8, $2
  }' > from_each

  for searches in from_entry from_each; do
    sed 's/$/ within 1000/' $searches > retried
    for seed in 1 2 3 4; do
      for order in ascending descending scattered; do
        expect_complete $seed $safe_delay $order $searches
        expect_complete $seed $safe_delay_within_1000 $order retried
      done
    done
  done
done

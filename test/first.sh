#!/bin/sh
# Fetches 1,000 settled peers in pages of ten at 5% loss. Expects each page to have just the right
# names, and to take about as long as a range of only those ten.
set -eu
export LC_ALL=C

awk 'BEGIN { for (i = 0; i < 1000; i++) printf "n%05d\n", (i * 7919) % 10007 }' > all
sort all > sorted

# As in README.md, a page starts at the last name of the one before, with ! added.
awk 'BEGIN { low = "*" } NR % 10 == 0 { print "range", low, "* first 10"; low = $0 "!" }' \
  sorted > pages
awk 'NR % 10 == 1 { low = $0 } NR % 10 == 0 { print "range", low, $0 }' sorted > tens

# Takes a seed and a file of searches, which have to find every peer once, in order. Prints how many
# ticks they took in all.
search() {
  {
    echo join $(cat all)
    echo settle
    echo loss 5
    sed 's/$/ within 3000/' "$2"
  } | "$PROGRAM" --seed "$1" > out
  sed -n 's/^  match //p' out | diff sorted - >&2
  [ "$(grep -c ': complete' out)" -eq "$(wc -l < "$2")" ]
  awk '$1 == "range" { ticks += $(NF - 1) } END { print ticks }' out
}

for seed in 1 2 3; do
  search $seed pages >> page_ticks
  search $seed tens >> ten_ticks
done

paste page_ticks ten_ticks | awk '
  { pages += $1; tens += $2 }
  END {
    print pages / 300 " ticks for a page, and " tens / 300 " for a range of ten"
    exit !(pages <= 1.25 * tens)
  }
'

# The largest count finds everyone.
echo 'range * * first 1000000000' > everyone
search 1 everyone

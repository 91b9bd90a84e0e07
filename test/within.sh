#!/bin/sh
# Runs 100 searches of 100 names each among 1,000 settled peers, and expects asking again to make up
# for lost messages and for crashes.
set -eu
export LC_ALL=C

# They join in no order, so every tenth of them is scattered among the names. One is the entry.
awk 'BEGIN { for (i = 0; i < 1000; i++) printf "n%05d\n", (i * 7919) % 10007 }' > all
awk 'NR % 10 == 1' all > crashed
awk 'NR % 10 != 1' all > survivors
sort all > sorted

# Takes a seed, a fault and a time limit. The searches all begin just after the fault.
search() {
  {
    echo join $(cat all)
    echo settle
    echo "$2"
    awk -v within="$3" '
      FILENAME == "sorted" { name[FNR] = $0 }
      FILENAME == "survivors" && FNR % 9 == 0 {
        print "range", name[FNR], name[FNR + 99], "from", $0, "within", within, "&"
      }
    ' sorted survivors
  } | "$PROGRAM" --seed "$1" > out
  grep -q '^settled' out
  [ "$(grep -c '^range' out)" -eq 100 ]
}

# Takes a file of the live peers, the fewest searches that may be complete, and the least percentage
# of the live peers in their ranges that they may find.
expect_at_least() {
  awk -v searches="$2" -v percent="$3" '
    FILENAME != "out" { live[$0] = 1; next }
    $1 == "range" {
      if ($6 == "complete") complete++
      for (name in live) if ($2 <= name && name <= $3) wanted++
    }
    $1 == "match" && ($2 in live) { found++ }
    END {
      print complete + 0 " complete, and " found + 0 " of " wanted " found"
      exit !(complete >= searches && 100 * found >= percent * wanted)
    }
  ' "$1" out
}

for seed in 1 2 3; do
  search $seed 'loss 5' 1500
  expect_at_least all 99 99

  search $seed "crash $(echo $(cat crashed))" 1000
  expect_at_least survivors 100 100

  search $seed "crash $(echo $(cat crashed))" 300
  expect_at_least survivors 0 99
done

#!/bin/sh
# Runs the built program, $PROGRAM, on 2,000 peers, and compares its matches with sort's.
set -eu
export LC_ALL=C

# Names of different lengths, in no order.
awk 'BEGIN { for (i = 1; i <= 2000; i++) print "n" (i * 7919) % 10007 }' > all
awk 'NR % 5 == 1' all > crashed
awk 'NR % 5 != 1' all > survivors

# Runs a script, and expects its one search to be complete and to find the names in a file.
expect_matches() {
  "$PROGRAM" script > out
  grep -q '^range .*: complete' out
  sed -n 's/^  match //p' out > found
  sort "$1" | diff - found
}

{
  echo join $(cat all)
  echo 'range * *'
} > script
expect_matches all

{
  echo join $(cat all)
  echo crash $(cat crashed)
  echo settle
  echo 'range n2 n55'
} > script
awk '$0 >= "n2" && $0 <= "n55"' survivors > wanted
expect_matches wanted

# Straight after the crash, each survivor has to be a match or inside an unsearched stretch.
{
  echo join $(cat all)
  echo crash $(cat crashed)
  echo 'range * *'
} | "$PROGRAM" > out
grep -q '^range .*: incomplete' out
awk '
  FILENAME == "out" && $1 == "match" { matched[$2] = 1 }
  FILENAME == "out" && $1 == "unsearched" {
    low[++gaps] = substr($2, 2, length($2) - 2)
    high[gaps] = substr($3, 1, length($3) - 1)
  }
  FILENAME == "crashed" && ($0 in matched) { print $0 " had crashed"; exit 1 }
  FILENAME == "survivors" && !($0 in matched) {
    for (i = 1; i <= gaps; i++) {
      if ((low[i] == "*" || low[i] <= $0) && (high[i] == "*" || $0 < high[i])) next
    }
    print $0 " was passed over"
    exit 1
  }
' out crashed survivors

# Reviews

## 2027-01-07, after `first COUNT` (07752bf)

One bug, and a small one: the answer is marked incomplete, so nobody is misled about who is there.

### Bug: searches give up at `delay 40`, with nothing lost

    { echo join $(seq -f n%04g 0 999); echo settle; echo delay 40; echo nearest n0999; } |
      tmp/main --seed 12

- **The right answer** is "complete", with `match n0999`. The peers have settled, none has failed and
  there's no loss. README.md's table, for 200 and 1,000 peers, says "Up to 40: Searches are
  complete", and warns that a far search may give up only from 60.
- **The program printed** `nearest n0999 from n0000: incomplete after 301 ticks`, and
  `unsearched (*, *)`.

It isn't a rare seed. With the last line replaced by `seq -f 'nearest n%04g &' 0 999`, 28 of the
1,000 searches give up on the default seed, and from 7 to 137 on each of seeds 1 to 20. With
`within 1000` on the default seed, none does. Here is how many of 4,000 searches gave up, over 20
seeds, with random targets and the peers joined in random order:

| Peers | `delay` | `nearest` | `range` of ten names |
|-|-|-|-|
| 200 | 30 | 0 | 0 |
| 200 | 40 | 23 | 0 |
| 1,000 | 20 | 0 | 0 |
| 1,000 | 25 | 1 | 0 |
| 1,000 | 30 | 19 | 0 |
| 1,000 | 40 | 176 | 45 |

### For the owner to decide
README.md or NOTES.md allows each of these, but they could hurt a user. `;` separates lines here.
- **Paging can skip a running peer for good, with every page "complete".** After
  `join a b c d; isolate b; settle; heal`, `range * * first 2` gives a and c. The next page starts at
  `c!`, so b is on neither. `join a c; join b &; range * * first 2` skips b too.
- **A "complete" answer can list a peer that crashed long before.**
  `join a b c; crash c; range * * within 1000 &; wait 20; crash b` lists b, 480 ticks after its crash.
- **A page costs as many messages as its whole range.** Among 10,000 peers, 1,000 pages of
  `range NAME * first 10 &` took 22 s and 450 MB, where plain ranges of ten took 4 s and 130 MB.
- **Long stretches of simulated time are slow.** Paging through 10,000 peers in tens, one page after
  another, was half done after 200 s, and plain ranges were little quicker. With only eight peers,
  `isolate hal; range * * from hal within 100000000` took 25 s, and the limit is ten times that.
- **A script with only carriage returns between its lines can do nothing, and exit with 0.**
  `join a b\rsettle\rshow\r` joins peers called settle and show. Likewise `join a b# two` joins `b#`
  and `two`, though README.md just says that `#` starts a comment.
- **A mistake on a later line drops the searches that are still running.**
  `join a b; loss 100; range * * within 50 &; crash zz` exits with 1, and never prints the search,
  though rule 7 says "exactly once".

### Tried, with no bug found
- All 16 given cases. Odd counts, options out of order, keywords and punctuation as names, control
  and Unicode characters, 10 KB names, bad arguments, and a full disk.
- 20,000 random scripts with every kind of fault, judged by a separate model: no peer passed over,
  deadlines kept, counts kept, and exact pages after the last `settle`.
- 3,000 of those without `first` print the same as the build before the ticket, and the same again
  with a count that's never reached.
- README.md's figures for `within`, also when the crashed tenth are neighbors or at either end. The
  table's word on settling and mending, at delays of 40 to 120.
- 10,000 peers: joined in either order, 99% crashed, all but one restarted, split in half, blacked
  out, and with the entry crashing as they join. One page of 49,999 among 50,000.
- 200 peers under lasting loss of up to 90%, or delays of up to 1,000: none was left out in silence.

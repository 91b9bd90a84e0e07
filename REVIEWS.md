# Reviews

## 2027-01-07, after `first COUNT` (07752bf)

One bug, and a small one: the answer is marked incomplete, so nobody is misled about who is there.

### Bug: searches give up at `delay 40`, with nothing lost

    { echo join $(seq -f n%04g 0 999); echo settle; echo delay 40; echo nearest n0999; } |
      tmp/main --seed 12

- **The right answer** is "complete", with `match n0999`. The peers have settled, none has failed and
  there's no loss. README.md's table, for 200 and 1,000 peers, says "Up to 40: Searches are
  complete", and warns that a far search may give up only from 60.
- **The program printed** `nearest n0999 from n0000: incomplete after 301 ticks`, and
  `unsearched (*, *)`.

It isn't a rare seed. With the last line replaced by `seq -f 'nearest n%04g &' 0 999`, 28 of the
1,000 searches give up on the default seed, and from 7 to 137 on each of seeds 1 to 20. With
`within 1000` on the default seed, none does. Here is how many of 4,000 searches gave up, over 20
seeds, with random targets and the peers joined in random order:

| Peers | `delay` | `nearest` | `range` of ten names |
|-|-|-|-|
| 200 | 30 | 0 | 0 |
| 200 | 40 | 23 | 0 |
| 1,000 | 20 | 0 | 0 |
| 1,000 | 25 | 1 | 0 |
| 1,000 | 30 | 19 | 0 |
| 1,000 | 40 | 176 | 45 |

### For the owner to decide
README.md or NOTES.md allows each of these, but they could hurt a user. `;` separates lines here.
- **Paging can skip a running peer for good, with every page "complete".** After
  `join a b c d; isolate b; settle; heal`, `range * * first 2` gives a and c. The next page starts at
  `c!`, so b is on neither. `join a c; join b &; range * * first 2` skips b too.
- **A "complete" answer can list a peer that crashed long before.**
  `join a b c; crash c; range * * within 1000 &; wait 20; crash b` lists b, 480 ticks after its crash.
- **A page costs as many messages as its whole range.** Among 10,000 peers, 1,000 pages of
  `range NAME * first 10 &` took 22 s and 450 MB, where plain ranges of ten took 4 s and 130 MB.
- **Long stretches of simulated time are slow.** Paging through 10,000 peers in tens, one page after
  another, was half done after 200 s, and plain ranges were little quicker. With only eight peers,
  `isolate hal; range * * from hal within 100000000` took 25 s, and the limit is ten times that.
- **A script with only carriage returns between its lines can do nothing, and exit with 0.**
  `join a b\rsettle\rshow\r` joins peers called settle and show. Likewise `join a b# two` joins `b#`
  and `two`, though README.md just says that `#` starts a comment.
- **A mistake on a later line drops the searches that are still running.**
  `join a b; loss 100; range * * within 50 &; crash zz` exits with 1, and never prints the search,
  though rule 7 says "exactly once".

### Tried, with no bug found
- All 16 given cases. Odd counts, options out of order, keywords and punctuation as names, control
  and Unicode characters, 10 KB names, bad arguments, and a full disk.
- 20,000 random scripts with every kind of fault, judged by a separate model: no peer passed over,
  deadlines kept, counts kept, and exact pages after the last `settle`.
- 3,000 of those without `first` print the same as the build before the ticket, and the same again
  with a count that's never reached.
- README.md's figures for `within`, also when the crashed tenth are neighbors or at either end. The
  table's word on settling and mending, at delays of 40 to 120.
- 10,000 peers: joined in either order, 99% crashed, all but one restarted, split in half, blacked
  out, and with the entry crashing as they join. One page of 49,999 among 50,000.
- 200 peers under lasting loss of up to 90%, or delays of up to 1,000: none was left out in silence.

## 2027-01-08, a second look at the same code (22d6db5)

No new bug. The one above, at `delay 40`, is still there.

### For the owner to decide
README.md or NOTES.md allows each of these, but they could hurt a user. `;` separates lines here.
- **A cut-off peer can vanish from "complete" answers well before README.md's "some 450 ticks".**
  `join a b c; crash b; wait 150; isolate c; wait 270; heal; range * *` is complete with just a.
  With other crashes and joins around, a cut of 230 ticks was enough, and none of 220 or less was.
  So 220 is the figure to rely on, though README.md says that it happens "from then", at 450.
- **An oldest peer that keeps dropping out stops all mending.** After `join a b c d; crash c`, repeat
  `isolate a; wait 1; heal; wait 199`. It's away for 1 tick in 200, and yet a search
  `from b within 20000` runs out with `[c, d)` unsearched.
- **A search with `within` stays at an origin that's been cut off, even with no `from`.**
  `join a b c; range * * within 5000 &; isolate a` takes all 5,000 ticks and finds only a. The same
  search, begun 600 ticks later, finds b and c in 6.
- **A "complete" `nearest` can give only a crashed peer, and not the live one.**
  `join a b d; crash d; nearest c within 2000 &; wait 20; crash b` says `below b`, 480 ticks after
  b's crash. The only peer left is a, which is the origin.
- **Ticks from 1,000 up are printed in two ways, and README.md shows neither.**
  `join a b c; loss 100; range * * within 1000; settle` prints `after 1,000 ticks` and then
  `after 5000 ticks`. A program that reads the headings could take the first for 1.
- **A long delay can use up memory.** `join a b c d e f g h; delay 1000000000; wait 10000000` took
  2.3 GB in 6 s. That grows with the wait, whose limit is 100 times as long.

### Tried, with no bug found
- About 11,000 random scripts of faults, on up to 250 peers, that end at a `delay` of 1 to 40, some
  with peers still cut off. Each settled, `show` matched a model built from the printed bits, 60
  searches with `within` were exact, and the pointers were the same some 2,800 ticks later.
- 40,000 scripts that cut a peer off for 100 to 400 ticks, among crashes and joins.
- 20,000 scripts against a model of the entry, moves, "origin crashed" and the order of printing,
  with many tied deadlines. A tenth were run twice, and printed the same.
- README.md's figures for `within`, on 400 seeds. In half, the crashed tenth were the oldest peers.
- 1,000 peers that join or run at delays of up to 3,000, or run at up to 90% loss: no flood of
  messages, and all settled within 600 ticks of the fault's end. At a lasting 30% loss, one crash
  took 20,000 ticks to mend, where NOTES.md says "over 5,000" for 150 peers.
- 10,000 peers healed from seven interleaved islands, and from one island each. 100,000 searches at
  once. A rolling restart of 200 peers. 100,000 peers, which took 140 s and 1.7 GB.
- A script by way of a link or a pipe, two joined with their byte order marks, UTF-16, the program's
  own output, closed input and output, invisible characters in names, and the extreme seeds.

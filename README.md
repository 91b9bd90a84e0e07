# skipgraph

Finds every peer between two names, or the peers nearest to a name, in a simulated skip graph whose
peers join and fail. It runs a script, and prints each search's sorted matches and any stretches of
names that the search couldn't cover.

Build it with `stet build`, which writes tmp/main. Then:

    $ tmp/main <<'END'
    join ann bob cat dan eve fay gus hal
    settle
    nearest dave
    crash cat
    range b f
    settle
    range b f
    END
    settled after 20 ticks
    nearest dave from ann: complete after 12 ticks
      below dan
      above eve
    range b f from ann: incomplete after 313 ticks
      match bob
      match eve
      unsearched [cat, eve)
    settled after 110 ticks
    range b f from ann: complete after 8 ticks
      match bob
      match dan
      match eve

Here the branch that went to cat was lost, and dan with it, so the search says that it knows nothing
from cat up to eve. A square bracket includes its name, a round one doesn't, and `*` is no limit.
Every count is in plain digits, as in `after 1 tick` and `after 1000 ticks`.

To get the best answer by a deadline, add `within`. The search then keeps trying:

    $ tmp/main <<'END'
    join ann bob cat dan eve fay gus hal
    settle
    crash cat
    range b f within 300 &
    range b f within 1000
    END
    settled after 20 ticks
    range b f from ann: incomplete after 300 ticks
      match bob
      match dan
      match eve
      unsearched [cat, dan)
    range b f from ann: complete after 456 ticks
      match bob
      match dan
      match eve

Both searches find dan on a later try, and the second lasts until cat's gap has been mended.

To fetch a page at a time, add `first`:

    $ tmp/main <<'END'
    join ann bob cat dan eve fay gus hal
    settle
    range b * first 3
    range dan! * first 3
    END
    settled after 20 ticks
    range b * first 3 from ann: complete after 9 ticks
      match bob
      match cat
      match dan
    range dan! * first 3 from ann: complete after 13 ticks
      match eve
      match fay
      match gus

A range includes LOW, so the next page starts at the last name with `!` added. No name can come
between dan and `dan!`. You've reached the end when a complete page is short, or ends with HIGH.

## Scripts
`tmp/main [SCRIPT] [--seed N]` reads a file or standard input. The same seed gives the same output.
It exits with 1 for a mistake in the script, 2 for a bad option or file, and 3 if output was lost.

A malformed line stops the script before it starts. Any other mistake, such as naming a peer that
isn't running, stops it just before that line. The searches under way run on and are printed, as at
the script's end, and then comes the message.

| Command | What it does |
|-|-|
| `join NAME...` | Starts these peers together, and waits until they're in place. A crashed name may join again. |
| `crash NAME...` | Stops them without warning. |
| `isolate NAME...` | Cuts them off from the others, though not from each other. |
| `heal` | Reconnects every isolated peer. |
| `loss PERCENT` | Loses this share of messages from now on. It starts at 0. |
| `delay TICKS` | Has each message take from 1 to this many ticks. It starts at 5. |
| `wait TICKS` | Lets time pass. |
| `settle` | Waits until the peers that aren't cut off have mended every level, and no earlier fault is about to undo that. |
| `range LOW HIGH [first COUNT] [from NAME] [within TICKS]` | Finds the peers from LOW to HIGH, including both, or just the first COUNT of them. Either end may be `*`. |
| `nearest NAME [from NAME] [within TICKS]` | Finds that peer, or else the closest one below it and above it. |
| `show [NAME...]` | Prints these peers' pointers at each level, or everyone's. |

End a `join`, `range` or `nearest` with `&` to go on without waiting, so that later lines happen in
the middle of it. A name is one word, and names are ordered by their bytes.

A line ends at a line feed, a carriage return, or a carriage return and then a line feed, and a
script may mix them. `#` starts a comment only at the start of a word, so `b#` is a name. The
comment runs to the end of its line.

Every peer is simulated on every tick, so join a large group on one line. Joining 10,000 peers,
crashing a tenth, mending and searching takes 10 to 15 seconds and 150 MB.

## Searching until a deadline
Without `within`, a search asks once, and gives up about 300 ticks after its last report. With
`within TICKS`, from 1 to 1,000,000,000:
- It asks again every 50 ticks: a range search about what's still unsearched, and a nearest search
  for its target. Reports from every try count, so a match may have crashed since it reported.
- It ends as soon as it's complete, or else exactly TICKS after it began.
- If its origin crashes and it has no `from`, it starts afresh at the entry, with the same deadline.
  Its heading names its last origin. With `from`, or no peer left, it ends as "origin crashed".

Among 1,000 peers, at least 99 in 100 searches for 100 names are complete `within 1500` at 5% loss.
Just after a tenth of the peers crash, with no loss, all are complete `within 1000`, and they find
at least 99% of the live peers `within 300`.

## Asking for the first few
With `first COUNT`, from 1 to 1,000,000,000, a range search prints at most COUNT matches:
- It's complete as soon as it has found COUNT peers and searched every name before the last of them.
  It doesn't wait for the rest of the range, or list it.
- If it finds COUNT but can't cover a stretch before the last, it gives up or runs out like any
  search, as incomplete, and lists that stretch. Peers that belong on the page may be in there, so
  ask again, or use `within`, before you go on to the next page.
- If it finds fewer, it ends just as it would without `first`.

Among 1,000 peers at 5% loss, a page of ten with `within` takes about 110 ticks on average, as does a
range of just those ten. Its first try still goes to every peer from LOW to HIGH.

## What counts as failed, and how slow the network may be
**A cut of up to 136 ticks is safe,** counting from `isolate` to `heal`. A search that should find
the peer has it as a match or inside an unsearched stretch, however the others crash and join. That
takes no loss, a `delay` of 5 or less, and a peer that has been joined and connected for the 25
ticks before. So cuts that are closer together count as one, from the first's start to the last's
end.

**A peer that's cut off for longer may count as failed,** since the others can't tell it from one
that has crashed. That takes 220 ticks without word of it, whether from a partition, heavy loss or
long delays. The silence can be over 80 ticks longer than the cut, because a peer pings only every
60 ticks before it, and every 20 after. So at the worst time, a cut of 137 ticks is enough.

Once its gap is mended, and until it has spliced itself back in, a search can be "complete" without
it, even after a `heal`. That goes for a search with `within` too, even one that began before the
peer was cut off. Mending a gap usually takes some 450 ticks, but don't rely on its taking that
long.

**The peers' timers are fixed,** and don't grow with `delay`. Nor do the 50 ticks between tries.
Among up to 1,000 settled peers, with no loss, **expect complete searches up to `delay 15`, or with
`within 1000`, up to `delay 60`.** Those limits are measured, and not guaranteed. A far search takes
many hops, so more peers or a shorter deadline may need a shorter delay. Here is how many searches
were incomplete, with a blank where that wasn't measured:

| `delay` | `within` | 200 peers, of 100,000 | 1,000 peers, of 500,000 | 10,000 peers, of 100,000 |
|-:|-|-:|-:|-:|
| 15 | none | 0 | 0 | 0 |
| 20 | none | 0 | 7 | 19 |
| 25 | none | 0 | 119 | |
| 40 | none | 697 | 18,872 | |
| 40 | 1000 | 0 | 0 | 0 |
| 60 | 1000 | 0 | 0 | 0 |
| 80 | 1000 | 0 | 11 | |
| 100 | 1000 | 0 | 617 | |

Those were nearest searches and ranges of ten names, from the entry and from random peers, with the
peers joined in ascending, descending and random order, on seeds 1 to 100. The 10,000 peers had only
nearest searches, on seeds 1 to 10. On other seeds, even 200 peers have had a search give up at 25.

Settling and mending can take a slower network. This was measured with 200 and 1,000 peers:

| `delay` | What to expect |
|-|-|
| Up to 100 | The peers settle and mend. |
| 120 | 200 peers settle, but 1,000 seldom do. |
| 150 | Nothing settles, and even a search with `within` may be incomplete. |

## How it works
- **Joining.** A newcomer's seek is routed to its place in level 0. It then walks each level to find
  the nearest peer that shares one more of its random bits (src/peer.stet).
- **Mending.** Heartbeats list the sender's neighbors. When a neighbor goes silent, a shortcut stands
  in for it, and those lists lead back to the nearest live peer (src/links.stet).
- **Searching.** Each peer divides the range among its shortcuts, and reports on its own territory
  (src/territory.stet). Whatever nobody reports on is unsearched (src/tally.stet). If the search
  has a deadline, an alarm at its origin has it ask again or end (src/deadline.stet).
- **Leases.** A peer keeps its territory by pinging the entry. To take over a gap, it bids for it
  there, and any ping for those names makes the bid start again (src/board.stet).

## What's proved, and what's tested
The proofs hold whatever messages arrive and in whatever order. Apart from those about loops and
mistakes, each is about one peer's step, and none covers the simulated network.

A peer's *cell* is the names from its own up to its right neighbor's, and for the lowest peer, all
those below it too. Its *territory* is the names that it holds a lease on, where it can vouch that
there's no other peer. Once the peers have settled, the two are the same.

**Pointers.** Every left pointer leads to a smaller name, and every right pointer to a larger one.

**Carrying a search.**
- A peer that's asked about a range passes each of its names on in exactly one branch, apart from
  those in its own cell, which it reports on. No name is both passed on and reported on.
- A report covers just the names that were asked about and are in the sender's territory. A
  territory always has its peer's own name, and never a neighbor's.
- A nearest search is passed on toward its target until it reaches a peer whose cell has it.
  Asking the next peer above the target is only tested.
- Neither a branch nor that route ever comes back to a peer, even while pointers are broken.

**Answers.**
- A range search's matches are sorted, with no duplicates and no names outside the range.
- A name in the range is unsearched exactly when no report that covers it has been recorded. So a
  lost branch is left as unsearched, and no match is inside an unsearched stretch.
- A search with `first` never has more than COUNT matches, and they're the lowest names reported.
  Once it has COUNT, its range ends at the last of them. It lists every unsearched stretch before
  that, and none after.
- A nearest search keeps just the closest name reported on each side, and just the unsearched
  stretches where a closer one could be.
- A report that reaches a running search is recorded, and counts in its answer.
- An answer is called "complete" exactly when it has no unsearched stretch.

**Deadlines.**
- While a search stays at one origin, no name becomes unsearched again. Nor does a range search drop
  a match, unless it has `first` and has found COUNT lower ones. The rules about answers hold
  however many tries it takes.
- The origin gives one answer when a search ends, and none before or after that.
- The rule that gives up after 300 silent ticks never ends a search that has a deadline.
- An alarm at the deadline ends the search, and the next alarm is never set for later than the
  deadline or the next try.
- A range search asks again only about names that are unsearched. That it asks about all of them,
  but none beyond a full page, and that a nearest search asks only for its target, are only tested.

**Leases.**
- The first peer starts with every name. After that, a territory gains a name only by a handover or
  a grant whose lease is still running. A peer keeps just its own name from its first heartbeat
  after the lease ends.
- A peer pings the entry at every heartbeat once its lease is over 40 ticks old.
- When a peer shares names out, each one is either kept or handed over once, on the same lease.
  Sending a handover again is only tested.
- The entry's board approves a bid only if the board is at least 220 ticks old, and has had nobody
  else's ping or bid for those names in the last 220. That the entry grants only the approved bids,
  and that a new entry starts a new board, are only tested.

**Mistakes.** A line that's refused as a mistake changes nothing. Spotting one is only tested.

The compiler also checks that a run uses no clock, system randomness or other input, so the script
and the seed decide its output.

These are only tested:
- **No search passes over a peer that has joined and hasn't failed,** and no name has two holders.
  The proofs about leases are the parts of that, but nothing proves that they add up to it. Random
  scripts try it at every tick, on up to 72 peers, with crashes, restarts, partitions, brief heals,
  any loss and delays of up to 3,000 ticks. They excuse a peer only if it has lost its territory
  after 160 ticks of being cut off, or of more than the usual delay or 15% loss.
- **A cut of 136 ticks hides no peer.** src/cuts.tests tries it among random crashes, joins and
  partitions of 8 peers, and at the worst time, where 137 does hide one.
- **Once the faults stop, the peers mend every level,** and searches are complete again. The same
  scripts end by comparing the pointers with a plain model of a skip graph. Another test
  checks that nothing changes once they count as settled.
- **A search ends on the tick that it's complete,** with or without `first`. Otherwise it lasts
  until its deadline, or with none, until 300 silent ticks have passed. The rule for when a search
  is over is proved, but not that the origin always follows it, or that its alarms ring on time.
- **A search with `within` is printed exactly once, and never after its deadline,** and a crash
  moves it as described above. Random scripts with all of those faults check that at every tick, and
  that such a search passes over no peer. test/within.sh checks the figures for 1,000 peers.
- **A search with `first` passes over no peer before its last match,** and prints no more than it
  should. Random scripts check that too, and test/first.sh pages through 1,000 peers.
- **Searches are complete at the two delays given above.** test/delay.sh tries 200 and 1,000 peers.
- **A partition stops just the messages that would cross it.**
- **A script that a mistake stops midway prints just what its earlier lines would alone.**
- **The three line ends are read alike, and every count is in plain digits.**
- **Reading the script, starting a search, handing each message to its rule, and printing.** The
  random scripts go in as text, and are judged by what's printed. test/run.sh tries 2,000 peers.

One thing is checked as it runs: the board panics if time goes backward or a bid has no names.

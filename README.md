# skipgraph

skipgraph simulates a directory whose peers can find everyone between two names, or the nearest to a
name, while they join and fail. The peers form a *skip graph*: a list in name order, with sparser
levels of shortcuts above it. You write a script of joins, faults and searches. For each search, the
program prints the sorted matches, and any stretches of names that it couldn't cover.

## Running it
Build it with `stet build`, which writes tmp/main. Then give it a script:

    $ tmp/main <<'END'
    join ann bob cat dan eve fay gus hal
    settle
    nearest dave
    crash cat
    range b f
    settle
    range b f
    END
    settled after 20 ticks
    nearest dave from ann: complete after 12 ticks
      below dan
      above eve
    range b f from ann: incomplete after 313 ticks
      match bob
      match eve
      unsearched [cat, eve)
    settled after 110 ticks
    range b f from ann: complete after 8 ticks
      match bob
      match dan
      match eve

A few words explain what happened:
- A *tick* is one step of simulated time.
- The *entry* is the peer that all the others know how to reach. It's the one that has been running
  longest, preferring those that aren't cut off. Here it's ann.
- A search's *origin* is the peer that starts it and collects its answer. That's the entry, unless
  the search names another with `from`.
- A search spreads from its origin in branches, and each peer that it reaches sends back a *report*,
  which covers the names where that peer can vouch that there's nobody else. What no report covers
  is *unsearched*, and a search is *complete* when nothing that could change its answer is.

In the example, the branch that went to cat was lost, and dan with it. So that search knows nothing
from cat up to eve. A square bracket includes its name, a round one doesn't, and `*` is no limit.
Once the peers have mended the gap, the same search is complete.

## Writing a script
`tmp/main [SCRIPT] [--seed N]` reads a file or standard input. The same seed gives the same output.
It exits with 1 for a mistake in the script, 2 for a bad option or file, and 3 if output was lost.

| Command | What it does |
|-|-|
| `join NAME...` | Starts these peers together, and waits until they're in place. A crashed name may join again. |
| `crash NAME...` | Stops them without warning. |
| `isolate NAME...` | Cuts them off from the others, though not from each other. |
| `heal` | Reconnects every isolated peer. |
| `loss PERCENT` | Loses this share of messages from now on. It starts at 0. |
| `delay TICKS` | Has each message take from 1 to this many ticks. It starts at 5. |
| `wait TICKS` | Lets time pass. |
| `settle` | Waits until the peers that aren't cut off have mended every level, and no earlier fault is about to undo that. |
| `range LOW HIGH [first COUNT] [from NAME] [within TICKS]` | Finds the peers from LOW to HIGH, including both. Either end may be `*`. |
| `nearest NAME [from NAME] [within TICKS]` | Finds that peer, or else the closest one below it and above it. |
| `show [NAME...]` | Prints these peers' pointers at each level, or everyone's. |

End a `join`, `range` or `nearest` with `&` to go on without waiting, so that later lines happen in
the middle of it. The script's end waits for every search. A name is one word, and names are ordered
by their bytes. A `#` at the start of a word begins a comment. A line may end in LF, CR or CR LF.

A malformed line stops the script before it starts. Any other mistake, such as naming a peer that
isn't running, stops it just before that line, once the searches under way have been printed.

A search ends as soon as it's complete. By default it asks once, and gives up about 300 ticks after
its last report. Two options change that, and each takes a number from 1 to 1,000,000,000:
- **`within TICKS` sets a deadline,** at which the search ends with what it has. Until then it asks
  again every 50 ticks: a range search about what's still unsearched, and a nearest search for its
  target. If its origin crashes, it starts afresh at the entry, with the same deadline, and its
  heading names its last origin. With `from`, or with no peer left, it ends as "origin crashed"
  instead, as a search without `within` does.
- **`first COUNT` asks for a page** of the lowest COUNT names. Once the search has found that many,
  it doesn't wait for, ask again about or list anything after the last. An incomplete page may lack
  names that belong on it, so ask again before you go on. The next page starts at the last name with
  `!` added, as in `range dan! * first 3`, since no name can come between dan and `dan!`. You've
  reached the end when a complete page is short, or ends with HIGH.

## Limits
**A cut of up to 136 ticks is safe,** counting from `isolate` to `heal`. A search that should find
the peer has it as a match or inside an unsearched stretch, however the others crash and join. That
takes no loss, a `delay` of 5 or less, and a peer that has been joined and connected for the 25
ticks before. Cuts that are closer together count as one, from the first's start to the last's end.

A peer that's cut off for longer, or silenced by heavy loss or long delays, may count as *failed*.
The others then mend its gap, which usually takes some 450 ticks but can be much sooner. Until it
has spliced itself back in, a search can be complete without it, even one that began before the cut.

**Expect complete searches up to `delay 15`, or with `within 1000`, up to `delay 60`.** That holds
for up to 1,000 settled peers with no loss, and it's measured, not guaranteed. The peers' timers
don't grow with `delay`, so more peers or a shorter deadline may need a shorter one. Of 500,000
searches among 1,000 peers, 7 gave up at `delay 20`, and with `within 1000`, 11 ran out at
`delay 80`. That many peers settle and mend up to `delay 100`, but seldom at 120.

A complete answer can be out of date:
- Paging just after `heal`, or during `join ... &`, can skip a peer, since any search can miss one
  that isn't in place yet. After `heal`, a `settle` first avoids that.
- A complete search with `within` can name a peer that has since crashed, because reports from every
  try count.

Some faults hold things up for as long as they last:
- A search with `within` stays at an origin that's cut off. Only a crash moves it.
- An oldest peer that keeps dropping out stops all mending, because the wait to take over a gap
  starts again whenever the entry changes.

Some scripts cost more than you might expect:
- A page's first try costs as many messages as its whole range.
- Every peer is simulated all the time, so join a large group on one line. Joining 10,000 peers,
  crashing a tenth, mending and searching takes 10 to 15 seconds and 150 MB.
- Long waits are slow, and take much memory at a huge `delay`. With eight peers, 100,000,000 ticks
  take 25 to 50 seconds, and at the largest `delay`, a tenth of that wait takes over 2 GB.

## How it works
Each peer follows the rules that begin in src/peer.stet, and src/network.stet carries its messages.
NOTES.md has the rules that must always hold, and the fine points that this page leaves out.
- **Linking.** A newcomer is routed to its place in the full list, and then walks each level to find
  the nearest peer that shares one more of its random bits. When a neighbor's heartbeats stop, a
  shortcut stands in for it, and leads back to the nearest live peer (src/linking.stet).
- **Leases.** A peer's *cell* is the names from its own up to its right neighbor's, and for the
  lowest peer, all those below it too. Its *territory* is the names that it can vouch for, which
  are the same once the peers have settled. It holds them on a lease, which it renews by pinging the
  entry. To take over a gap, it bids on the entry's board (src/leases.stet and src/board.stet).
- **Searching.** Each peer divides the range among its neighbors, and reports on its own territory
  (src/relay.stet). The origin takes the reports in, and ends the search (src/origin.stet).

## What's proved
The proofs hold whatever messages arrive and in whatever order. Apart from those about loops and
mistakes, each is about one peer's step, and none covers the simulated network.
- **Pointers.** Every left pointer leads to a smaller name, and every right pointer to a larger one.
- **Branches.** A peer that's asked about a range reports on the names in its cell, and passes each
  of the others on in exactly one branch. A report covers just the names that were asked about and
  are in the sender's territory, which always has its own name and never a neighbor's.
- **Routes.** A nearest search is passed on toward its target until it reaches a peer whose cell has
  it. Neither that route nor a branch ever loops, even while pointers are broken.
- **Answers.** A range search's matches are sorted, with no duplicates and no names outside the
  range. A report that reaches a running search counts in its answer, and a name in the range is
  unsearched exactly when no such report covers it. So a lost branch is left as unsearched, and no
  match is. An answer is called "complete" exactly when it has no unsearched stretch.
- **Pages and nearest names.** A page has the lowest names reported, and never more than COUNT. Once
  it's full, it lists every unsearched stretch before its last match, and none after. A nearest
  search keeps just the closest name reported on each side, and the stretches that could hide a
  closer one.
- **Asking again.** A range search asks again only about unsearched names. While a search stays at
  one origin, no name becomes unsearched again, and a range search drops a match only when COUNT
  lower ones fill its page.
- **Ending.** The origin gives one answer when a search ends, and none before or after. Silence never
  ends a search that has a deadline. The origin's alarm ends it at the deadline, and is never set
  for later than that or the next try.
- **Territories.** After the first peer starts with every name, a territory gains a name only by a
  handover or a grant whose lease is still running. When a peer shares names out, each is either
  kept or handed over once, on the same lease. A peer pings at every heartbeat once its lease is
  over 40 ticks old, and keeps just its own name from its first heartbeat after the lease ends.
- **Bids.** A board approves a bid only if the board is at least 220 ticks old, and has had nobody
  else's ping or bid for those names in the last 220.
- **Mistakes.** A line that's refused as a mistake changes nothing.

The compiler also checks that a run uses no clock, system randomness or other input. One thing is
checked as it runs: the board panics if a ping or a bid goes back in time, or a bid has no names.

## What's only tested
- **No search passes over a peer that has joined and hasn't failed,** and no name has two holders.
  The proofs about territories and bids are the parts of that, but nothing proves that they add up
  to it. Random scripts try it on up to 72 peers, with every kind of search and fault
  (src/churn.tests). They excuse a peer only if it has lost its territory after 160 ticks of being
  cut off, or of more than the usual delay or 15% loss.
- **Once the faults stop, the peers mend every level,** and searches are complete again. Those
  scripts end by comparing the pointers with a plain model of a skip graph. Another test checks that
  nothing changes once the peers count as settled.
- **A search ends on time and is printed once,** and a crash moves it as described above. The rule
  for when it's over is proved, but not that the origin always follows it, or that alarms ring on
  time.
- **The safe cut and the safe delays hold.** src/cuts.tests tries the cut among random faults, and at
  the worst time, where 137 ticks do hide a peer. test/delay.sh tries 200 and 1,000 peers.
- **Asking again makes up for faults.** Among 1,000 peers, at least 99 in 100 searches for 100 names
  are complete `within 1500` at 5% loss. Just after a tenth of the peers crash, with no loss, all are
  complete `within 1000`, and they find at least 99% of the live peers `within 300` (test/within.sh).
  test/first.sh pages through 1,000 peers, and test/run.sh searches 2,000.
- **The steps around the proved rules are right.** A nearest search also asks the peer above its
  target, and asks again only for the target. A range search asks again about all that its answer
  lists as unsearched, and nothing beyond a full page. A handover is sent again on the same lease.
  The entry grants only approved bids, and a new entry starts a new board.
- **The command does what this page says.** That covers reading a script, spotting its mistakes,
  starting a search, delivering each message to its rule or stopping it at a cut, and printing.

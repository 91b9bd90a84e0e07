# Notes

## Open questions about the spec
- **Is a safe cut of 136 ticks long enough?** A peer can count as failed after 220 ticks, but those
  are ticks of silence, and a cut of 137 can cause that. Making 200 or 220 safe would take other
  timers, which would change what scripts print. So the timers stay, and README.md gives 136.

## Rules that must always hold
1. Every left pointer leads to a smaller name, and every right pointer to a larger one.
2. Results are sorted, and have no duplicates and no names outside the range.
3. A search that loses a branch reports that branch's interval as unsearched.
4. A search never passes over a peer in silence: one that has joined, and hasn't failed, is among
   the matches or inside an unsearched stretch. Partitions that heal or shift within a few ticks
   are no excuse. To that end, no name is ever in the territories of two peers that have joined.
5. Once the faults stop, the peers mend every level, and searches are complete again.
6. The same script and seed always give the same output.
7. A search with `within` is printed exactly once, and never later than its deadline.
8. Asking again never loses ground. While a search stays at one origin, no name goes back to being
   unsearched, and a range search drops no match that's still in its range (see rule 10).
9. Rules 2 and 4 hold however many tries a search takes. It has to account for the peers that had
   joined when it first began.
10. A search with `first` never prints more than COUNT matches, and they're the lowest that it found.
    Once it has found COUNT, its range ends at the last of those, for rules 3, 4 and 8 too.
11. A script that a mistake stops midway prints on standard output exactly what the lines before the
    mistake would print alone.
12. A script's output is the same whichever of the three line ends it uses, and every count in it is
    in plain digits.
13. A peer that's cut off for no more than 136 ticks is never passed over in silence, even among
    other crashes and joins. That takes no loss, a `delay` of 5 or less, and a peer that has been
    joined and connected for the 25 ticks before.

## Other rules
- A search starts at the entry, unless it says `from`, and ends on the tick that it's complete.
- Without `within`, it's never retried, and gives up about 300 ticks after its last report.
- With `within`, it asks again at 50, 100, 150... ticks after it began: a range search about the
  stretches that are still unsearched, and a nearest search for its target. Silence doesn't end it.
- Reports from every try count, however late. A match stays though that peer crashes afterward,
  unless a nearest search finds a closer one.
- A search with `first` is sent to its whole range, and any report puts off giving up. Once it has
  found COUNT, it asks again only about the stretches before the last of them.
- A full page is complete only once nothing before its last match is unsearched. Until then, a
  lower name pushes that match off it. If the search gives up or runs out, it lists the lowest COUNT
  and the unsearched stretches before the last of them, but none after it.
- A search runs out exactly `within` ticks after it began. That tick's reports count, and so does
  what the origin itself can vouch for, if a try is due then.
- If a search's origin crashes, its whole range is printed as unsearched. But one with `within` and
  no `from` moves to the entry, if there's one once the whole `crash` line is done. It starts afresh
  there at once, on its first timetable, and is printed with its last origin. Only a crash moves it.
- Searches are printed in the order that they end, and the script's end waits for them all. Those
  whose deadlines fall on one tick are printed in the order that they began, after any that the
  tick's reports complete, and any without `within` that give up then.
- Names have an order but no distance. So `nearest` gives the name itself if a peer has it, and
  otherwise the closest name on each side.
- There is one entry address, as a DNS record would give. It leads to the peer that has been running
  longest, preferring those that aren't cut off. A peer is told when it starts to lead there.
- A peer counts as failed once the neighbor that would take its place hasn't heard it for 160 ticks,
  and the entry hasn't had its ping for 220, whether the cause is a crash, a partition, heavy loss
  or long delays. Its gap may be mended at once, though it usually takes some 450 ticks of silence.
  Then no search finds it or reports its name as unsearched, with or without `within`, until it has
  spliced itself back in.
- Those 220 ticks run from its last ping, which may have been sent 64 ticks before a cut. The last
  ping that's sure to be in time is sent 200 ticks after that one. That gives rule 13 its 136.
- The peers' timers are fixed, and don't grow with `delay`.
- A peer needs 12 seeks in a row to find it in place before it takes a gap over, however long loss
  makes that take. With 150 peers, it can be 1,000 to 2,000 ticks at 15% loss, and over 5,000 at
  30%. Searches report the gap meanwhile.
- A message counts as a sign of life however late it is. After `delay 10000`, a crashed peer's old
  messages can keep its stretch unsearched for that long.
- A peer that hasn't joined yet may be missing from a complete search.
- A peer that can't reach the entry for 200 ticks vouches only for its own name, until it's sure of
  its place again. So searches among isolated peers report the stretches between them as unsearched.
  The entry's pings to itself can be lost or late too.
- A peer only takes over names once nobody else has spoken for them at the entry for 220 ticks. That
  wait starts again if the entry changes, so nothing is taken over while it keeps changing.
- The peers share one clock, so a lease that's handed over runs out at the same time for both.
- `join` and `settle` give up after 5,000 ticks, say so, and let the script go on.
- `settle` also waits while a link or a lease is within 30 ticks of running out, or a message that
  speaks for a failed peer is due within 5,000 ticks. So with no loss and the usual delay, what has
  settled stays that way until the next fault or join, or until a still later message arrives.
- A peer draws new bits each time it joins, and starts out connected even if its name was isolated.
- The network loses, delays and reorders messages, but doesn't duplicate or alter them.
- A partition stops a message only if its two ends are apart when it's due, wherever they were when
  it was sent.
- A tab or a form feed counts as a space.
- A name can't be `*` or `&`, begin with `#`, or have a control character.
- A malformed line, or a range whose ends are reversed, stops the script before it starts. Naming a
  peer that isn't running, or joining one that is, stops it at that line.
- If output is lost while the searches before a mistake are being printed, the exit code and any
  message are those for lost output, and not for the mistake.
- `wait`, `delay` and `within` take at most 1,000,000,000 ticks.

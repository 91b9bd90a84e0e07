# Notes

## Rules that must always hold
1. Every left pointer leads to a smaller name, and every right pointer to a larger one.
2. A search's matches are sorted, with no duplicates and no names outside its range, however many
   tries it takes. With `first`, they're the lowest that it found, and never more than COUNT. Once
   it has found COUNT, its range ends at the last of them.
3. A search that loses a branch lists that branch's part of its range as unsearched.
4. A search never passes over a peer in silence, however many tries it takes. A peer in its range
   that had joined when it first began, and hasn't failed, is among the matches or inside an
   unsearched stretch. To that end, no name is ever in the territories of two peers that have joined.
   Partitions that heal or shift within a few ticks are no excuse. Nor is a cut of up to 136 ticks,
   even among other crashes and joins, given no loss, a `delay` of 5 or less, and a peer that has
   been joined and connected for the 25 ticks before.
5. Once the faults stop, the peers mend every level, and searches are complete again.
6. The same script and seed always give the same output, whichever line ends the script uses.
7. A search with `within` is printed exactly once, and never later than its deadline.
8. Asking again never loses ground. While a search stays at one origin, no name goes back to being
   unsearched, and a range search drops no match that's still in its range.
9. A script that a mistake stops midway prints on standard output exactly what the lines before the
   mistake would print alone.
10. Every count in the output is in plain digits.

## Other rules

### Searches
- A report counts however many tries late it is.
- Any report puts off giving up, even one from beyond a full page.
- A report that arrives on the deadline's tick counts. So does what the origin itself can vouch for,
  if a try is due then.
- A search that ends as "origin crashed" lists its whole range as unsearched.
- A search moves to the entry only once the whole `crash` line is done. It asks from there at once,
  and then keeps to the timetable that it began with.
- Searches are printed in the order that they end. Those whose deadlines fall on one tick are printed
  in the order that they began, after any that the tick's reports complete, and any without `within`
  that give up then.

### Failing and mending
- A peer counts as failed only once the neighbor that would take its place hasn't heard it for 160
  ticks, and the entry hasn't had its ping for 220.
- Those 220 ticks run from its last ping, which may have been sent 64 ticks before a cut. The last
  ping that's sure to be in time is sent 200 ticks after that one. That gives rule 4 its 136.
- A peer takes over names only once nobody else has spoken for them at the entry for 220 ticks. That
  wait starts again if the entry changes.
- It also needs 12 seeks in a row to find it in place, however long loss makes that take. With 150
  peers, it can be 1,000 to 2,000 ticks at 15% loss, and over 5,000 at 30%. Searches list the gap as
  unsearched meanwhile.
- A message counts as a sign of life however late it is. After `delay 10000`, a crashed peer's old
  messages can keep its stretch unsearched for that long.
- A peer that can't reach the entry for 200 ticks vouches only for its own name, until it's sure of
  its place again. So searches among isolated peers list the stretches between them as unsearched.
  The entry's pings to itself can be lost or late too.

### The network
- The entry has one address, as a DNS record would give. A peer is told when that starts to lead to it.
- The peers share one clock, so a lease that's handed over runs out at the same time for both.
- A peer draws new bits each time it joins, and starts out connected even if its name was isolated.
- The network loses, delays and reorders messages, but doesn't duplicate or alter them.
- A partition stops a message only if its two ends are apart when it's due, wherever they were when
  it was sent.

### Scripts
- `join` and `settle` give up after 5,000 ticks, say so, and let the script go on.
- `settle` also waits while a link or a lease is within 30 ticks of running out, or a message that
  speaks for a failed peer is due within 5,000 ticks. So with no loss and the usual delay, what has
  settled stays that way until the next fault or join, or until a still later message arrives.
- `wait` and `delay` take at most 1,000,000,000 ticks.
- A tab or a form feed counts as a space.
- A name can't be `*` or `&`, begin with `#`, or have a control character.
- A range whose ends are reversed is a malformed line. Joining a peer that's running is a mistake
  that stops the script at that line.
- If output is lost while the searches before a mistake are being printed, the exit code and any
  message are those for lost output, and not for the mistake.

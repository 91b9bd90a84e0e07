# Notes

## Open questions about the spec
- **Does a search have to account for a peer that is cut off but alive?** The others can't tell it
  from one that crashed, and they have to mend the gap that a crash leaves. So a peer counts as
  failed once the neighbor that would take its place hasn't heard it for 160 ticks, and the entry
  hasn't had its ping for 220, whether the cause is a crash, a partition, heavy loss or long delays.
  By then it has given its territory up. Once the gap is mended, some 450 ticks after it fell silent,
  searches neither list it nor report its name as unsearched, until it has spliced itself back in.
  So a search straight after a `heal` can be "complete" without it. The alternative is never to take
  a gap over, which would leave a stretch unsearched after every crash.
- **What is the nearest name?** Names have an order but no distance. The search gives the name
  itself if a peer has it, and otherwise the closest name on each side.
- **How does a peer find the overlay?** There is one entry address, as a DNS record would give. It
  leads to the peer that has been running longest, preferring those that aren't cut off. A peer is
  told when the address starts to lead to it. Rule 4 needs that, since a turn as the entry can be too
  brief for anyone else to notice.
- **How slow may the network be?** The peers' timers are fixed, and don't grow with `delay`. With 200
  peers and no loss, a far `nearest` often gives up at `delay 80`, since nobody reports on its way,
  and nothing settles at `delay 150`. Timers that grew with it would also notice crashes later.
- **How quickly must a gap mend while loss lasts?** A peer needs 12 seeks to get through first. With
  150 peers, that can take 1,000 to 2,000 ticks at 15% loss, and over 5,000 at 30%. Searches report
  the gap meanwhile. Asking for fewer would be quicker, but likelier to write off a live peer.
- **Should a very late message count as a sign of life?** It does. After `delay 10000`, a crashed
  peer's old messages can keep its stretch unsearched for that long. Ignoring them would mend it
  sooner, but would also write off peers that are only slow.

## Rules that must always hold
1. Every left pointer leads to a smaller name, and every right pointer to a larger one.
2. Results are sorted, and have no duplicates and no names outside the range.
3. A search that loses a branch reports that branch's interval as unsearched.
4. A search never passes over a peer in silence: one that has joined, and hasn't failed, is among
   the matches or inside an unsearched stretch. Partitions that heal or shift within a few ticks
   are no excuse. To that end, no name is ever in the territories of two peers that have joined.
5. Once the faults stop, the peers mend every level, and searches are complete again.
6. The same script and seed always give the same output.

## Other rules
- A search is never retried. It ends when it has covered its range, or about 300 ticks after its last
  report. It starts at the entry, unless it says `from`.
- If a search's origin crashes, its whole range is printed as unsearched.
- Searches are printed in the order that they end, and the script's end waits for them all.
- A peer that hasn't joined yet may be missing from a complete search.
- A peer that can't reach the entry for 200 ticks vouches only for its own name, until it's sure of
  its place again. So searches among isolated peers report the stretches between them as unsearched.
  The entry's pings to itself can be lost or late too.
- A peer only takes over names once nobody else has spoken for them at the entry for 220 ticks. That
  wait starts again if the entry changes, so nothing is taken over while it keeps changing.
- The peers share one clock, so a lease that's handed over runs out at the same time for both.
- `join` and `settle` give up after 5,000 ticks, say so, and let the script go on.
- `settle` also waits while a link or a lease is within 30 ticks of running out, or a message that
  speaks for a failed peer is due within 5,000 ticks. So with no loss and the usual delay, what has
  settled stays that way until the next fault or join, or until a still later message arrives.
- A peer draws new bits each time it joins, and starts out connected even if its name was isolated.
- The network loses, delays and reorders messages, but doesn't duplicate or alter them.
- A partition stops a message only if its two ends are apart when it's due, wherever they were when
  it was sent.
- Only a line feed ends a line. A lone carriage return or a form feed counts as a space.
- A name can't be `*` or `&`, begin with `#`, or have a control character.
- A malformed line, or a range whose ends are reversed, stops the script before it starts. Naming a
  peer that isn't running, or joining one that is, stops it at that line.
- `wait` and `delay` take at most 1,000,000,000 ticks.

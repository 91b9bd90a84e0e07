# Notes

## Open questions about the spec
- **Does a search have to account for a peer that is cut off but alive?** The others can't tell it
  from one that crashed, and they have to mend the gap that a crash leaves. So a peer that stays
  silent counts as failed, and once the gap is mended, searches neither list it nor report its name
  as unsearched, until it has spliced itself back in.
- **What is the nearest name?** Names have an order but no distance. The search gives the name
  itself if a peer has it, and otherwise the closest name on each side.
- **How does a peer find the overlay?** There is one entry address, as a DNS record would give. It
  leads to the peer that has been running longest, preferring those that aren't cut off.

## Rules that must always hold
1. Every left pointer leads to a smaller name, and every right pointer to a larger one.
2. Results are sorted, and have no duplicates and no names outside the range.
3. A search that loses a branch reports that branch's interval as unsearched.
4. A search never passes over a peer in silence: one that has joined, and hasn't failed, is among
   the matches or inside an unsearched stretch.
5. Once the faults stop, the peers mend every level, and searches are complete again.
6. The same script and seed always give the same output.

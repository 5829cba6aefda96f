# Notes

## Open questions
- **What does "never overwritten" cover?** We take it to mean that a pinned cell always shows its
  landmark, on dry land, whatever would have been generated there. Rivers go around it where they
  can. Roads lead to it.
- **What is a supply route?** The spec doesn't say. We take it to be the road from a fort or a
  landmark to the nearest river town, and the river from each town down to its mouth.

## Rules that must always hold
1. A patch is the same whichever patches were asked for before it.
2. Every river, road or supply route that leaves a patch enters its neighbor at the matching cell.
3. A river never flows uphill, within a patch or between two.
4. A pinned landmark is never overwritten.
5. A reply is a whole patch in one packet, and is never larger than its request.
6. A river runs on until it reaches a sea or a lake, and every town stands where rivers join.

## Other rules
- A landmark that's pinned at sea gets an island of one cell.

# Notes

## Open questions
- **What does "never overwritten" cover?** We take it to mean that a pinned cell always shows its
  landmark, and is never sea or lake, whatever would have been generated there. Roads lead to it.
  A river goes around it within a patch, but a block or a wall of landmarks can leave it no way (see
  below). Planning the basin's rivers around those would redraw the maps that have them.
- **What is a supply route?** The spec doesn't say. We take it to be the road from a fort or a
  landmark to the nearest river town, and the river from each town down to its mouth. A landmark
  that has taken a town's place counts as that town. About one fort in ten has no town to supply it
  in its own basin. Should it be supplied over its pass?
- **Should each editor get a share of the server?** The spec doesn't say. Requests are taken as they
  come, so one editor that keeps asking too fast shuts out the rest. A limit for each sender would
  stop that, but would slow editors that share an address, and a forged address would get past it.

## Rules that must always hold
1. A patch is the same whichever patches were asked for before it.
2. Every river, road or supply route that leaves a patch enters its neighbor at the matching cell.
3. A river never flows uphill, within a patch or between two.
4. A pinned landmark is never overwritten.
5. Every patch can be made. A reply is the whole patch that was asked for, in one packet, and is
   never larger than its request.
6. A river runs on until it reaches a sea or a lake (unless landmarks cover all of that), and every
   town stands where rivers join.

## Other rules
- A landmark that's pinned at sea gets an island of one cell.
- A river passes through a pinned cell only where landmarks block every crossing on a side, or every
  way from the cell at which it enters a patch to where it leaves or ends. The landmark stays. A
  spring is never walled off from where its river leaves the patch. If landmarks cover a river's
  whole lake, the river ends at one of them.
- A patch has at most one settlement, at the last junction before its river leaves. So there's none
  in a patch where rivers end. Pinning a landmark on a settlement moves the junction aside, and the
  settlement with it. The landmark only takes its place if the rivers have to join there.
- Roads join all of a basin's settlements, forts and landmarks. One road crosses the lowest dry pass
  into each neighboring basin, with a fort on each side, unless landmarks leave no room for one. A
  road over water is a ferry. A landmark that's the only site in its basin has no road.
- Supply routes stay within their basin. A fort or a landmark in a basin with no town has none. The
  nearest town is the one that's the fewest patches away by road, which may not be the fewest cells.
- A basin's plan finds the coast from seven cells of each patch. So a river can run along the shore,
  or out on a spit of its own making, before it ends.
- Farmland, and the greener land beside a river, stop at the edge of their patch.
- A river never leaves its basin. One that has no coast drains to a lake. A piece of a basin
  that is cut off from the rest has rivers and roads of its own.
- The map goes on past the last patch that can be asked for, so a river or a road may lead off it.

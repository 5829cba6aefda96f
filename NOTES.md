# Notes

## Rules that must always hold
1. A patch or a tile is the same whatever was asked for before it, and whichever sheet a tile is in.
2. Every river, road or supply route that leaves a cell or a tile enters its neighbor on the map
   from the matching side, whether they're in one patch or sheet, or in two.
3. A river never flows uphill, within a patch or between two. It runs on until it reaches a sea or a
   lake, unless landmarks cover all of that.
4. Every town stands where rivers join.
5. A pinned landmark is never overwritten. Its cell always shows it, and is never sea or lake. A
   tile that covers a landmark shows one, at every zoom.
6. Every patch and sheet can be made. A reply has every cell or tile of the patch or sheet that was
   asked for, in one packet, and is never larger than its request, names included.
7. Zooming in never proves a tile wrong. Every site and crossing that it shows is in its patches.
8. A name that an editor gets is whole, and is the one that the file gives to the landmark on that
   cell, for that seed. Naming or renaming a landmark changes no cell and no tile.
9. The server warns of a name, or counts it among the others, exactly when the largest request
   doesn't get it.
10. At a scale of 2 or more, a picture shows every river, road and supply route that its replies
    have, unless a mark or another line covers it.

## Other rules
- A river never leaves its basin. One that has no coast drains to a lake. A piece of a basin that is
  cut off from the rest has rivers and roads of its own.
- A basin's plan finds the coast from seven cells of each patch. So one wet cell can count as a
  coast, and a river can run along the shore, or out on a spit of its own making, before it ends.
- A landmark that's pinned at sea gets an island of one cell.
- A river passes through a pinned cell only where landmarks block every crossing on a side, or every
  way from the cell at which it enters a patch to where it leaves or ends. A spring is never walled
  off from where its river leaves the patch. If landmarks cover a river's whole lake, the river ends
  at one of them. A basin's rivers aren't planned around large landmarks.
- A patch has at most one settlement, at the last junction before its river leaves. So there's none
  in a patch where rivers end. Pinning a landmark on a settlement moves the junction aside, and the
  settlement with it. The landmark only takes its place if the rivers have to join there, and then
  it counts as that town for supplies.
- Roads join all of a basin's settlements, forts and landmarks. One road crosses the lowest dry pass
  into each neighboring basin, with a fort on each side, unless landmarks leave no room for one. A
  road over water is a ferry, however long. A landmark that's the only site in its basin has no
  road.
- A supply route is the road from a fort or a landmark to the nearest river town, and the river from
  each town down to its mouth. The nearest town is the one that's the fewest patches away by road,
  which may not be the fewest cells. Supply routes never cross a pass, so a fort or a landmark in a
  basin with no town has none.
- Farmland, and the greener land beside a river, stop at the edge of their patch.
- The map goes on past the last patch that can be asked for, so a river or a road may lead off it.
- A tile's width is that of its river just after it has left, so it counts the rain that falls on
  the tile's last patch. The river's last cells within the tile are usually a little narrower.
- With up to a few hundred landmarks, a sheet at any zoom comes sooner than 50 patches that are
  asked for one after another.
- A name that's only spaces is still a name, since names aren't trimmed or normalized.
- Even a name that never fits in a reply counts toward its seed's stamp. A stamp has 32 bits, so
  about one change in four billion leaves it the same.
- Zoomed out at a scale below 5, a supply route's dash is one dot. Below 3, dashes may touch.

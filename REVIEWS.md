# Reviews

## 2027-01-07, after names were added
**I found no bug.** I tried these on the built server:
- 88,000 patches and 117,000 tiles, from many seeds and out to the map's corners. A million landmarks
  were pinned on towns, forts, springs, mouths, crossings, lakes and shores, in rings around those,
  and in crowds. I checked edges, heights, landmarks, names, river mouths, towns, dead ends and
  supplies on the bytes, and each tile's site and land against its patches.
- About 65 odd files, with escapes, bad UTF-8, repeated and unknown keys, numbers at their limits, a
  file cut short, a folder, and a million named landmarks. Each was honored, or refused with exit 2.
- The ticket's cases 1 and 2 and case 5's stamps, packets of 0 to 65,507 bytes, false tags, IPv6, 12
  editors at once, a second server on the port, and a restart during a fetch.
- Pictures at the map's corners and at scales from 2 to 900. At each of 100 places, a sheet at zoom 2
  came sooner than 50 patches.

### For the owner to decide
These could hurt a user, worst first. README.md or NOTES.md names all but the last.
1. **Names go missing with no warning.** Pin 12 towers in one patch, each with a name of 25 bytes
   such as "Watchtower 09 of the Wall". The server starts without a word, and a request of 1,500
   bytes gets 10 names. The client gives `None` for the other two, as it does for an unnamed
   landmark, and no request can get them. Two names of 146 bytes are enough to lose one. The ticket
   has a reply carry its patch's names, so either it or rule 5 has to give. This is the open
   question in NOTES.md.
2. **One sender can shut out everyone else.** After a burst of 3,000 `ZM2?` requests, another
   editor's fetch of one patch gave up after 10 s, and the server took 36 s to catch up. The ticket
   says that having no limit stands.
3. **A few landmarks can put a river through one of them.** In seed 10, pin (-183, 137), (-185, 137),
   (-184, 136) and (-183, 136). The river still enters that patch at (-184, 137), and runs through
   (-183, 136), though the side has other crossings that are free. It also ran through 5 of 25
   blocks of 37 landmarks that I pinned on rivers. The landmarks stay.
4. **Some forts have no supplies.** With no landmarks, seed 10's forts at (47, 146) and (172, 146)
   have no supply route. They were 2 of the 23 in that area.
5. **The example client doesn't wait for a slow restart.** Stop the server during a fetch, and start
   it 3 s later. The fetch ends with `ConnectionRefusedError` after 2 s, though it waits 10 s for
   a server that's silent. After a gap of 1 s, it recovers with the new stamp. A restart is the only
   way to change the landmarks.

## 2027-01-07, a second look
**I found two bugs, both in using the programs in editor/.** No reply that I checked broke a rule.
I looked where the review above didn't:
- The pixels of pictures of cells, against the cells that they were drawn from, at five scales.
- Up to 12 copies of draw.py at once, and a fetch through a relay that loses, repeats and reorders.
- 40,960 patches with no landmarks, from ten seeds. I checked that each pass is the lowest, that
  roads and supplies reach each fort, and how long ferries and spits get. I also looked at the water
  that rivers end in, at cliffs on patches' edges, and at how far one landmark's changes reach.
- A file from a pipe or a link, one replaced while in use, two files, names that look like JSON or
  variables, and 300,000 seeds. Memory over 11,000 requests, and stopping a busy server.

### Bugs
1. **A picture of cells leaves out stretches of supply routes, rivers and roads, with no warning.**
   - Input: README.md's first example. Start the server with editor/landmarks.json, and run
     `editor/draw.py 127.0.0.1:7400 map.png --seed 10 --patch -1 4`.
   - Right answer: the replies have a supply route on every step from (14, 74) to (23, 74), so it
     should be orange there, as it is on both sides. A designer reads from the picture whether a
     garrison is supplied and whether routes meet, which is what SPEC.md is about.
   - What it did: that stretch, at x = 948 to 1020 and y = 792, is plain brown like a road with no
     supplies, so the route looks cut. Of the 788 steps of supply route that I checked, 111 aren't
     drawn. Nor are 5 steps of river, such as those from (-42, 44) to (-40, 44). With `--scale 4`,
     280 of 2,346 steps of road are missing too, such as the 13 east of (-122, 135), and 242 of
     4,046 steps of river. Every missing step runs east and west. Scales 6 and 10 also lose some,
     and 12 lost none.
2. **If ten designers draw a zoomed-out picture at once, none of them gets it.**
   - Input: start ten copies of `editor/draw.py 127.0.0.1:7400 N.png --seed 10 --patch -1 4 --zoom 2`
     together, against an idle server. All ran on one machine with 4 cores.
   - Right answer: ten pictures. Each needs 69 sheets, which the server makes in 1.2 s, so it's about
     12 s of its work in all. The ticket accepts that a flood shuts others out, but here each
     designer asks for one picture, with the project's own client.
   - What it did: all ten ended with `TimeoutError: no reply for …` within 23 s. The server then
     took another 55 s to answer a request for one patch. With 12 copies, all failed in each of
     three runs, and so did 12 calls of `client.fetch` that drew nothing. With 8 copies, 8, 0, 4 and
     4 failed in four runs. Seven at once worked, and so did 12 in turn, or 12 at once at zoom 1.

### For the owner to decide
These could hurt a user, worst first. NOTES.md names the rules behind 2, 3 and 4.
1. **A second `--landmarks` drops the first, with no warning.** With
   `--landmarks a.json --landmarks b.json`, the server starts, and shows only b.json's landmarks.
2. **One wet cell counts as a coast.** In seed 7, a river that's 127 m wide ends at (321, -285), a
   single cell of shallows that's ringed by land. Pinning a castle on that cell changes 1,992 cells
   in 42 patches, and moves, removes or resizes 5 settlements.
3. **Supplies can come from a much farther town.** Seed 10's fort at (-137, -14) is supplied from
   (-169, 6), 52 steps away by road, though (-121, -40) is 29 away. Both are two patches away. Of
   261 forts, 14 had a longer route than they needed.
4. **A ferry can be of any length that fits in a basin.** In seed 9223372036854775808, a road runs
   over 208 cells of water from (56, -25), much of it deep sea.
5. **The example client can't reach a server on IPv6.** With `--listen [::1]:7400`, the server
   starts, but `draw.py [::1]:7400 map.png` ends with `socket.gaierror`.

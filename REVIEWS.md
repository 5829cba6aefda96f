# Reviews

## 2027-01-07, after names were added
**I found no bug.** I tried these on the built server:
- 88,000 patches and 117,000 tiles, from many seeds and out to the map's corners. A million landmarks
  were pinned on towns, forts, springs, mouths, crossings, lakes and shores, in rings around those,
  and in crowds. I checked edges, heights, landmarks, names, river mouths, towns, dead ends and
  supplies on the bytes, and each tile's site and land against its patches.
- About 65 odd files, with escapes, bad UTF-8, repeated and unknown keys, numbers at their limits, a
  file cut short, a folder, and a million named landmarks. Each was honored, or refused with exit 2.
- The ticket's cases 1 and 2 and case 5's stamps, packets of 0 to 65,507 bytes, false tags, IPv6, 12
  editors at once, a second server on the port, and a restart during a fetch.
- Pictures at the map's corners and at scales from 2 to 900. At each of 100 places, a sheet at zoom 2
  came sooner than 50 patches.

### For the owner to decide
These could hurt a user, worst first. README.md or NOTES.md names all but the last.
1. **Names go missing with no warning.** Pin 12 towers in one patch, each with a name of 25 bytes
   such as "Watchtower 09 of the Wall". The server starts without a word, and a request of 1,500
   bytes gets 10 names. The client gives `None` for the other two, as it does for an unnamed
   landmark, and no request can get them. Two names of 146 bytes are enough to lose one. The ticket
   has a reply carry its patch's names, so either it or rule 5 has to give. This is the open
   question in NOTES.md.
2. **One sender can shut out everyone else.** After a burst of 3,000 `ZM2?` requests, another
   editor's fetch of one patch gave up after 10 s, and the server took 36 s to catch up. The ticket
   says that having no limit stands.
3. **A few landmarks can put a river through one of them.** In seed 10, pin (-183, 137), (-185, 137),
   (-184, 136) and (-183, 136). The river still enters that patch at (-184, 137), and runs through
   (-183, 136), though the side has other crossings that are free. It also ran through 5 of 25
   blocks of 37 landmarks that I pinned on rivers. The landmarks stay.
4. **Some forts have no supplies.** With no landmarks, seed 10's forts at (47, 146) and (172, 146)
   have no supply route. They were 2 of the 23 in that area.
5. **The example client doesn't wait for a slow restart.** Stop the server during a fetch, and start
   it 3 s later. The fetch ends with `ConnectionRefusedError` after 2 s, though it waits 10 s for
   a server that's silent. After a gap of 1 s, it recovers with the new stamp. A restart is the only
   way to change the landmarks.

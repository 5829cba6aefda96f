# Endless Campaign Map Tiles

A UDP server that generates any patch of a hexagonal strategy map on demand. An editor sends a seed
and a position, and gets 169 cells back in one packet: terrain, rivers, towns, roads and supply
routes, which all meet those of the next patch. It can also ask for a zoomed-out sheet. Nothing is
stored.

    stet build
    tmp/main --listen 127.0.0.1:7400 --landmarks editor/landmarks.json

If an option is given twice, the server names it and exits with 2, without listening.

In another terminal, draw part of a world. This needs only Python 3.10 or later.

    editor/draw.py 127.0.0.1:7400 map.png --seed 10 --patch -1 4

To see the continent around that place, zoom out. `--zoom` is 0 to 4.

    editor/draw.py 127.0.0.1:7400 map.png --seed 10 --patch -1 4 --zoom 1

At any `--scale` of 2 or more, each step of river, road and supply route is an unbroken line, unless
a mark or another line covers it. Zoomed out, each step of a supply route is a dash.

You can restart the server during a drawing. The example client treats a server that's down like one
that's silent, and asks again until 10 seconds have passed with no reply. If that last try isn't
answered in 2 more, draw.py prints one line with the server's address, writes no picture, and exits
with 1.

A patch takes about 5 ms and a sheet up to about 80 ms, and the server uses every core. Anyone who
can reach it may ask for any patch or sheet. If one editor keeps asking faster than the server can
answer, everyone's requests are dropped alike, and the others can be shut out. After a flood of
sheets, it can take half a minute to catch up. So keep it on a network that you trust.

## Landmarks
`--landmarks` is optional, and names a JSON file that's read once, at the start.

    [{ "seed": 10, "q": 40, "r": 95, "kind": "castle", "name": "Greywatch" }]

`q` and `r` are a cell's position, and `kind` is one of sites 8 to 15 below. `name` is optional, and
can have up to 255 bytes of UTF-8. Two landmarks may share one. If the file has a mistake, such as a
longer name or two landmarks on one cell, the server says so and exits with 2. Pinning a landmark
can move the roads, rivers and towns of its basin. One at sea can also move a pass, and so the roads
of the basin beyond it. Naming one changes no cell and no tile.

## The protocol
Cells and patches both have axial positions (q, r), with q to the east and r to the south-east. The
patch (q, r) is all cells within 7 steps of the cell (15q + 7r, 8r - 7q). Numbers are big-endian.
editor/client.py is a whole client.

| Bytes | Request | Reply |
|-|-|-|
| 0-3 | `HEX?` | `HEX!` |
| 4-11 | the seed, a u64 | the same |
| 12-19 | the patch's q and r, each an i32 | the same |
| 20-23 | padding | a stamp of that seed's landmarks and their names. If it changes, drop the patches that you kept |
| 24-1206 | padding | 169 cells, in rows from north to south, and each row from west to east |
| 1207 on | any more padding | the names of the patch's landmarks, if the request has room for them |

Pad a request to at least 1,207 bytes, and at most 1,500. That way nobody can use the server to
multiply forged traffic. A shorter request gets its first 20 bytes back, under the tag `HEX<`. Any
packet that isn't a request for a patch or a sheet is ignored. If no reply comes, ask again.

A busy server makes a reply for every request that it has queued, repeats included. So the example
client starts with 8 sheets on their way, and only goes up to 32 while replies come promptly. After
2 seconds of silence it goes down to one, and it repeats a request only once it has made all the
others. That way ten designers can zoom out at once, and leave no work behind.

| A cell's bytes | Meaning |
|-|-|
| 0-1 | its height above the sea in meters, an i16. On a river or a lake, that's the water's |
| 2, high 4 bits | its site: 0 none, 1 village, 2 town, 3 city, 4 fort, 8 castle, 9 temple, 10 mine, 11 ruin, 12 tower, 13 camp, 14 battlefield, 15 monument |
| 2, low 4 bits | its terrain: 0 deep sea, 1 shallows, 2 lake, 3 marsh, 4 grass, 5 farmland, 6 forest, 7 desert, 8 hills, 9 mountain, 10 snow |
| 3 | its river's width in meters, up to 255, or 0 for no river |
| 4-6 | four sets of 6 bits. From the highest: supply routes, roads, the river out, and rivers in |

In each set, bits 0 to 5 are the neighbors at (+1, 0), (0, +1), (-1, +1), (-1, 0), (0, -1) and
(+1, -1).

## Names
After its last cell, a patch's reply has an entry for each named landmark, in the order of their
cells. A landmark whose name is missing or empty has none. Sheets carry no names.

| An entry's bytes | Meaning |
|-|-|
| 0 | the cell's place among the patch's cells, from 0 to 168 |
| 1 | the name's length in bytes |
| 2 on | the name in UTF-8, just as the file gives it |

**To get names, pad the request to 1,500 bytes.** A reply is never larger than its request, so that
leaves 293 bytes for a patch's entries, and a request of 1,207 bytes gets none. A name that doesn't
fit in what's left is left out, and never cut short. Later names that do fit are still sent. The
reply doesn't say whether any was left out, but none was if it's at least 257 bytes shorter than its
request. Most networks carry a datagram of 1,500 bytes in two fragments. If yours drops those, pad
to less.

This prints `Old Tin Workings`. Run it in editor/, while the server is running.

    python3 -c 'import client
    patches = client.fetch(("127.0.0.1", 7400), 10, [(1, 8)])
    print(client.decode(patches[1, 8])[75, 60].name)'

The client pads a patch's request to 1,500 bytes, or with `names=False` to 1,207.

A file may have names that even a request of 1,500 bytes doesn't get. Before it says that it's
listening, the server warns of each on standard error, in the file's order, and then serves as
usual. After 20 warnings, one more line counts any others. If every name fits, it writes nothing.

    hexmap: landmark 11 in seed 10, at (4, 0), has a name that the largest request doesn't get

## Sheets
A sheet is a zoomed-out view of 169 tiles. At zoom z, from 0 to 4, a tile is n = 2^z patches on a
side. Tile (a, b) covers the patches whose q and r, divided by n and rounded down, are a and b.
Tiles have the same six directions as patches.

Ask as for a patch, but with a tag from `ZM0?` to `ZM4?`, and a tile's position. The reply is tagged
`ZM0!` to `ZM4!`, or `ZM0<` to `ZM4<` if the request was short. It has the seed's stamp, and the
tiles within 7 steps of that one, in the order and layout of a patch's cells.

| A tile's | Is |
|-|-|
| height and terrain | those of the center cell of patch (an + n/2, bn + n/2), with n/2 rounded down, before rivers, lakes, farms and landmarks change the land |
| site | the landmark with the lowest code, or else its largest settlement, or else a fort, or else none |
| width | the usual width of the largest river that leaves it, without narrows and broads, from 1 to 255. It's 0 if none leaves |
| four sets | the neighbors that such a supply route, road or river crosses to or from. Rivers may leave by several sides, or cross one side both ways |

At zooms 3 and 4, a tile has only its height, terrain and landmark, and all else is 0. A tile beyond
the last patch has terrain 15, and all else 0. A road or a river may still lead toward it.

This prints a tile that has a city. Run it in editor/, while the server is running.

    python3 -c 'import client
    sheets = client.fetch(("127.0.0.1", 7400), 10, [(0, 0)], zoom=2)
    print(client.decode(sheets[0, 0])[0, 1])'

With `--zoom`, draw.py still has `--patch` in the middle, and `--scale` is the pixels from one tile
to the next, 16 by default. Rows of patches slope up to the east by about 28°, so tiles are turned
to keep north up. Large rivers are dark and wide, supply routes are orange dashes, and landmarks are
ringed in magenta. The smaller the scale, the more of the other sites are left out, villages first.

## How a patch is made
1. **The land** (relief) is divided into basins of about 256 patches, with ranges on the divides.
2. **A basin** (drainage, basin) is planned in whole patches: which drains into which, where rivers
   join, and how roads and supplies get there.
3. **A border** (border) turns that plan into the cells where each river and road crosses a side.
4. **The cells** (rivers, sites, roads, supply, patch) join those crossings up.

A sheet (outline, sheet) reads the same plans as step 3, and never makes any cells.

## What's proved, and what's tested
These are proved for every seed, every position that a request can name, and any landmarks:
- **Every patch and sheet can be made.** Working out a reply never panics, and never loops forever,
  whatever the packet holds. This supposes that memory and time don't run out.
- **No reply is larger than its request.**
- **A reply is the patch that was asked for,** if the request was padded. Its first 1,207 bytes are
  the seed, the position, that seed's stamp and that patch's 169 cells, in the order and the layout
  above. So the rules below hold of the bytes that an editor gets.
- **Edges meet.** Any river, road or supply route that leaves a cell enters the next one from the
  matching side, whether they're in one patch or two.
- **No river flows into a higher cell,** within a patch or between two.
- **Landmarks stay put.** A seed's map shows each landmark that the file lists for that seed, on its
  own cell, and no others. That cell is never sea or lake, though a river may run through it.
- **Good landmarks aren't refused.** Once the JSON has been read, the file is only refused for two
  landmarks on one cell, one that's off the map, or a name of over 255 bytes.
- **Any name that's sent is whole and right.** It's the one that the file gives to the landmark on
  that cell, for that seed. Only names follow a patch's cells, in the cells' order, and nothing
  follows a sheet's tiles.
- **A name is only left out if it's empty or there's no room for it.** A patch with many names, or
  long ones, can lose some even with the largest request.
- **The names that the server finds to be lost are exactly those that a request of 1,500 bytes
  doesn't get,** each once and in the file's order. Printing and counting them is only tested.
- **A seed with no names has the stamp of its landmarks alone.**
- **A sheet's reply is the sheet that was asked for,** with that seed's stamp and its 169 tiles in
  the order and the layout above. The tiles with terrain 15 are exactly those beyond the last patch.
- **A tile is the same in every sheet that has it.**
- **Tiles' edges meet.** Whatever leaves a tile enters its neighbor on the map from the matching
  side, in one sheet or two.
- **A tile shows the same crossings as its cells.** At zooms 0 to 2, it shows a river, road or
  supply route to or from a neighbor exactly when one crosses between their cells. At 3 and 4, it
  shows none.
- **A tile shows a landmark exactly when it covers one,** at every zoom. Of several, it shows the
  one with the lowest code.
- **The server sends nothing but replies.** A datagram gets at most one, which goes to its sender.

The compiler checks that a reply depends only on its request and the landmarks, so it can't depend
on earlier requests. It also checks, as it builds, the table of a patch's cells that the proofs use.

The proofs start after the file's JSON has been read and a datagram has been received. They don't
say that a reply is sent, or how soon. They would also hold of a map with no rivers or roads, or a
stamp that never changed. So these are only tested:
- **The server:** reading the JSON, exiting with 2 on a mistake in it or a repeated option, passing
  its landmarks and each datagram on to be answered, and replying in time. Replies are compared
  across orders, restarts, a flood and editors that ask at once.
- **The warnings of lost names:** their lines, their limit of 20, and that they come before the
  server listens. They're compared with the replies for 100 random files.
- **That the stamp changes** with a seed's landmarks and their names, and not with their order.
- **That names change no cell and no tile.** The code that makes those is never given a name, and
  tests compare patches and sheets with and without names.
- **Whole basins:** that roads join all of a basin's sites, that supplies get from the towns to
  every garrison and down to the water, that rivers reach water, that towns stand at junctions,
  and that passes have forts. src/networks.tests follows these over the finished cells of 23 basins,
  with anything from no landmarks to some in every patch.
- **Smaller areas:** that there are rivers and roads at all, that roads prefer narrow crossings and
  end at a site, and that a river goes around a landmark if there's a way from the cell where it
  enters the patch. Four landmarks can wall that cell in, and then the river runs through one.
- **The rest of a tile:** its height, terrain and width, and that its settlement or fort is the one
  that its patches have. A sheet takes these sites from the plans, supposing that rivers which enter
  a patch do join there, and that a pass has a dry cell for its fort. Tests compare tiles with their
  finished cells, and time a sheet at each zoom against 50 patches.
- **That a seed's map stays the same** from one release to the next. Checksums hold 524 patches
  fixed, from four seeds, with and without landmarks, and with every kind of terrain and site. They
  also hold a sheet at each zoom.
- **The programs in editor/:** that a fetched map never mixes two stamps, that names come with their
  cells, and that the map's edges can be drawn. Pictures of tiles are read back for where landmarks
  are, how much the marks cover, and what's blank. Pictures of both cells and tiles are read back
  for every step of river, road and supply route, at many scales. Ten drawings are run at once, and
  crowds of editors fetch from stand-ins for slow, distant and lossy servers. Fetches are run
  through outages, both shorter and longer than 10 seconds.

# Endless Campaign Map Tiles

This is a UDP server that lets campaign designers scroll through a huge strategy map without storing
it. A designer's editor asks for one part of the map, and the server generates that part on the
spot, with its terrain, rivers, towns, roads and supply routes. Each part meets its neighbors
correctly, whatever order they're asked for in. The folder editor/ has an example client, and a tool
that draws the map as a picture.

These words are used throughout:
- A **seed** is a number that chooses a world. The same seed always gives the same one.
- A **cell** is one hexagon of the map. It has a height and a terrain, and may have a **site**,
  which is a village, a town, a city, a fort or a landmark.
- A **patch** is a hexagon of 169 cells. An editor asks for one patch at a time, and gets it in one
  packet.
- A **tile** is a summary of a square of patches, for zooming out. A **sheet** is a hexagon of 169
  tiles, and also comes in one packet.
- A **basin** is a region of about 256 patches, whose rivers and roads are planned together.
  Mountain ranges run along the divides between basins, and roads cross them at passes.
- A **supply route** is a road or a river that carries supplies for armies.
- A **landmark** is a site that a designer pins to a cell, such as a castle. It may have a name.
- A **stamp** is a number in each reply that changes when the seed's landmarks or their names do.

## Getting started
Build the server, and start it with the example landmarks. It says where it's listening, and then
runs until you stop it.

    stet build
    tmp/main --listen 127.0.0.1:7400 --landmarks editor/landmarks.json

In another terminal, draw part of a world. This needs only Python 3.10 or later. It writes
map.png, which shows the land around patch (-1, 4) of seed 10, with two landmarks in magenta.

    editor/draw.py 127.0.0.1:7400 map.png --seed 10 --patch -1 4

To see the continent around that place, zoom out.

    editor/draw.py 127.0.0.1:7400 map.png --seed 10 --patch -1 4 --zoom 1

## Running the server
The server needs `--listen`, which is the address that editors send to. If its port is 0, the server
takes a free one. If `--listen` is missing, or any option is given twice, the server names it and
exits with 2, without listening. If it can't listen, as when the port is in use, it exits with 1.

A patch takes about 5 ms and a sheet up to about 80 ms, and the server uses every core. Anyone who
can reach it may ask for any patch or sheet. If one editor keeps asking faster than the server can
answer, everyone's requests are dropped alike, and the others can be shut out. After a flood of
sheets, it can take half a minute to catch up. So keep it on a network that you trust.

### Landmarks
`--landmarks` is optional, and names a JSON file that's read once, at the start.

    [{ "seed": 10, "q": 40, "r": 95, "kind": "castle", "name": "Greywatch" }]

`q` and `r` are a cell's position, with q to the east and r to the south-east. `kind` is castle,
temple, mine, ruin, tower, camp, battlefield or monument. `name` is optional, and can have up to 255
bytes of UTF-8. Two landmarks may share one. If the file can't be read or has a mistake, such as a
longer name or two landmarks on one cell, the server says so and exits with 2.

Pinning a landmark can move the roads, rivers and towns of its basin. One at sea can also move a
pass, and so the roads of the basin beyond it. Naming one changes no cell and no tile.

A patch's packet has room for only 293 bytes of names, and each takes 2 more than its length. So a
file may have names that even the largest request, of 1,500 bytes, doesn't get. Before it says that
it's listening, the server warns of each on standard error, in the file's order, and then serves as
usual. After 20 warnings, one more line counts any others. If every name fits, it writes nothing.

    hexmap: landmark 11 in seed 10, at (4, 0), has a name that the largest request doesn't get

## The drawing tool
editor/draw.py takes the server's address and the PNG file to write, and then these options. Unlike
the server, it doesn't refuse an option that's given twice, but takes the last.

| Option | Meaning | Default |
|-|-|-|
| `--seed` | the world to draw | 7 |
| `--patch` | the q and r of the patch in the middle, at any zoom | 0 0 |
| `--zoom` | draws tiles in place of cells, from 0, the closest, to 4 | cells are drawn |
| `--scale` | the pixels from one cell or tile to the next | 8 for cells, and 16 for tiles |

Rivers are blue, roads are brown, and supply routes are orange. At any scale of 2 or more, each step
of these is an unbroken line, unless a mark or another line covers it.

Zoomed out, each step of a supply route is a dash, large rivers are dark and wide, and landmarks are
ringed in magenta. The smaller the scale, the more of the other sites are left out, villages first.
Rows of patches slope up to the east by about 28°, so tiles are turned to keep north up.

You can restart the server during a drawing. If the server stays away for longer than the example
client waits, draw.py prints one line with the server's address, writes no picture, and exits
with 1.

## The example client
editor/client.py is a whole client, and draw.py uses it. It reaches only servers on IPv4, though the
server can also listen on IPv6. Run these examples in editor/, while the server is running. The
first prints `Old Tin Workings`, which is a landmark's name.

    python3 -c 'import client
    patches = client.fetch(("127.0.0.1", 7400), 10, [(1, 8)])
    print(client.decode(patches[1, 8])[75, 60].name)'

The second prints a tile that has a city.

    python3 -c 'import client
    sheets = client.fetch(("127.0.0.1", 7400), 10, [(0, 0)], zoom=2)
    print(client.decode(sheets[0, 0])[0, 1])'

The client pads a patch's request to 1,500 bytes to get its names, or with `names=False` to
1,207. If the stamp changes during a fetch, it starts again, for up to 5 passes in all.

It treats a server that's down like one that's silent, and asks again until 10 seconds have passed
with no reply. If that last try isn't answered in 2 more, it raises `TimeoutError`.

A busy server makes a reply for every request that it has queued, repeats included. So the client
starts with 8 sheets on their way, and only goes up to 32 while replies come promptly. After 2
seconds of silence it goes down to one, and it repeats a request only once it has made all the
others. That way ten designers can zoom out at once, and leave no work behind.

## The protocol
Cells and patches both have axial positions (q, r), with q to the east and r to the south-east. The
patch (q, r) is all cells within 7 steps of the cell (15q + 7r, 8r - 7q). Numbers are big-endian.

### Patches
A request and its reply are one packet each.

| Bytes | Request | Reply |
|-|-|-|
| 0-3 | `HEX?` | `HEX!` |
| 4-11 | the seed, a u64 | the same |
| 12-19 | the patch's q and r, each an i32 | the same |
| 20-23 | padding | a stamp of that seed's landmarks and their names. If it changes, drop the patches that you kept |
| 24-1206 | padding | 169 cells, in rows from north to south, and each row from west to east |
| 1207 on | any more padding | the names of the patch's landmarks, if the request has room for them |

Pad a request to at least 1,207 bytes, and at most 1,500. That way nobody can use the server to
multiply forged traffic. A shorter request gets its first 20 bytes back, under the tag `HEX<`. Any
packet that isn't a request for a patch or a sheet is ignored. If no reply comes, ask again.

| A cell's bytes | Meaning |
|-|-|
| 0-1 | its height above the sea in meters, an i16. On a river or a lake, that's the water's |
| 2, high 4 bits | its site: 0 none, 1 village, 2 town, 3 city, 4 fort, 8 castle, 9 temple, 10 mine, 11 ruin, 12 tower, 13 camp, 14 battlefield, 15 monument |
| 2, low 4 bits | its terrain: 0 deep sea, 1 shallows, 2 lake, 3 marsh, 4 grass, 5 farmland, 6 forest, 7 desert, 8 hills, 9 mountain, 10 snow |
| 3 | its river's width in meters, up to 255, or 0 for no river |
| 4-6 | four sets of 6 bits. From the highest: supply routes, roads, the river out, and rivers in |

In each set, bits 0 to 5 are the neighbors at (+1, 0), (0, +1), (-1, +1), (-1, 0), (0, -1) and
(+1, -1).

### Names
After its last cell, a patch's reply has an entry for each named landmark, in the order of their
cells. A landmark whose name is missing or empty has none. Sheets carry no names.

| An entry's bytes | Meaning |
|-|-|
| 0 | the cell's place among the patch's cells, from 0 to 168 |
| 1 | the name's length in bytes |
| 2 on | the name in UTF-8, just as the file gives it |

**To get names, pad the request to 1,500 bytes.** A reply is never larger than its request, so that
leaves 293 bytes for a patch's entries, and a request of 1,207 bytes gets none. A name that doesn't
fit in what's left is left out, and never cut short. Later names that do fit are still sent. The
reply doesn't say whether any was left out, but none was if it's at least 257 bytes shorter than its
request. Most networks carry a datagram of 1,500 bytes in two fragments. If yours drops those, pad
to less.

### Sheets
A sheet is a zoomed-out view of 169 tiles. At zoom z, from 0 to 4, a tile is n = 2^z patches on a
side. Tile (a, b) covers the patches whose q and r, divided by n and rounded down, are a and b.
Tiles have the same six directions as patches.

Ask as for a patch, but with a tag from `ZM0?` to `ZM4?`, and a tile's position. The reply is tagged
`ZM0!` to `ZM4!`, or `ZM0<` to `ZM4<` if the request was short. It has the seed's stamp, and the
tiles within 7 steps of that one, in the order and layout of a patch's cells.

| A tile's | Is |
|-|-|
| height and terrain | those of the center cell of patch (an + n/2, bn + n/2), with n/2 rounded down, before rivers, lakes, farms and landmarks change the land |
| site | the landmark with the lowest code, or else its largest settlement, or else a fort, or else none |
| width | the usual width of the largest river that leaves it, without narrows and broads, from 1 to 255. It's 0 if none leaves |
| four sets | the neighbors that such a supply route, road or river crosses to or from. Rivers may leave by several sides, or cross one side both ways |

At zooms 3 and 4, a tile has only its height, terrain and landmark, and all else is 0. A tile beyond
the last patch has terrain 15, and all else 0. A road or a river may still lead toward it.

## A guide to the code
The modules named here are in src/. A patch is made in four steps.
1. **The land** (relief, noise) is divided into basins, with ranges on the divides.
2. **A basin** (drainage, basin) is planned in whole patches: which drains into which, where rivers
   join, and how roads and supplies get there. Each is planned just once for a request (plans).
3. **A border** (border) turns that plan into the cells where each river and road crosses a side.
4. **The cells** (rivers, sites, roads, supply, patch) join those crossings up.

The other modules do these jobs.
- **A sheet** (outline, sheet) reads the same plans as step 3, and never makes any cells.
- **The landmarks** are checked and sorted by seed in atlas. Each seed and its landmarks make a
  World (world), which is all that a patch or a sheet depends on, apart from its position.
- **The names** (names) are kept out of a World, so that no cell or tile can depend on one.
- **The packets** are read and written in protocol. Its part protocol_names packs the names, and
  protocol_lost_names finds those to warn of. protocol_layout says separately what a reply's bytes
  mean, for the proofs.
- **The server** (main) reads the options and the file, and is the only code that uses the network.
- **The basics** are the grid (hex), its division into patches (tiling), what a cell holds (cell),
  finding cheap paths (routes) and making water run downhill (downhill).

patch_edges, sheet_edges and sheet_rules hold proofs and the terms that they use. `stet prove` runs
the proofs, and `stet test --scripts` runs all the tests.

A module's tests are in it or beside it, in a .tests file. They share the helpers in editor.tests
and grids.tests. The scripts in test/ run the built server and the programs in editor/. They share
test/support.py, and each runs all of its functions whose names begin with `test_`.

| A new test of | Goes in |
|-|-|
| the built server's cells and tiles | test/server_maps.py |
| its names and its warnings | test/server_names.py |
| how it takes its port | test/server_starts.py |
| the example client | test/client_fetches.py |
| what a picture shows | test/draw_pictures.py |
| draw.py as a command | test/draw_command.py |

## What's proved, and what's tested
These are proved for every seed, every position that a request can name, and any landmarks:
- **Every patch and sheet can be made.** Working out a reply never panics, and never loops forever,
  whatever the packet holds. This supposes that memory and time don't run out.
- **No reply is larger than its request.**
- **A reply is the patch that was asked for,** if the request was padded. Its first 1,207 bytes are
  the seed, the position, that seed's stamp and that patch's 169 cells, in the order and the layout
  above. So the rules below hold of the bytes that an editor gets.
- **Edges meet.** Any river, road or supply route that leaves a cell enters the next one from the
  matching side, whether they're in one patch or two.
- **No river flows into a higher cell,** within a patch or between two.
- **Landmarks stay put.** A seed's map shows each landmark that the file lists for that seed, on its
  own cell, and no others. That cell is never sea or lake, though a river may run through it.
- **Good landmarks aren't refused.** Once the JSON has been read, the file is only refused for two
  landmarks on one cell, one that's off the map, or a name of over 255 bytes.
- **Any name that's sent is whole and right.** It's the one that the file gives to the landmark on
  that cell, for that seed. Only names follow a patch's cells, in the cells' order, and nothing
  follows a sheet's tiles.
- **A name is only left out if it's empty or there's no room for it.** A patch with many names, or
  long ones, can lose some even with the largest request.
- **The names that the server finds to be lost are exactly those that a request of 1,500 bytes
  doesn't get,** each once and in the file's order. Printing and counting them is only tested.
- **A seed with no names has the stamp of its landmarks alone.**
- **A sheet's reply is the sheet that was asked for,** with that seed's stamp and its 169 tiles in
  the order and the layout above. The tiles with terrain 15 are exactly those beyond the last patch.
- **A tile is the same in every sheet that has it.**
- **Tiles' edges meet.** Whatever leaves a tile enters its neighbor on the map from the matching
  side, in one sheet or two.
- **A tile shows the same crossings as its cells.** At zooms 0 to 2, it shows a river, road or
  supply route to or from a neighbor exactly when one crosses between their cells. At 3 and 4, it
  shows none.
- **A tile shows a landmark exactly when it covers one,** at every zoom. Of several, it shows the
  one with the lowest code.
- **The server sends nothing but replies.** A datagram gets at most one, which goes to its sender.

The compiler checks that a reply depends only on its request and the landmarks, so it can't depend
on earlier requests. It also checks, as it builds, the table of a patch's cells that the proofs use.

The proofs start after the file's JSON has been read and a datagram has been received. They don't
say that a reply is sent, or how soon. They would also hold of a map with no rivers or roads, or a
stamp that never changed. So these are only tested:
- **The server:** reading the JSON, taking its port, its exit codes, passing its landmarks and each
  datagram on to be answered, and replying in time. Replies are compared across orders, restarts, a
  flood and editors that ask at once.
- **The warnings of lost names:** their lines, their limit of 20, and that they come before the
  server listens. They're compared with the replies for 100 random files.
- **That the stamp changes** with a seed's landmarks and their names, and not with their order.
- **That names change no cell and no tile.** The code that makes those is never given a name, and
  tests compare patches and sheets with and without names.
- **Whole basins:** that roads join all of a basin's sites, that supplies get from the towns to
  every garrison and down to the water, that rivers reach water, that towns stand at junctions,
  and that passes have forts. src/networks.tests follows these over the finished cells of 23 basins,
  with anything from no landmarks to some in every patch.
- **Smaller areas:** that there are rivers and roads at all, that roads prefer narrow crossings and
  end at a site, and that a river goes around a landmark if there's a way from the cell where it
  enters the patch. Four landmarks can wall that cell in, and then the river runs through one.
- **The rest of a tile:** its height, terrain and width, and that its settlement or fort is the one
  that its patches have. A sheet takes these sites from the plans, supposing that rivers which enter
  a patch do join there, and that a pass has a dry cell for its fort. Tests compare tiles with their
  finished cells, and time a sheet at each zoom against 50 patches.
- **That a seed's map stays the same** from one release to the next. Checksums hold 524 patches
  fixed, from four seeds, with and without landmarks, and with every kind of terrain and site. They
  also hold a sheet at each zoom.
- **The programs in editor/:** that a fetched map never mixes two stamps, that names come with their
  cells, and that the map's edges can be drawn. Pictures of tiles are read back for where landmarks
  are, how much the marks cover, and what's blank. Pictures of both cells and tiles are read back
  for every step of river, road and supply route, at many scales. Checksums hold three pictures
  fixed. Ten drawings are run at once, and crowds of editors fetch from stand-ins for slow, distant
  and lossy servers. Fetches are run through outages, both shorter and longer than 10 seconds.

import crc
import ./atlas { Pin }
import ./cell { Landmark, Terrain }
import ./editor

fn ask(packet: [u8]) -> List<u8>? { answer(Atlas([]), packet) }

test "a request gets a whole patch, under its own seed and position" (seed: u64, q: i32, r: i32) {
  reply = ask(editor.request(seed, q, r)) else []
  expect reply.size == 1207
  expect reply.starts_with(editor.header("HEX!", seed, q, r))
}

test "a patch's request without its padding is told so" {
  size = each(20, 21, 1206)
  expect ask(editor.request(7, -1, 2)[..size]) == editor.header("HEX<", 7, -1, 2)
}

test "anything but a request is ignored" {
  request = editor.request(7, -1, 2)
  expect ask(request[..each(0, 4, 19)]) is none
  expect ask(ask(request) else []) is none
  expect ask(ask(request[..20]) else []) is none
}

test "a cell's fields are packed where README.md says" {
  var bytes = List<u8>()
  put_cell(edit bytes, Cell {
    at: Hex { q: 0, r: 0 },
    height: -2,
    terrain: :forest,
    site: :landmark(:mine),
    inflows: [:east, :north_east],
    outflows: [:south_east],
    river_width: 200,
    roads: [:south_west],
    supply: [:west, :north_west],
  })

  expect bytes[..4] == [0xff, 0xfe, 0xa6, 200]
  expect bytes.be32(3) == 200 << 24 | 0b011000_000100_000010_100001
}

// Designers keep only a seed, so a change that fails this has redrawn their maps.
test "a seed's map stays the same from one release to the next" {
  replies = List.filled_by(12, q => ask(editor.request(10, i32(q - 10), 11)) else [])
  expect crc.crc32(0, replies.flat_map(reply => reply)) == 3750114212
}

// Lists the 64 patches to the south-east of a corner.
fn square(corner: Hex) -> List<Hex> {
  List.filled_by(64, i => corner.plus(Hex { q: i % 8, r: i / 8 }))
}

// Pins one in every `spacing` of the cells of a square.
fn scatter(seed: u64, corner: Hex, spacing: Int) -> List<Pin> {
  cells = square(corner).flat_map(tiling.cells)
  List.filled_by(cells.size / spacing, i => {
    Pin { seed, q: cells[i * spacing].q, r: cells[i * spacing].r, kind: Landmark.all[i % 8] }
  })
}

fn replies_for_square(seed: u64, corner: Hex, pins: [Pin]) -> List<List<u8>> {
  atlas = Atlas(pins)
  square(corner).map(at => answer(atlas, editor.request(seed, i32(at.q), i32(at.r))) else [])
}

fn checksum_of_pinned_patches(seed: u64, q: Int, r: Int, spacing: Int) -> u32 {
  corner = Hex { q, r }
  replies = replies_for_square(seed, corner, scatter(seed, corner, spacing))
  crc.crc32(0, replies.flat_map(reply => reply))
}

// Where landmarks move rivers and roads to has to stay the same too, and so does their stamp. The
// spacings give no landmarks, a few, one or two in each patch, a crowd, and no cell without one.
test checksum_of_pinned_patches {
  10, -7, -33, 99_999                                 => 4233802734
  10, -7, -33, 1_201                                  => 1574321587
  10, -7, -33, 101                                    => 3882618126
  10, -7, -33, 2                                      => 1628346554
  10, -7, -33, 1                                      => 1879166648
  0, -4, -4, 401                                      => 3178458527
  u64.max_value(), -2_147_483_648, 2_147_483_640, 401 => 3609485081
  1 << 32, 2_147_483_640, -2_147_483_648, 401         => 79856899
}

test "the checksums cover every kind of terrain and site" {
  corner = Hex { q: -7, r: -33 }
  replies = replies_for_square(10, corner, scatter(10, corner, 1_201))
  kinds = replies.flat_map(reply => List.filled_by(169, i => reply[24 + 7 * i + 2]))

  expect Set.of(kinds.map(kind => kind & 15)).keys().sorted() == Terrain.all.map(kind => kind.code)
  expect Set.of(kinds.map(kind => kind >> 4)).keys().sorted()
    == [0, 1, 2, 3, 4, 8, 9, 10, 11, 12, 13, 14, 15]
}

fn tiles_in(reply: [u8]) -> List<List<u8>> { reply[24..].chunks(7).map(tile => copy tile) }

fn ask_for_tiles(tag: Str, q: i32, r: i32) -> List<List<u8>> {
  tiles_in(ask(editor.padded(tag, 10, q, r)) else [])
}

test "a request gets a whole sheet, under its own zoom, seed and position" {
  zoom = each(0..=4)
  (q, r) = each((0, 0), (-3, 8), (2_147_483_647, -2_147_483_648), (-2_147_483_648, 5))
  reply = ask(editor.padded("ZM{zoom}?", 10, i32(q), i32(r))) else []
  expect reply.size == 1207
  expect reply.starts_with(editor.header("ZM{zoom}!", 10, i32(q), i32(r)))
}

test "a tile is packed like a cell, and has the same bytes in another sheet" {
  tile = ask_for_tiles("ZM0?", 0, 0)[149]
  expect tile[2] >> 4 == 3 and tile[3] > 0
  expect tile.be32(3).map(links => links & 0xff_ffff) == 0b100101_100100_000100_110001

  place = tiling.cells(Hex { q: 0, r: 0 }).find(Hex { q: -3, r: -2 }) else panic("it's in reach")
  expect ask_for_tiles("ZM0?", 3, 7)[place] == tile
}

test "a tile beyond the last patch has terrain 15 and nothing else" {
  blank: List<u8> = [0, 0, 15, 0, 0, 0, 0]
  tiles = ask_for_tiles("ZM4?", 134_217_727, 0)
  expect tiles.count(tile => tile == blank) == 77
  for place, offset in tiling.cells(Hex { q: 0, r: 0 }) {
    if offset.q > 0 { expect tiles[place] == blank } else { expect tiles[place][2] & 15 <= 10 }
  }

  expect ask_for_tiles("ZM1?", 2_147_483_647, -2_147_483_648) == List.filled(169, blank)
}

test "a sheet has the same stamp as a patch" {
  atlas = Atlas([Pin { seed: 10, q: 40, r: 95, kind: :castle }])
  stamps = ["HEX?", "ZM{each(0..=4)}?"].map(tag => {
    answer(atlas, editor.padded(tag, 10, 0, 0))?.be32(20)
  })

  expect stamps[0] == stamps[1] and (stamps[0] else 0) != 0
}

test "a sheet's request without its padding is told so" {
  (zoom, size) = (each(0..=4), each(20, 1206))
  expect ask(editor.padded("ZM{zoom}?", 10, -1, 2)[..size]) == editor.header("ZM{zoom}<", 10, -1, 2)
}

test "a sheet's request is ignored if its zoom or tag is unknown, or its header is cut short" {
  tag = each("ZM5?", "ZM/?", "ZMX?", "HE2?", "zm2?", "ZM2!", "ZM2<")
  expect ask(editor.padded(tag, 10, 0, 0)) is none
  expect ask(editor.padded("ZM2?", 10, 0, 0)[..each(2, 3, 19)]) is none
}

test "a seed's sheets stay the same from one release to the next" {
  atlas = Atlas(scatter(10, Hex { q: -7, r: -33 }, 401))
  replies = List.filled_by(5, zoom => {
    answer(atlas, editor.padded("ZM{zoom}?", 10, i32(-4 >> zoom), i32(-30 >> zoom))) else []
  })

  expect crc.crc32(0, replies.flat_map(reply => reply)) == 2456969041
}

const greywatch = Pin { seed: 10, q: 40, r: 95, kind: :castle, name: "Greywatch" }
const workings = Pin { seed: 10, q: 75, r: 60, kind: :mine, name: "Old Tin Workings" }

fn reply_with(
  pins: [Pin],
  tag: Str,
  q: i32,
  r: i32,
  seed: u64 = 10,
  size: Size = 1500,
) -> List<u8> {
  answer(Atlas(pins), editor.padded(tag, seed, q, r, size)) else []
}

test "naming a landmark changes the stamp, and no cell or tile" {
  unnamed = Pin { seed: 10, q: 40, r: 95, kind: :castle }
  pins = [unnamed, Pin { ..unnamed, name: "" }, greywatch, Pin { ..greywatch, name: "Graywatch" }]
  patches = pins.map(pin => reply_with([pin], "HEX?", -2, 10))
  stamps = patches.map(reply => reply.be32(20))
  expect stamps[0] == 0xc35b_4d30 and stamps[1] == 0xc35b_4d30 and Set.of(stamps).size == 3
  expect patches.all(reply => reply[24..1207] == patches[0][24..])

  zoom = each(0, 4)
  sheets = pins.map(pin => reply_with([pin], "ZM{zoom}?", i32(-2 >> zoom), i32(10 >> zoom)))
  expect sheets.map(reply => reply.be32(20)) == stamps
  expect sheets.all(reply => reply[24..] == sheets[0][24..])
}

test "swapping two names changes the stamp" {
  swapped = [Pin { ..greywatch, name: workings.name }, Pin { ..workings, name: greywatch.name }]
  expect reply_with(swapped, "HEX?", 0, 0).be32(20)
    != reply_with([greywatch, workings], "HEX?", 0, 0).be32(20)
}

// Returns what follows the cells or the tiles.
fn ending(reply: [u8]) -> List<u8> { copy reply[1207..] }

fn entry(place: u8, name: Str) -> List<u8> { concat([[place, u8(name.size)], name]) }

test "a patch ends with the names of its own landmarks, and a sheet with none" {
  pins = [greywatch, workings, Pin { seed: 10, q: -12, r: 170, kind: :tower, name: "Gull Light" }]
  expect ending(reply_with(pins, "HEX?", -2, 10)) == concat([[99, 9], "Greywatch"])
  expect ending(reply_with(pins, "HEX?", -8, 15)) == concat([[12, 10], "Gull Light"])

  expect reply_with(pins, "HEX?", 0, 0).size == 1207
  expect reply_with(pins, "ZM0?", -2, 10).size == 1207
  expect reply_with(pins, "HEX?", -2, 10, seed: 11).size == 1207
}

test "names are in the order of their cells, and a missing or empty one has no entry" {
  pins = [
    Pin { seed: 10, q: 0, r: 7, kind: :temple, name: "Abbey" },
    Pin { seed: 10, q: 0, r: 0, kind: :camp },
    Pin { seed: 10, q: 3, r: 0, kind: :ruin, name: "" },
    Pin { seed: 10, q: 0, r: -7, kind: :tower, name: "Zed" },
  ]
  reply = reply_with(pins, "HEX?", 0, 0)
  expect ending(reply) == concat([[0, 3], "Zed", [168, 5], "Abbey"])
  expect reply_with(pins.reversed(), "HEX?", 0, 0) == reply
}

test "a name is sent in UTF-8, and its length is in bytes" {
  pin = Pin { seed: 10, q: 0, r: 0, kind: :monument, name: "Þórsmörk" }
  expect ending(reply_with([pin], "HEX?", 0, 0))
    == [84, 11, 0xc3, 0x9e, 0xc3, 0xb3, 0x72, 0x73, 0x6d, 0xc3, 0xb6, 0x72, 0x6b]
}

// Pins a camp with each name, from the first cell of patch (0, 0) on.
fn camps(called: [Text]) -> List<Pin> {
  cells = tiling.cells(Hex { q: 0, r: 0 })
  List.filled_by(called.size, i => Pin {
    seed: 10,
    q: cells[i].q,
    r: cells[i].r,
    kind: :camp,
    name: called[i],
  })
}

test "two landmarks may share a name, and two seeds may name one cell" {
  pins = camps(["Twin", "Twin"]) + camps(["Other"]).map(pin => Pin { ..pin, seed: 11 })
  expect ending(reply_with(pins, "HEX?", 0, 0)) == entry(0, "Twin") + entry(1, "Twin")
  expect ending(reply_with(pins, "HEX?", 0, 0, seed: 11)) == entry(0, "Other")
}

test "a name that doesn't fit in the request is left out, and the cells still come" {
  whole = reply_with([greywatch], "HEX?", -2, 10)
  expect reply_with([greywatch], "HEX?", -2, 10, size: 1218) == whole
  expect reply_with([greywatch], "HEX?", -2, 10, size: each(1207, 1209, 1217)) == whole[..1207]
}

test "a name that's left out doesn't keep out a shorter one after it" {
  (longest, one_over, last_to_fit) = ("ö".repeat(127) + "x", "y".repeat(35), "z".repeat(34))
  reply = reply_with(camps([longest, longest, one_over, last_to_fit, "a"]), "HEX?", 0, 0)
  expect reply.size == 1500 and ending(reply) == entry(0, longest) + entry(3, last_to_fit)
}

test "a larger request can get a long name in place of shorter ones after it" {
  (first, second, third) = ("a".repeat(255), "b".repeat(100), "c".repeat(5))
  pins = List.filled_by(3, q => {
    Pin { seed: 10, q, r: 0, kind: :camp, name: [first, second, third][q] }
  })

  (size, size_sent, entries) = each(
    (1463, 1316, entry(85, second) + entry(86, third)),
    (1464, 1464, entry(84, first)),
    (1500, 1471, entry(84, first) + entry(86, third)),
  )
  reply = reply_with(pins, "HEX?", 0, 0, size: size)
  expect reply.size == size_sent and ending(reply) == entries
}

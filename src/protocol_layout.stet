// What a reply's bytes mean, as README.md gives it: a patch, a sheet, each cell or tile, and then
// the names. This takes none of its numbers from the code that packs them.

part of protocol

spec fn has_request_tag(packet: [u8]) -> Bool {
  packet.starts_with("HEX?")
    or (packet.size >= 4 and packet[..2] == "ZM" and '0' <= packet[2] <= '4' and packet[3] == '?')
}

// The reply is the patch or sheet that the request names, in the world of the seed that it names.
spec fn replies_to(reply: [u8], packet: [u8], atlas: Atlas) -> Bool {
  seed = packet.be64(4) else return false
  q = packet.be32(12) else return false
  r = packet.be32(16) else return false
  at = Hex { q: i32.wrap(q), r: i32.wrap(r) }
  (world, stamp) = (atlas.world(seed), atlas.stamp(seed))
  if packet.starts_with("HEX") {
    return reply.size >= 1207
      and shows_patch(reply[..1207], world, stamp, at)
      and shows_names(reply[1207..], atlas.names, seed, at, packet.size - 1207)
  }

  '0' <= packet[2] <= '4' and shows_sheet(reply, world, stamp, Int(packet[2]) - 48, at)
}

spec fn shows_patch(reply: [u8], world: World, stamp: u32, at: Hex) -> Bool {
  tiling.is_on_map(at)
    and reply.be32(20) == stamp
    and patch.generate(world, at) returns _
    and holds_cells(reply, patch.generate(world, at))
}

spec fn holds_cells(reply: [u8], cells: [Cell]) -> Bool {
  reply.size == 24 + 7 * cells.size
    and every i, cell in cells { spells(reply[24 + 7 * i..31 + 7 * i], cell) }
}

spec fn shows_sheet(reply: [u8], world: World, stamp: u32, zoom: Zoom, middle: Hex) -> Bool {
  tiling.is_on_map(middle)
    and reply.be32(20) == stamp
    and sheet.generate(world, zoom, middle) returns _
    and holds_tiles(reply, sheet.generate(world, zoom, middle))
}

spec fn holds_tiles(reply: [u8], tiles: [Tile?]) -> Bool {
  reply.size == 24 + 7 * tiles.size
    and every i, tile in tiles { spells_tile(reply[24 + 7 * i..31 + 7 * i], tile) }
}

spec fn spells_tile(bytes: [u8], tile: Tile?) -> Bool {
  opaque

  if tile is some(shown) { spells(bytes, shown) } else { bytes == [0, 0, 15, 0, 0, 0, 0] }
}

spec fn spells(bytes: [u8], cell: Cell) -> Bool {
  opaque

  if bytes.size != 7 { return false }
  height = 256 * Int(bytes[0]) + bytes[1]
  sets = 65_536 * Int(bytes[4]) + 256 * Int(bytes[5]) + bytes[6]
  cell.height == (if height < 32_768 { height } else { height - 65_536 })
    and bytes[2] / 16 == site_number(cell.site)
    and bytes[2] % 16 == terrain_number(cell.terrain)
    and bytes[3] == cell.river_width
    and sets / 262_144 == set_number(cell.supply)
    and sets / 4096 % 64 == set_number(cell.roads)
    and sets / 64 % 64 == set_number(cell.outflows)
    and sets % 64 == set_number(cell.inflows)
}

spec fn set_number(ways: [Direction]) -> Int {
  claim 0 <= result < 64

  bit(ways, 1, 0)
    + 2 * bit(ways, 0, 1)
    + 4 * bit(ways, -1, 1)
    + 8 * bit(ways, -1, 0)
    + 16 * bit(ways, 0, -1)
    + 32 * bit(ways, 1, -1)
}

spec fn bit(ways: [Direction], q: Int, r: Int) -> Int {
  if any way in ways { way.q == q and way.r == r } { 1 } else { 0 }
}

spec fn site_number(site: Site) -> Int {
  match site {
    :empty => 0
    :settlement(:village) => 1
    :settlement(:town) => 2
    :settlement(:city) => 3
    :fort => 4
    :landmark(:castle) => 8
    :landmark(:temple) => 9
    :landmark(:mine) => 10
    :landmark(:ruin) => 11
    :landmark(:tower) => 12
    :landmark(:camp) => 13
    :landmark(:battlefield) => 14
    :landmark(:monument) => 15
  }
}

spec fn terrain_number(terrain: Terrain) -> Int {
  match terrain {
    :deep_sea => 0
    :shallows => 1
    :lake => 2
    :marsh => 3
    :grass => 4
    :farmland => 5
    :forest => 6
    :desert => 7
    :hills => 8
    :mountain => 9
    :snow => 10
  }
}

spec fn shows_names(bytes: [u8], names: Names, seed: u64, at: Hex, room: Int) -> Bool {
  tiling.is_on_map(at)
    and bytes == entries_that_fit(names, seed, tiling.cells(at), room)
    and reads_true(bytes, names, seed, tiling.cells(at), 0)
}

// Takes the cells in order, and has an entry for each name that there's still room for.
spec fn entries_that_fit(names: Names, seed: u64, cells: [Hex], room: Int) -> [u8] {
  last = cells.last() else return []
  earlier = entries_that_fit(names, seed, cells[..cells.size - 1], room)
  name = names.by_place.get((seed, last)) else return earlier
  entry = [u8.wrap(cells.size - 1), u8.wrap(name.size)] + name.bytes
  if earlier.size + entry.size <= room { earlier + entry } else { earlier }
}

// An editor that reads these bytes as entries finds no scraps, and only the whole name of each cell
// that they mention. The places rise, and none is before `first`.
spec fn reads_true(bytes: [u8], names: Names, seed: u64, cells: [Hex], first: Int) -> Bool {
  if bytes.size < 2 { return bytes.is_empty() }
  (place, end) = (Int(bytes[0]), 2 + Int(bytes[1]))
  first <= place < cells.size
    and end <= bytes.size
    and names.by_place.get((seed, cells[place])) is some(name)
    and bytes[2..end] == name.bytes
    and reads_true(bytes[end..], names, seed, cells, place + 1)
}

// The places of the cells that an editor finds names for, when it reads these bytes as entries.
spec fn places_in(bytes: [u8]) -> [Int] {
  if bytes.size < 2 or bytes.size < 2 + Int(bytes[1]) { return [] }
  [Int(bytes[0])] + places_in(bytes[2 + Int(bytes[1])..])
}

// The cell is one of `cells`, and an editor finds no name for it in these bytes.
spec fn omits(bytes: [u8], cells: [Hex], cell: Hex) -> Bool {
  any place in 0..cells.size { cells[place] == cell and not places_in(bytes).has(place) }
}

// The packets that an editor and the server exchange. README.md gives their layout.

part protocol_layout, protocol_names, protocol_lost_names

import ./atlas { Atlas, Pin }
import ./cell { Cell, Site, Terrain }
import ./hex { Direction, Hex }
import ./names { Names }
import ./patch
import ./sheet { Tile, Zoom }
import ./tiling
import ./world { World }

// A tag's last byte says what kind of packet it is.
const request_mark: u8 = '?'
const reply_mark: u8 = '!'
const too_short_mark: u8 = '<'

const off_the_map_terrain: u8 = 15

const header_size = 20
const cell_size = 7

// This leaves out a patch's names. It fits in the 1,232 bytes that any IPv6 path carries without
// splitting a packet.
pub const reply_size = header_size + 4 + tiling.cell_count * cell_size

// A larger datagram is dropped.
pub const max_request_size = 1500

// It's for a sheet if it has a zoom, and otherwise for a patch.
data Request { zoom: Zoom?, seed: u64, q: i32, r: i32 }

fn tag(zoom: Zoom?, mark: u8) -> [u8; 4] {
  if zoom is some(level) { ['Z', 'M', '0' + u8(level), mark] } else { ['H', 'E', 'X', mark] }
}

fn parse_request(packet: [u8]) -> Request? {
  claim if result is some(request) {
    packet.size >= 20
      and packet[4..12] == big_endian_bytes(request.seed, 8)
      and packet[12..16] == big_endian_bytes(u32.wrap(request.q), 4)
      and packet[16..20] == big_endian_bytes(u32.wrap(request.r), 4)
  }

  // The X of a patch's tag is no zoom.
  zoom = Zoom.of(Int(try packet.get(2)) - '0')
  if not packet.starts_with(tag(zoom, request_mark)) { return none }
  Request {
    zoom,
    seed: try packet.be64(4),
    q: i32.wrap(try packet.be32(12)),
    r: i32.wrap(try packet.be32(16)),
  }
}

// A reply repeats its request's seed and position, since packets can arrive in any order.
fn header(mark: u8, request: Request) -> List<u8> {
  claim result
    == tag(request.zoom, mark)[..]
      + big_endian_bytes(request.seed, 8)
      + big_endian_bytes(u32.wrap(request.q), 4)
      + big_endian_bytes(u32.wrap(request.r), 4)

  var bytes = copy tag(request.zoom, mark)[..]
  bytes.put_be64(request.seed)
  bytes.put_be32(u32.wrap(request.q))
  bytes.put_be32(u32.wrap(request.r))
  bytes
}

fn mask(ways: [Direction]) -> u32 {
  claim result == set_number(ways)

  var bits: u32 = 0
  for done, way in ways {
    invariant bits == set_number(ways[..done])

    bits |= 1 << Int(way)
  }

  bits
}

fn put_cell(edit bytes: List<u8>, cell: Cell) {
  claim bytes.size == (old bytes).size + cell_size and bytes[..(old bytes).size] == old bytes
  claim spells(bytes[(old bytes).size..], cell)

  bytes.put_be16(u16.wrap(cell.height))
  bytes.push(cell.site.code() * 16 + cell.terrain.code)
  links =
    mask(cell.supply) << 18 | mask(cell.roads) << 12 | mask(cell.outflows) << 6 | mask(cell.inflows)
  bytes.put_be32(u32(cell.river_width) << 24 | links)
}

fn patch_reply(world: World, stamp: u32, request: Request) -> List<u8> {
  claim never panics
  claim result.size == reply_size
  claim result[..20] == header(reply_mark, request)
  claim shows_patch(result, world, stamp, Hex { q: request.q, r: request.r })

  var reply = header(reply_mark, request)
  reply.put_be32(stamp)
  spec start = reply
  cells = patch.generate(world, Hex { q: request.q, r: request.r })
  for done, cell in cells {
    invariant holds_cells(reply, cells[..done]) and reply[..24] == start

    put_cell(edit reply, cell)
  }

  reply
}

fn put_tile(edit bytes: List<u8>, tile: Tile?) {
  claim bytes.size == (old bytes).size + cell_size and bytes[..(old bytes).size] == old bytes
  claim spells_tile(bytes[(old bytes).size..], tile)

  match tile {
    some(shown) => put_cell(edit bytes, shown)
    none => bytes.extend([0, 0, off_the_map_terrain, 0, 0, 0, 0])
  }
}

fn sheet_reply(world: World, stamp: u32, zoom: Zoom, request: Request) -> List<u8> {
  claim never panics
  claim result.size == reply_size
  claim result[..20] == header(reply_mark, request)
  claim shows_sheet(result, world, stamp, zoom, Hex { q: request.q, r: request.r })

  var reply = header(reply_mark, request)
  reply.put_be32(stamp)
  spec start = reply
  tiles = sheet.generate(world, zoom, Hex { q: request.q, r: request.r })
  for done, tile in tiles {
    invariant holds_tiles(reply, tiles[..done]) and reply[..24] == start

    put_tile(edit reply, tile)
  }

  reply
}

fn full_reply(world: World, stamp: u32, request: Request) -> List<u8> {
  match request.zoom {
    some(zoom) => sheet_reply(world, stamp, zoom, request)
    none => patch_reply(world, stamp, request)
  }
}

// Returns none for anything but a request, so that two servers can't keep replying to each other.
pub fn answer(atlas: Atlas, packet: [u8]) -> List<u8>? uses nothing {
  claim never panics
  claim terminates

  // A padded request always gets a whole patch or sheet, and nobody is sent more than was sent in
  // their name.
  claim (result is not none) == (packet.size >= 20 and has_request_tag(packet))
  claim if result is some(reply) {
    reply.size <= packet.size
      and if packet.size >= 1207 { reply.size >= 1207 } else { reply.size == 20 }
  }

  claim if result is some(reply) {
    reply[..3] == packet[..3]
      and reply[3] == (if packet.size >= 1207 { '!' } else { '<' })
      and reply[4..20] == packet[4..20]
  }

  claim if packet.size >= 1207 and result is some(reply) { replies_to(reply, packet, atlas) }

  request = try parse_request(packet)

  // A sender's address can be forged, and larger replies could be used to flood its real owner.
  if packet.size < reply_size { return header(too_short_mark, request) }

  stamp = atlas.stamp(request.seed)
  reply = match atlas.worlds.get(request.seed) {
    some(world) => full_reply(world, stamp, request)
    none => full_reply(World(request.seed), stamp, request)
  }

  if request.zoom is not none { return reply }

  // For the same reason, names only get the room that the request has to spare.
  cells = tiling.cells(Hex { q: request.q, r: request.r })
  reply + name_entries(atlas.names, request.seed, cells, packet.size - reply_size).bytes
}

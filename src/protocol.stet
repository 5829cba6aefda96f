// The packets that an editor and the server exchange. README.md gives their layout.

part protocol_layout, protocol_names, protocol_lost_names

import ./atlas { Atlas, Pin }
import ./cell { Cell, Site, Terrain }
import ./hex { Direction, Hex }
import ./names { Names }
import ./patch
import ./sheet { Tile, Zoom }
import ./tiling
import ./world { World }

// A tag's last byte says what kind of packet it is.
const request_mark: u8 = '?'
const reply_mark: u8 = '!'
const too_short_mark: u8 = '<'

const off_the_map_terrain: u8 = 15

const header_size = 20
const cell_size = 7

// This leaves out a patch's names. It fits in the 1,232 bytes that any IPv6 path carries without
// splitting a packet.
pub const reply_size = header_size + 4 + tiling.cell_count * cell_size

// A larger datagram is dropped.
pub const max_request_size = 1500

// It's for a sheet if it has a zoom, and otherwise for a patch.
data Request { zoom: Zoom?, seed: u64, q: i32, r: i32 }

fn Request.position(self) -> Hex { Hex { q: @q, r: @r } }

fn tag(zoom: Zoom?, mark: u8) -> [u8; 4] {
  if zoom is some(level) { ['Z', 'M', '0' + u8(level), mark] } else { ['H', 'E', 'X', mark] }
}

fn parse_request(packet: [u8]) -> Request? {
  claim if result is some(request) {
    packet.size >= 20
      and packet[4..12] == big_endian_bytes(request.seed, 8)
      and packet[12..16] == big_endian_bytes(u32.wrap(request.q), 4)
      and packet[16..20] == big_endian_bytes(u32.wrap(request.r), 4)
  }

  // The X of a patch's tag is no zoom.
  zoom = Zoom.of(Int(try packet.get(2)) - '0')
  if not packet.starts_with(tag(zoom, request_mark)) { return none }
  Request {
    zoom,
    seed: try packet.be64(4),
    q: i32.wrap(try packet.be32(12)),
    r: i32.wrap(try packet.be32(16)),
  }
}

// A reply repeats its request's seed and position, since packets can arrive in any order.
fn header(mark: u8, request: Request) -> List<u8> {
  claim result
    == tag(request.zoom, mark)[..]
      + big_endian_bytes(request.seed, 8)
      + big_endian_bytes(u32.wrap(request.q), 4)
      + big_endian_bytes(u32.wrap(request.r), 4)

  var bytes = copy tag(request.zoom, mark)[..]
  bytes.put_be64(request.seed)
  bytes.put_be32(u32.wrap(request.q))
  bytes.put_be32(u32.wrap(request.r))
  bytes
}

fn mask(ways: [Direction]) -> u32 {
  claim result == set_number(ways)

  var bits: u32 = 0
  for done, way in ways {
    invariant bits == set_number(ways[..done])

    bits |= 1 << Int(way)
  }

  bits
}

fn put_cell(edit bytes: List<u8>, cell: Cell) {
  claim bytes.size == (old bytes).size + cell_size and bytes[..(old bytes).size] == old bytes
  claim spells(bytes[(old bytes).size..], cell)

  bytes.put_be16(u16.wrap(cell.height))
  bytes.push(cell.site.code() * 16 + cell.terrain.code)
  links =
    mask(cell.supply) << 18 | mask(cell.roads) << 12 | mask(cell.outflows) << 6 | mask(cell.inflows)
  bytes.put_be32(u32(cell.river_width) << 24 | links)
}

fn put_tile(edit bytes: List<u8>, tile: Tile?) {
  claim bytes.size == (old bytes).size + cell_size and bytes[..(old bytes).size] == old bytes
  claim spells_tile(bytes[(old bytes).size..], tile)

  match tile {
    some(shown) => put_cell(edit bytes, shown)
    none => bytes.extend([0, 0, off_the_map_terrain, 0, 0, 0, 0])
  }
}

fn put_cells(edit reply: List<u8>, cells: [Cell]) {
  proved require reply.size == 24 and cells.size == tiling.cell_count
  claim never panics
  claim holds_cells(reply, cells) and reply[..24] == old reply

  for cell in cells { put_cell(edit reply, cell) }
}

fn put_tiles(edit reply: List<u8>, tiles: [Tile?]) {
  proved require reply.size == 24 and tiles.size == tiling.cell_count
  claim never panics
  claim holds_tiles(reply, tiles) and reply[..24] == old reply

  for tile in tiles { put_tile(edit reply, tile) }
}

// All of the reply to a padded request. A patch's names get up to `room` bytes.
fn full_reply(world: World, names: Names, stamp: u32, request: Request, room: Size) -> List<u8> {
  claim never panics
  claim reply_size <= result.size <= reply_size + room
  claim result[..20] == header(reply_mark, request)
  claim match request.zoom {
    some(zoom) =>
      result.size == reply_size and shows_sheet(result, world, stamp, zoom, request.position())
    none => shows_patch(result[..reply_size], world, stamp, request.position())
      and shows_names(result[reply_size..], names, request.seed, request.position(), room)
  }

  at = request.position()
  var reply = header(reply_mark, request)
  reply.put_be32(stamp)
  match request.zoom {
    some(zoom) => put_tiles(edit reply, sheet.generate(world, zoom, at))
    none => {
      put_cells(edit reply, patch.generate(world, at))
      reply.extend(name_entries(names, request.seed, tiling.cells(at), room).bytes)
    }
  }

  reply
}

// Returns none for anything but a request, so that two servers can't keep replying to each other.
pub fn answer(atlas: Atlas, packet: [u8]) -> List<u8>? uses nothing {
  claim never panics
  claim terminates

  // A padded request always gets a whole patch or sheet, and nobody is sent more than was sent in
  // their name.
  claim (result is not none) == (packet.size >= 20 and has_request_tag(packet))
  claim if result is some(reply) {
    reply.size <= packet.size
      and if packet.size >= 1207 { reply.size >= 1207 } else { reply.size == 20 }
  }

  claim if result is some(reply) {
    reply[..3] == packet[..3]
      and reply[3] == (if packet.size >= 1207 { '!' } else { '<' })
      and reply[4..20] == packet[4..20]
  }

  claim if packet.size >= 1207 and result is some(reply) { replies_to(reply, packet, atlas) }

  request = try parse_request(packet)

  // A sender's address can be forged, and larger replies could be used to flood its real owner.
  if packet.size < reply_size { return header(too_short_mark, request) }

  // For the same reason, names only get the room that the request has to spare.
  (stamp, room) = (atlas.stamp(request.seed), packet.size - reply_size)
  match atlas.worlds.get(request.seed) {
    some(world) => full_reply(world, atlas.names, stamp, request, room)
    none => full_reply(World(request.seed), atlas.names, stamp, request, room)
  }
}

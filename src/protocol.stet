// The packets that an editor and the server exchange. README.md gives their layout.

part protocol_layout

import ./atlas { Atlas }
import ./cell { Cell, Site, Terrain }
import ./hex { Direction, Hex }
import ./patch
import ./tiling
import ./world { World }

const request_tag = "HEX?"
const patch_tag = "HEX!"
const too_short_tag = "HEX<"

const header_size = 20
const cell_size = 7

// This fits in the 1,232 bytes that any IPv6 path carries without splitting a packet.
pub const reply_size = header_size + 4 + tiling.cell_count * cell_size

data Request { seed: u64, q: i32, r: i32 }

fn parse_request(packet: [u8]) -> Request? {
  if not packet.starts_with(request_tag) { return none }
  Request {
    seed: try packet.be64(4),
    q: i32.wrap(try packet.be32(12)),
    r: i32.wrap(try packet.be32(16)),
  }
}

// A reply repeats its request's seed and position, since packets can arrive in any order.
fn header(tag: Str, request: Request) -> List<u8> {
  claim result
    == tag
      + big_endian_bytes(request.seed, 8)
      + big_endian_bytes(u32.wrap(request.q), 4)
      + big_endian_bytes(u32.wrap(request.r), 4)

  var bytes = copy tag.bytes
  bytes.put_be64(request.seed)
  bytes.put_be32(u32.wrap(request.q))
  bytes.put_be32(u32.wrap(request.r))
  bytes
}

fn mask(ways: [Direction]) -> u32 {
  claim result == set_number(ways)

  var bits: u32 = 0
  for done, way in ways {
    invariant bits == set_number(ways[..done])

    bits |= 1 << Int(way)
  }

  bits
}

fn put_cell(edit bytes: List<u8>, cell: Cell) {
  claim bytes.size == (old bytes).size + cell_size and bytes[..(old bytes).size] == old bytes
  claim spells(bytes[(old bytes).size..], cell)

  bytes.put_be16(u16.wrap(cell.height))
  bytes.push(cell.site.code() * 16 + cell.terrain.code)
  links =
    mask(cell.supply) << 18 | mask(cell.roads) << 12 | mask(cell.outflows) << 6 | mask(cell.inflows)
  bytes.put_be32(u32(cell.river_width) << 24 | links)
}

fn patch_reply(world: World, request: Request) -> List<u8> {
  claim never panics
  claim result.size == reply_size
  claim result[..20] == header(patch_tag, request)
  claim shows_patch(result, world, Hex { q: request.q, r: request.r })

  var reply = header(patch_tag, request)
  reply.put_be32(world.stamp)
  spec start = reply
  cells = patch.generate(world, Hex { q: request.q, r: request.r })
  for done, cell in cells {
    invariant holds_cells(reply, cells[..done]) and reply[..24] == start

    put_cell(edit reply, cell)
  }

  reply
}

// Returns none for anything but a request, so that two servers can't keep replying to each other.
pub fn answer(atlas: Atlas, packet: [u8]) -> List<u8>? uses nothing {
  claim never panics
  claim terminates

  // A padded request always gets a whole patch, and nobody is sent more than was sent in their
  // name.
  claim (result is not none) == (packet.size >= 20 and packet.starts_with("HEX?"))
  claim if result is some(reply) {
    reply.size <= packet.size and reply.size == if packet.size >= 1207 { 1207 } else { 20 }
  }

  claim if result is some(reply) {
    reply[..4] == (if packet.size >= 1207 { "HEX!" } else { "HEX<" })
      and reply[4..20] == packet[4..20]
  }

  claim if packet.size >= 1207 and result is some(reply) { replies_to(reply, packet, atlas) }

  request = try parse_request(packet)

  // A sender's address can be forged, and larger replies could be used to flood its real owner.
  if packet.size < reply_size { return header(too_short_tag, request) }

  if atlas.worlds.get(request.seed) is some(world) { return patch_reply(world, request) }
  patch_reply(World(request.seed), request)
}

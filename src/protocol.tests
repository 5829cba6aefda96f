import crc
import ./editor

fn ask(packet: [u8]) -> List<u8>? { answer(Atlas([]), packet) }

test "a request gets a whole patch, under its own seed and position" (seed: u64, q: i32, r: i32) {
  reply = ask(editor.request(seed, q, r)) else []
  expect reply.size == 1207
  expect reply.starts_with(editor.header("HEX!", seed, q, r))
}

test "a request without its padding is told so" {
  size = each(20, 21, 1206)
  expect ask(editor.request(7, -1, 2)[..size]) == editor.header("HEX<", 7, -1, 2)
}

test "anything but a request is ignored" {
  request = editor.request(7, -1, 2)
  expect ask(request[..each(0, 4, 19)]) is none
  expect ask(ask(request) else []) is none
  expect ask(ask(request[..20]) else []) is none
}

test "a cell's fields are packed where README.md says" {
  var bytes = List<u8>()
  put_cell(edit bytes, Cell {
    at: Hex { q: 0, r: 0 },
    height: -2,
    terrain: :forest,
    site: :landmark(:mine),
    inflows: [:east, :north_east],
    outflows: [:south_east],
    river_width: 200,
    roads: [:south_west],
    supply: [:west, :north_west],
  })

  expect bytes[..4] == [0xff, 0xfe, 0xa6, 200]
  expect bytes.be32(3) == 200 << 24 | 0b011000_000100_000010_100001
}

// Designers keep only a seed, so a change that fails this has redrawn their maps.
test "a seed's map stays the same from one release to the next" {
  replies = List.filled_by(12, q => ask(editor.request(10, i32(q - 10), 11)) else [])
  expect crc.crc32(0, replies.flat_map(reply => reply)) == 3750114212
}

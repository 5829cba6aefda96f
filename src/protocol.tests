import ./editor

fn ask(packet: [u8]) -> List<u8>? { answer(Atlas([]), packet) }

test "a request gets a whole patch, under its own seed and position" (seed: u64, q: i32, r: i32) {
  reply = ask(editor.request(seed, q, r)) else []
  expect reply.size == 1207
  expect reply.starts_with(editor.header("HEX!", seed, q, r))
}

test "a request without its padding is told so" {
  size = each(20, 21, 1206)
  expect ask(editor.request(7, -1, 2)[..size]) == editor.header("HEX<", 7, -1, 2)
}

test "anything but a request is ignored" {
  request = editor.request(7, -1, 2)
  expect ask(request[..each(0, 4, 19)]) is none
  expect ask(ask(request) else []) is none
  expect ask(ask(request[..20]) else []) is none
}

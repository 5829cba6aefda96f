import ./editor

test "a request gets a whole patch, under its own seed and position" (seed: u64, q: i32, r: i32) {
  reply = answer(editor.request(seed, q, r)) else []
  expect reply.size == 1207
  expect reply.starts_with(editor.header("HEX!", seed, q, r))
}

test "a request without its padding is told so" {
  size = each(20, 21, 1206)
  expect answer(editor.request(7, -1, 2)[..size]) == editor.header("HEX<", 7, -1, 2)
}

test "anything but a request is ignored" {
  request = editor.request(7, -1, 2)
  expect answer(request[..each(0, 4, 19)]) is none
  expect answer(answer(request) else []) is none
  expect answer(answer(request[..20]) else []) is none
}

// Plays a designer's editor, as README.md describes the protocol.

pub fn header(tag: Str, seed: u64, q: i32, r: i32) -> List<u8> {
  concat([tag, seed.be_bytes(), u32.wrap(q).be_bytes(), u32.wrap(r).be_bytes()])
}

pub fn padded(tag: Str, seed: u64, q: i32, r: i32, size: Size = 1207, filler: u8 = 0) -> List<u8> {
  var bytes = header(tag, seed, q, r)
  bytes.grow_to(size, filler)
  bytes
}

pub fn request(seed: u64, q: i32, r: i32, size: Size = 1207) -> List<u8> {
  padded("HEX?", seed, q, r, size)
}

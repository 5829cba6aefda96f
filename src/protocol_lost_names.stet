// Finds the names that the server warns of as it starts, and proves that replies agree.

part of protocol

// Lists the positions in `pins` of the names that even the largest request doesn't get.
pub fn lost_names(atlas: Atlas, pins: [Pin]) -> List<Int> {
  proved require every pin in pins { pin.is_on_the_map() and pin.is_named_in(atlas.names) }
  claim never panics
  claim every index: Int {
    result.has(index) == (0 <= index < pins.size and is_lost(atlas.names, pins[index]))
  }

  claim every i in 1..result.size { result[i - 1] < result[i] }

  var lost = List<Int>(), by_patch = Map<(u64, Hex), List<Hex>>()
  for index, pin in pins {
    invariant every i: Int {
      lost.has(i) == (0 <= i < index and is_lost(atlas.names, pins[i]))
    }

    invariant every key, left_out in by_patch {
      tiling.is_on_map(key.1) and every cell: Hex {
        left_out.has(cell)
          == (atlas.names.by_place.has((key.0, cell))
            and is_omitted_from(atlas.names, key.0, key.1, cell))
      }
    }

    if pin.name.is_empty() { continue }

    at = tiling.patch_of(pin.cell())
    left_out = by_patch.get_or_insert_by((pin.seed, at), () => {
      name_entries(atlas.names, pin.seed, tiling.cells(at), max_request_size - reply_size).left_out
    })

    if left_out.has(pin.cell()) { lost.push(index) }
  }

  lost
}

// The largest request for the patch `at` gets no name for the cell.
spec fn is_omitted_from(names: Names, seed: u64, at: Hex, cell: Hex) -> Bool {
  tiling.is_on_map(at)
    and omits(entries_that_fit(names, seed, tiling.cells(at), 1500 - 1207), tiling.cells(at), cell)
}

spec fn is_lost(names: Names, pin: Pin) -> Bool {
  not pin.name.is_empty()
    and is_omitted_from(names, pin.seed, tiling.patch_of(pin.cell()), pin.cell())
}

// A name is listed as lost exactly when the reply to a request of 1,500 bytes for its patch lacks
// it.
pub proof fn lost_names_are_those_not_sent(
  atlas: Atlas,
  pins: [Pin],
  index: Int,
  packet: [u8],
  q: i32,
  r: i32,
) {
  require every pin in pins { pin.is_on_the_map() and pin.is_named_in(atlas.names) }
  require 0 <= index < pins.size and tiling.covers(Hex { q, r }, pins[index].cell())
  require packet.size == 1500 and packet.starts_with("HEX?") and packet.be64(4) == pins[index].seed
  require packet.be32(12) == u32.wrap(q) and packet.be32(16) == u32.wrap(r)
  claim answer(atlas, packet) is some(reply)
    and lost_names(atlas, pins).has(index)
      == (not pins[index].name.is_empty()
        and omits(reply[1207..], tiling.cells(Hex { q, r }), pins[index].cell()))

  tiling.no_overlap(Hex { q, r }, tiling.patch_of(pins[index].cell()), pins[index].cell())
}

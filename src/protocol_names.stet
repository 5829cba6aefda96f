// Packs the names that follow a patch's cells, and proves that an editor can read them back.

part of protocol

// Each of a patch's named cells either has an entry in `bytes`, or is left out.
data NameEntries { bytes: List<u8>, left_out: List<Hex> }

// Takes the cells in order, and leaves out a name that doesn't fit in what's left of `room`.
fn name_entries(names: Names, seed: u64, cells: [Hex], room: Size) -> NameEntries {
  proved require cells.size <= tiling.cell_count
  claim never panics
  claim result.bytes.size <= room
  claim result.bytes == entries_that_fit(names, seed, cells, room)
  claim reads_true(result.bytes, names, seed, cells, 0)
  claim every cell: Hex {
    result.left_out.has(cell)
      == (names.by_place.has((seed, cell)) and omits(result.bytes, cells, cell))
  }

  proof entries_read_true(names, seed, cells, room)
  var bytes = List<u8>(), left_out = List<Hex>()
  for place, cell in cells {
    invariant bytes.size <= room and bytes == entries_that_fit(names, seed, cells[..place], room)
    invariant every done in places_in(bytes) { done < place }
    invariant every other: Hex {
      left_out.has(other)
        == (names.by_place.has((seed, other)) and omits(bytes, cells[..place], other))
    }

    name = names.by_place.get((seed, cell)) else continue
    if bytes.size + 2 + name.size <= room {
      proof entries_read_true(names, seed, cells[..place], room)
      proof places_add_up(
        bytes,
        [u8(place), u8(name.size)] + name.bytes,
        names,
        seed,
        cells[..place],
        0,
      )
      bytes.extend([u8(place), u8(name.size)])
      bytes.extend(name)
    } else {
      left_out.push(cell)
    }
  }

  NameEntries { bytes, left_out }
}

proof fn entries_read_true(names: Names, seed: u64, cells: [Hex], room: Int) {
  require cells.size <= 256
  claim reads_true(entries_that_fit(names, seed, cells, room), names, seed, cells, 0)

  if cells.last() is some(last) {
    before = cells[..cells.size - 1]
    earlier = entries_that_fit(names, seed, before, room)
    entries_read_true(names, seed, before, room)
    reads_on(earlier, [], names, seed, cells, 0)
    if names.by_place.get((seed, last)) is some(name) {
      entry = [u8.wrap(cells.size - 1), u8.wrap(name.size)] + name.bytes
      reads_on(earlier, entry, names, seed, cells, 0)
    }
  }
}

// Entries for the earlier cells can be followed by one for the last, or by nothing.
proof fn reads_on(bytes: [u8], more: [u8], names: Names, seed: u64, cells: [Hex], first: Int) {
  require 0 <= first < cells.size and reads_true(bytes, names, seed, cells[..cells.size - 1], first)
  require reads_true(more, names, seed, cells, cells.size - 1)
  claim reads_true(bytes + more, names, seed, cells, first)

  if bytes.size >= 2 {
    end = 2 + Int(bytes[1])
    reads_on(bytes[end..], more, names, seed, cells, Int(bytes[0]) + 1)
  }
}

proof fn places_add_up(bytes: [u8], more: [u8], names: Names, seed: u64, cells: [Hex], first: Int) {
  require reads_true(bytes, names, seed, cells, first)
  claim places_in(bytes + more) == places_in(bytes) + places_in(more)

  if bytes.size >= 2 {
    places_add_up(bytes[2 + Int(bytes[1])..], more, names, seed, cells, Int(bytes[0]) + 1)
  }
}

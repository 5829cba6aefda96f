// What the landmarks are called. Names are kept out of a World, so no cell or tile depends on one.

import splitmix
import ./hex { Hex }

// A reply gives a name's length in one byte.
pub const max_name_size = 255

pub type Name = Text where 1 <= it.size <= max_name_size

pub type Names {
  pub readonly by_place: Map<(u64, Hex), Name> = Map(),  // by seed and cell
  stamps: Map<u64, u32> = Map(),
}
  claim every seed, _ in @stamps { @has_any_for(seed) }

pub spec fn Names.has_any_for(self, seed: u64) -> Bool {
  any place, _ in @by_place { place.0 == seed }
}

pub fn Names.new() -> Names {
  claim result.by_place.is_empty()

  Names {}
}

pub fn Names.add(edit self, seed: u64, cell: Hex, take name: Name) {
  require not @by_place.has((seed, cell))
  claim never panics
  claim every place: (u64, Hex) {
    @by_place.get(place) == if place == (seed, cell) { name } else { (old @by_place).get(place) }
  }

  @stamps[seed] = @stamp(seed) +% hash(cell, name)
  @by_place[(seed, cell)] = name
}

// This changes with a seed's names, whatever order they were added in.
pub fn Names.stamp(self, seed: u64) -> u32 {
  claim @has_any_for(seed) or result == 0

  @stamps.get(seed) else 0
}

// The cell is mixed in, so that swapping two names changes the stamp. So is the size, since `mix`
// leaves 0 as it is.
fn hash(cell: Hex, name: Str) -> u32 {
  var mixed = u64(name.size)
  for number in [cell.q, cell.r] {
    mixed = splitmix.mix(splitmix.mix(mixed) +% u64.wrap(number))
  }

  for byte in name.bytes { mixed = splitmix.mix(mixed +% u64(byte)) }
  u32.wrap(mixed)
}

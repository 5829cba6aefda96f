// The designers' file of landmarks, sorted into the worlds that they're pinned in.

import json { Json }
import ./cell { Landmark }
import ./hex { Hex }
import ./names { Names, max_name_size }
import ./tiling
import ./world { World }

// This is wider than the map, and only keeps the arithmetic in range.
type Coordinate = Int where -1_000_000_000_000 <= it <= 1_000_000_000_000

// An empty name is the same as none.
pub data Pin is Json { seed: u64, q: Coordinate, r: Coordinate, kind: Landmark, name: Text = "" }

pub fn Pin.cell(self) -> Hex { Hex { q: @q, r: @r } }

// Each case has the landmark's position in the file, from 1.
pub type PinError = pinned_twice(Int) | off_the_map(Int) | name_too_long(Int)

pub PinError is Shown {
  fn text(self) -> LogLine {
    match self {
      :pinned_twice(number) => "landmark {number} is on the same cell as an earlier one"
      :off_the_map(number) => "landmark {number} is beyond the last patch"
      :name_too_long(number) => "landmark {number} has a name of more than {max_name_size} bytes"
    }
  }
}

// Only seeds that have a landmark are here.
pub type Atlas { pub readonly worlds: Map<u64, World>, pub readonly names: Names }
  claim every seed, world in @worlds { world.seed == seed }

// The world that a request for this seed is about.
pub spec fn Atlas.world(self, seed: u64) -> World {
  claim result.seed == seed

  @worlds.get(seed) else World(seed)
}

// This changes with a seed's landmarks and with their names.
pub fn Atlas.stamp(self, seed: u64) -> u32 {
  claim @names.has_any_for(seed) or result == @world(seed).stamp

  (@worlds.get(seed)?.stamp else 0) +% @names.stamp(seed)
}

spec fn Pin.is_at(self, seed: u64, cell: Hex) -> Bool {
  @seed == seed and @q == cell.q and @r == cell.r
}

// Each landmark in `worlds` is one of the pins, for that seed and cell.
spec fn are_from(worlds: Map<u64, World>, pins: [Pin]) -> Bool {
  every seed, world in worlds {
    every cell, kind in world.landmarks {
      any pin in pins { pin.is_at(seed, cell) and pin.kind == kind }
    }
  }
}

// Each name is that of one of the pins, for that seed and cell.
spec fn are_given_by(names: Names, pins: [Pin]) -> Bool {
  every place, name in names.by_place {
    any pin in pins { pin.is_at(place.0, place.1) and pin.name == name }
  }
}

pub spec fn Pin.is_named_in(self, names: Names) -> Bool {
  if names.by_place.get((@seed, Hex { q: @q, r: @r })) is some(name) {
    name == @name
  } else {
    @name.is_empty()
  }
}

pub spec fn Pin.is_on_the_map(self) -> Bool {
  any q: i32, r: i32 { tiling.covers(Hex { q, r }, Hex { q: @q, r: @r }) }
}

pub fn Atlas.new(pins: [Pin]) -> Atlas fails PinError {
  claim never panics

  // No pin is lost or overwritten by another.
  claim if succeeds {
    every pin in pins {
      result.worlds.get(pin.seed) is some(world)
        and world.landmarks.get(Hex { q: pin.q, r: pin.r }) == pin.kind
    }
  }

  // No world has a landmark that wasn't pinned in it.
  claim if succeeds { are_from(result.worlds, pins) }

  // Each landmark has the name that it was given, and there are no other names.
  claim if succeeds {
    are_given_by(result.names, pins) and every pin in pins { pin.is_named_in(result.names) }
  }

  claim if succeeds {
    every pin in pins { pin.is_on_the_map() }
  }

  // A file is only refused for a real mistake, in the landmark that the error names.
  claim if fails :pinned_twice(number) {
    1 <= number <= pins.size
      and any earlier in pins[..number - 1] { pins[number - 1].is_at(earlier.seed, earlier.cell()) }
  }

  claim if fails :off_the_map(number) {
    1 <= number <= pins.size and not pins[number - 1].is_on_the_map()
  }

  claim if fails :name_too_long(number) {
    1 <= number <= pins.size and pins[number - 1].name.size > 255
  }

  var worlds = Map<u64, World>(), names = Names()
  for index, pin in pins {
    invariant every done in pins[..index] {
      worlds.get(done.seed) is some(pinned) and pinned.landmarks.get(done.cell()) == done.kind
    }

    invariant are_from(worlds, pins[..index])
    invariant every seed, known in worlds { known.seed == seed }
    invariant are_given_by(names, pins[..index])
    invariant every done in pins[..index] { done.is_named_in(names) }

    patch = tiling.patch_of(pin.cell())
    if i32.of(patch.q) is none or i32.of(patch.r) is none { fail :off_the_map(index + 1) }

    edit world = worlds.get_or_insert(pin.seed, World(pin.seed))
    if world.is_pinned(pin.cell()) { fail :pinned_twice(index + 1) }
    world.pin(pin.cell(), pin.kind)

    if pin.name.size > max_name_size { fail :name_too_long(index + 1) }
    if not pin.name.is_empty() { names.add(pin.seed, pin.cell(), pin.name) }
  }

  Atlas { worlds, names }
}

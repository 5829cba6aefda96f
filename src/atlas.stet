// The designers' file of landmarks, sorted into the worlds that they're pinned in.

import json { Json }
import ./cell { Landmark }
import ./hex { Hex }
import ./tiling
import ./world { World }

// This is wider than the map, and only keeps the arithmetic in range.
type Coordinate = Int where -1_000_000_000_000 <= it <= 1_000_000_000_000

// The name is for whoever reads the file, and isn't sent.
pub data Pin is Json { seed: u64, q: Coordinate, r: Coordinate, kind: Landmark, name: Text = "" }

pub fn Pin.cell(self) -> Hex { Hex { q: @q, r: @r } }

// Each case has the landmark's position in the file, from 1.
pub type PinError = pinned_twice(Int) | off_the_map(Int)

pub PinError is Shown {
  fn text(self) -> LogLine {
    match self {
      :pinned_twice(number) => "landmark {number} is on the same cell as an earlier one"
      :off_the_map(number) => "landmark {number} is beyond the last patch"
    }
  }
}

// Only seeds that have a landmark are here.
pub type Atlas { pub readonly worlds: Map<u64, World> }

pub fn Atlas.new(pins: [Pin]) -> Atlas fails PinError {
  // No pin is lost or overwritten by another.
  claim if succeeds {
    every pin in pins {
      result.worlds.get(pin.seed) is some(world) and world.landmarks.get(pin.cell()) == pin.kind
    }
  }

  var worlds = Map<u64, World>()
  for index, pin in pins {
    invariant every done in pins[..index] {
      worlds.get(done.seed) is some(pinned) and pinned.landmarks.get(done.cell()) == done.kind
    }

    patch = tiling.patch_of(pin.cell())
    if i32.of(patch.q) is none or i32.of(patch.r) is none { fail :off_the_map(index + 1) }

    edit world = worlds.get_or_insert(pin.seed, World(pin.seed))
    if world.is_pinned(pin.cell()) { fail :pinned_twice(index + 1) }
    world.pin(pin.cell(), pin.kind)
  }

  Atlas { worlds }
}

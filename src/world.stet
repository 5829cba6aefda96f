// All that a patch depends on, apart from its position: a seed, and the landmarks pinned there.

import splitmix
import ./cell { Landmark }
import ./hex { Hex }
import ./relief { Height }
import ./tiling

pub type World {
  pub readonly seed: u64,
  pub readonly landmarks: Map<Hex, Landmark> = Map(),
  pinned_patches: Map<Hex, Landmark> = Map(),

  // This changes with the landmarks, so an editor can tell when the patches it kept are stale. It
  // doesn't depend on the order that they were pinned in.
  pub readonly stamp: u32 = 0,
}
  // `pinned_patches` has exactly the patches that hold a landmark, and the lowest code in each.
  claim every cell, kind in @landmarks {
    any patch, lowest in @pinned_patches { tiling.covers(patch, cell) and lowest.code <= kind.code }
  }
  claim every patch, lowest in @pinned_patches {
    any cell, kind in @landmarks { tiling.covers(patch, cell) and kind == lowest }
  }

pub fn World.new(seed: u64) -> World {
  claim result.seed == seed and result.landmarks.is_empty() and result.stamp == 0

  World { seed }
}

pub fn World.is_pinned(self, cell: Hex) -> Bool { @landmarks.has(cell) }

pub fn World.has_pin_in(self, patch: Hex) -> Bool {
  claim result == any cell, _ in @landmarks { tiling.covers(patch, cell) }

  @pinned_patches.has(patch)
}

// Of several landmarks, returns the one with the lowest code.
pub fn World.landmark_in(self, patch: Hex) -> Landmark? {
  claim every cell, kind in @landmarks {
    if tiling.covers(patch, cell) { result is some(lowest) and lowest.code <= kind.code }
  }

  claim if result is some(lowest) {
    any cell, kind in @landmarks { tiling.covers(patch, cell) and kind == lowest }
  }

  @pinned_patches.get(patch)
}

pub fn World.pin(edit self, cell: Hex, landmark: Landmark) {
  require not @is_pinned(cell)
  proved require tiling.is_cell_in_range(cell)
  claim @seed == old @seed
  claim every at: Hex {
    @landmarks.get(at) == if at == cell { landmark } else { (old @landmarks).get(at) }
  }

  @landmarks[cell] = landmark
  edit lowest = @pinned_patches.get_or_insert(tiling.patch_of(cell), landmark)
  if landmark.code < lowest.code { lowest = landmark }

  place = splitmix.mix(splitmix.mix(u64.wrap(cell.q)) +% u64.wrap(cell.r))
  @stamp +%= u32.wrap(splitmix.mix(place +% u64(landmark.code)))
}

// Returns a cell's height before any river cuts it. A landmark at sea gets an island.
pub fn World.ground(self, cell: Hex) -> Height {
  proved require tiling.is_cell_in_range(cell)
  claim never panics
  claim if @is_pinned(cell) { result >= 0 }

  height = relief.height(@seed, cell)
  if @is_pinned(cell) { max(height, 0) } else { height }
}

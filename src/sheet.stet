// Generates a sheet: a zoomed-out view of 169 tiles, each of which stands for a square of patches.

import ./cell { Cell, Site }
import ./hex { Hex }
import ./relief
import ./tiling
import ./world { World }

// A tile is 2^zoom patches on a side.
pub type Zoom = Int where 0 <= it <= 4

// A tile has the same parts as a cell, and its `at` is a tile's position.
pub type Tile = Cell

// Lists the tiles around `middle`, in the order of a patch's cells. One that's off the map is none.
pub fn generate(world: World, zoom: Zoom, middle: Hex) -> List<Tile?> uses nothing {
  proved require tiling.is_on_map(middle)

  tiling.cells(Hex { q: 0, r: 0 }).map(offset => tile(world, zoom, middle.plus(offset)))
}

fn tile(world: World, zoom: Zoom, at: Hex) -> Tile? {
  if not is_on_map(zoom, at) { return none }

  span = 1 << zoom
  center = tiling.center(Hex { q: at.q * span + span / 2, r: at.r * span + span / 2 })
  height = relief.height(world.seed, center)
  Tile {
    at,
    height: i16(height),
    terrain: relief.terrain(height, relief.rain(world.seed, center)),
    site: site(world, patches_in(zoom, at)),
    inflows: [],
    outflows: [],
    river_width: 0,
    roads: [],
    supply: [],
  }
}

// The map's edges never cut through a tile, at any zoom.
fn is_on_map(zoom: Zoom, at: Hex) -> Bool {
  i32.of(at.q << zoom) is not none and i32.of(at.r << zoom) is not none
}

fn patches_in(zoom: Zoom, at: Hex) -> List<Hex> {
  span = 1 << zoom
  List.filled_by(span * span, i => Hex { q: at.q * span + i % span, r: at.r * span + i / span })
}

fn site(world: World, patches: [Hex]) -> Site {
  landmarks = patches.filter_map(patch => world.landmark_in(patch))
  if landmarks.min_by(landmark => landmark.code) is some(lowest) { return :landmark(lowest) }
  :empty
}

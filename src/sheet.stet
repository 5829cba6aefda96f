// Generates a sheet: a zoomed-out view of 169 tiles, each of which stands for a square of patches.

part sheet_edges, sheet_rules

import ./cell { Cell, Settlement, Site, Traffic }
import ./hex { Direction, Hex, Link }
import ./outline { PatchSide }
import ./patch
import ./plans { Plans }
import ./relief
import ./rivers
import ./sites
import ./tiling
import ./world { World }

// A tile is 2^zoom patches on a side.
pub type Zoom = Int where 0 <= it <= 4

// Beyond this, a sheet covers too many basins to plan, so it only shows the land and landmarks.
const max_planned_zoom = 2

// A tile has the same parts as a cell, and its `at` is a tile's position.
pub type Tile = Cell

// Lists the tiles around `middle`, in the order of a patch's cells. One that's off the map is none.
pub fn generate(world: World, zoom: Zoom, middle: Hex) -> List<Tile?> uses nothing {
  proved require tiling.is_on_map(middle)
  claim never panics
  claim terminates
  claim result.size == tiling.cell_count

  // A tile is the same in every sheet that has it.
  claim every i, offset in tiling.cells(Hex { q: 0, r: 0 }) {
    is_tile(world, zoom, middle.plus(offset), result[i])
  }

  claim every found in result {
    if found is some(shown) {
      is_shown(world, zoom, shown) and marks_landmarks(world, zoom, shown)
    }
  }

  // Each tile is in its place, and is only left out if no request could name its patches.
  claim every i, offset in tiling.cells(Hex { q: 0, r: 0 }) {
    at = middle.plus(offset)
    n = [1, 2, 4, 8, 16][zoom]
    result[i]?.at == if is_i32(at.q * n) and is_i32(at.r * n) { at } else { none }
  }

  var tiles = List<Tile?>(), plans = Plans()
  offsets = tiling.cells(Hex { q: 0, r: 0 })
  for done, offset in offsets {
    invariant plans.are_for(world) and tiles.size == done
    invariant every i in 0..done { is_tile(world, zoom, middle.plus(offsets[i]), tiles[i]) }

    at = middle.plus(offset)
    if is_on_map(zoom, at) {
      tiles.push(tile(world, zoom, at, outline.sides(world, steps_from(zoom, at), edit plans)))
    } else {
      tiles.push(none)
    }
  }

  tiles
}

// Lists the steps from each of the tile's patches to its neighbors, at a zoom that shows crossings.
fn steps_from(zoom: Zoom, at: Hex) -> List<Link> {
  proved require is_on_map(zoom, at)
  claim never panics
  claim terminates
  claim every step in result { outline.is_step(step) }
  claim every step: Link {
    result.has(step) == (zoom <= 2 and covers(zoom, at, step.from) and step.from.touches(step.to))
  }

  if zoom > max_planned_zoom { return [] }

  var steps = List<Link>()
  patches = patches_in(zoom, at)
  for done, from in patches {
    invariant every step: Link {
      steps.has(step) == (patches[..done].has(step.from) and step.from.touches(step.to))
    }

    steps.append(from.neighbors().map(to => Link { from, to }))
  }

  steps
}

// `sides` are those of the tile's patches, and are empty at a zoom that doesn't show crossings.
fn tile(world: World, zoom: Zoom, at: Hex, sides: [PatchSide]) -> Tile {
  proved require is_on_map(zoom, at)
  claim never panics
  claim terminates
  claim result.at == at and marks_landmarks(world, zoom, result)
  claim every traffic: Traffic, way: Direction {
    result.carries(traffic, way) == lead_out(zoom, at, sides, traffic, way)
  }

  span = 1 << zoom
  center = tiling.center(Hex { q: at.q * span + span / 2, r: at.r * span + span / 2 })
  height = relief.height(world.seed, center)
  Tile {
    at,
    height: i16(height),
    terrain: relief.terrain(height, relief.rain(world.seed, center)),
    site: site(world, patches_in(zoom, at), sides),
    inflows: crossed(zoom, at, sides, :river_in),
    outflows: crossed(zoom, at, sides, :river_out),
    river_width: river_width(zoom, at, sides),
    roads: crossed(zoom, at, sides, :road),
    supply: crossed(zoom, at, sides, :supply),
  }
}

// A step between patches needn't be in the same direction as the one between their tiles.
fn crossed(zoom: Zoom, at: Hex, sides: [PatchSide], traffic: Traffic) -> List<Direction> {
  proved require is_on_map(zoom, at)
  claim never panics
  claim every way: Direction { result.has(way) == lead_out(zoom, at, sides, traffic, way) }

  hex.directions_where(way => {
    sides.any(side => tile_of(zoom, side.step.to) == at.step(way) and side.carries(traffic))
  })
}

fn river_width(zoom: Zoom, at: Hex, sides: [PatchSide]) -> u8 {
  exits = sides.filter(side => side.carries(:river_out) and tile_of(zoom, side.step.to) != at)
  flow = exits.filter_map(side => side.seam.river?.flow).max() else return 0
  u8(rivers.usual_width(flow).clamp(1, 255))
}

fn tile_of(zoom: Zoom, patch: Hex) -> Hex {
  claim every at: Hex { (result == at) == covers(zoom, at, patch) }

  Hex { q: patch.q >> zoom, r: patch.r >> zoom }
}

// The map's edges never cut through a tile, at any zoom.
fn is_on_map(zoom: Zoom, at: Hex) -> Bool {
  limit = 1 << (31 - zoom)
  -limit <= at.q < limit and -limit <= at.r < limit
}

fn patches_in(zoom: Zoom, at: Hex) -> List<Hex> {
  proved require is_on_map(zoom, at)
  claim never panics
  claim terminates
  claim result.size <= 256 and every patch in result { tiling.is_on_map(patch) }
  claim every patch: Hex { result.has(patch) == covers(zoom, at, patch) }

  span = 1 << zoom
  patches = List.filled_by(span * span, i => {
    Hex { q: at.q * span + i % span, r: at.r * span + i / span }
  })

  prove every patch: Hex {
    if covers(zoom, at, patch) { patches.has(patch) }
  } by {
    cases zoom
    prove patches.get((patch.r - at.r * span) * span + patch.q - at.q * span) == patch
  }

  patches
}

fn site(world: World, patches: [Hex], sides: [PatchSide]) -> Site {
  claim never panics
  claim terminates
  claim every patch in patches {
    if world.landmark_in(patch) is some(kind) {
      result is :landmark(lowest) and lowest.code <= kind.code
    }
  }

  claim if result is :landmark(lowest) {
    any patch in patches { world.landmark_in(patch) == lowest }
  }

  landmarks = patches.filter_map(patch => world.landmark_in(patch))
  if landmarks.min_by(landmark => landmark.code) is some(lowest) { return :landmark(lowest) }

  settlements = patches.filter_map(patch => settlement_in(patch, sides))
  if settlements.max_by(size => size.code) is some(largest) { return :settlement(largest) }

  // A pass is on dry land, so only landmarks could leave no room for its fort, and there are none.
  if sides.any(side => side.seam.is_pass) { :fort } else { :empty }
}

fn settlement_in(patch: Hex, sides: [PatchSide]) -> Settlement? {
  own = sides.filter(side => side.step.from == patch)
  inflows = own.filter(side => side.carries(:river_in)).filter_map(side => side.seam.river?.flow)
  sites.settlement(inflows, own.any(side => side.carries(:river_out)))
}

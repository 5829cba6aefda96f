// Generates a sheet: a zoomed-out view of 169 tiles, each of which stands for a square of patches.

import ./cell { Cell, Settlement, Site }
import ./hex { Direction, Hex }
import ./outline { Plans, Side }
import ./relief
import ./rivers
import ./sites
import ./tiling
import ./world { World }

// A tile is 2^zoom patches on a side.
pub type Zoom = Int where 0 <= it <= 4

// Beyond this, a sheet covers too many basins to plan, so it only shows the land and landmarks.
const max_planned_zoom = 2

// A tile has the same parts as a cell, and its `at` is a tile's position.
pub type Tile = Cell

// Lists the tiles around `middle`, in the order of a patch's cells. One that's off the map is none.
pub fn generate(world: World, zoom: Zoom, middle: Hex) -> List<Tile?> uses nothing {
  proved require tiling.is_on_map(middle)

  var tiles = List<Tile?>(), plans = Plans()
  for offset in tiling.cells(Hex { q: 0, r: 0 }) {
    at = middle.plus(offset)
    if is_on_map(zoom, at) {
      planned = if zoom <= max_planned_zoom { patches_in(zoom, at) } else { [] }
      tiles.push(tile(world, zoom, at, outline.sides(world, planned, edit plans)))
    } else {
      tiles.push(none)
    }
  }

  tiles
}

// `sides` are those of the tile's patches, or none at a zoom that doesn't show them.
fn tile(world: World, zoom: Zoom, at: Hex, sides: [Side]) -> Tile {
  span = 1 << zoom
  center = tiling.center(Hex { q: at.q * span + span / 2, r: at.r * span + span / 2 })
  height = relief.height(world.seed, center)
  Tile {
    at,
    height: i16(height),
    terrain: relief.terrain(height, relief.rain(world.seed, center)),
    site: site(world, patches_in(zoom, at), sides),
    inflows: crossed(zoom, at, sides, side => side.flows_in()),
    outflows: crossed(zoom, at, sides, side => side.flows_out()),
    river_width: river_width(zoom, at, sides),
    roads: crossed(zoom, at, sides, side => side.has_road()),
    supply: crossed(zoom, at, sides, side => side.has_supply()),
  }
}

// A step between patches needn't be in the same direction as the one between their tiles.
fn crossed(zoom: Zoom, at: Hex, sides: [Side], crosses: pure fn(Side) -> Bool) -> List<Direction> {
  hex.directions_where(way => {
    sides.any(side => tile_of(zoom, side.step.to) == at.step(way) and crosses(side))
  })
}

fn river_width(zoom: Zoom, at: Hex, sides: [Side]) -> u8 {
  exits = sides.filter(side => side.flows_out() and tile_of(zoom, side.step.to) != at)
  flow = exits.filter_map(side => side.seam.river?.flow).max() else return 0
  u8(rivers.usual_width(flow).clamp(1, 255))
}

fn tile_of(zoom: Zoom, patch: Hex) -> Hex { Hex { q: patch.q >> zoom, r: patch.r >> zoom } }

// The map's edges never cut through a tile, at any zoom.
fn is_on_map(zoom: Zoom, at: Hex) -> Bool {
  i32.of(at.q << zoom) is not none and i32.of(at.r << zoom) is not none
}

fn patches_in(zoom: Zoom, at: Hex) -> List<Hex> {
  span = 1 << zoom
  List.filled_by(span * span, i => Hex { q: at.q * span + i % span, r: at.r * span + i / span })
}

fn site(world: World, patches: [Hex], sides: [Side]) -> Site {
  landmarks = patches.filter_map(patch => world.landmark_in(patch))
  if landmarks.min_by(landmark => landmark.code) is some(lowest) { return :landmark(lowest) }

  settlements = patches.filter_map(patch => settlement_in(patch, sides))
  if settlements.max_by(size => size.code) is some(largest) { return :settlement(largest) }

  // A pass is on dry land, so only landmarks could leave no room for its fort, and there are none.
  if sides.any(side => side.seam.is_pass) { :fort } else { :empty }
}

fn settlement_in(patch: Hex, sides: [Side]) -> Settlement? {
  own = sides.filter(side => side.step.from == patch)
  inflows = own.filter(side => side.flows_in()).filter_map(side => side.seam.river?.flow)
  sites.settlement(inflows, own.any(side => side.flows_out()))
}

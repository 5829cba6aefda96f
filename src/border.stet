// Decides what crosses between two patches, and at which cells. Each side works that out from the
// same two patches in the same order, so they agree without either one seeing the other's cells.

import ./basin { Basin }
import ./hex { Hex, Link }
import ./noise { Noise }
import ./relief
import ./tiling
import ./world { World }

// Upstream of its gate a river is no lower than `level`, and downstream it's no higher.
pub data RiverGate { link: Link, level: Int, flow: Int }

// All that crosses one side of a patch.
pub data Seam { river: RiverGate? }

// A patch's six seams, by the neighbor that shares each one.
pub data Border { patch: Hex, seams: Map<Hex, Seam> }

pub fn Border.of(world: World, patch: Hex) -> Border {
  var basins = Map<Hex, Basin>(), seams = Map<Hex, Seam>()
  for neighbor in patch.neighbors() {
    // A seam that's on a divide follows the plan of just one of its basins.
    pair = Link.between(patch, neighbor)
    owner = relief.basin_of(world.seed, pair.from)
    if not basins.has(owner) { basins[owner] = basin.plan(world, owner) }
    seams[neighbor] = seam(world, basins[owner], pair)
  }

  Border { patch, seams }
}

// Returns the seam that a cell just beyond the patch is behind, or none for a cell of the patch.
pub fn Border.seam_at(self, cell: Hex) -> Seam? {
  if tiling.contains(@patch, cell) { none } else { @seams[tiling.patch_of(cell)] }
}

fn Border.river_gates(self) -> List<RiverGate> { @seams.filter_map((_, seam) => seam.river) }

pub fn Border.inlets(self) -> List<RiverGate> {
  @river_gates().filter(gate => tiling.contains(@patch, gate.link.to))
}

pub fn Border.outlet(self) -> RiverGate? {
  @river_gates().first_where(gate => tiling.contains(@patch, gate.link.from))
}

fn seam(world: World, plan: Basin, pair: Link) -> Seam {
  Seam { river: river_gate(world, plan, pair) else river_gate(world, plan, pair.reversed()) }
}

// A river crosses where the ground is low, but keeps off landmarks and out of the sea if it can.
fn river_gate(world: World, plan: Basin, pair: Link) -> RiverGate? {
  river = try plan.rivers.get(pair.from)
  if river.to != pair.to { return none }

  link = best_crossing(pair, link => {
    (from, to) = (world.ground(link.from), world.ground(link.to))
    chance = Noise(world.seed, :gates).roll(link.from, 40)
    (world.is_pinned(link.from) or world.is_pinned(link.to), min(from, to) < 0, from + to + chance)
  })

  RiverGate { link, level: river.level, flow: river.flow }
}

fn best_crossing<K: Ordered + Plain>(pair: Link, drawbacks: fn(Link) -> K) -> Link {
  tiling.crossings(pair).min_by(drawbacks) else panic("neighboring patches share a side")
}

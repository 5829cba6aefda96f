// Decides what crosses between two patches, and at which cells. Each side works that out from the
// same two patches in the same order, so they agree without either one seeing the other's cells.

import ./basin { Basin }
import ./hex { Hex, Link }
import ./noise { Noise }
import ./relief
import ./tiling
import ./world { World }

// Upstream of its gate a river is no lower than `level`, and downstream it's no higher.
pub data RiverGate { link: Link, level: Int, flow: Int, has_barges: Bool }

// All that crosses one side of a patch.
pub data Seam {
  river: RiverGate?,
  road: Link?,       // a `Link.between` its cells
  is_pass: Bool,     // whether the road crosses a divide
  has_wagons: Bool,  // whether it carries supplies
}

pub fn Seam.has_supply(self, link: Link) -> Bool {
  if @has_wagons and @road == link { return true }
  @river is some(gate) and gate.has_barges and Link.between(gate.link.from, gate.link.to) == link
}

// A patch's six seams, by the neighbor that shares each one.
pub data Border { patch: Hex, seams: Map<Hex, Seam> }

// What a seam is. `Border.of` gets the same answers without planning a basin more than once.
pub fn seam_between(world: World, pair: Link) -> Seam? {
  seam(world, basin.plan(world, relief.basin_of(world.seed, pair.from)), pair)
}

pub spec fn Border.is_in(self, world: World) -> Bool {
  every neighbor, found in @seams { seam_between(world, Link.between(@patch, neighbor)) == found }
}

pub fn Border.of(world: World, patch: Hex) -> Border {
  claim result.patch == patch and result.is_in(world)

  var basins = Map<Hex, Basin>(), seams = Map<Hex, Seam>()
  for neighbor in patch.neighbors() {
    invariant every name, plan in basins {
      basin.plan(world, name) returns _ and identical(plan, basin.plan(world, name))
    }

    invariant every other, found in seams {
      seam_between(world, Link.between(patch, other)) == found
    }

    // A seam that's on a divide follows the plan of just one of its basins.
    pair = Link.between(patch, neighbor)
    owner = relief.basin_of(world.seed, pair.from)
    if not basins.has(owner) { basins[owner] = basin.plan(world, owner) }
    seams[neighbor] = seam(world, basins[owner], pair)
  }

  Border { patch, seams }
}

// Returns the seam that a cell just beyond the patch is behind, or none for a cell of the patch.
pub fn Border.seam_at(self, cell: Hex) -> Seam? {
  claim (result is none) == tiling.covers(@patch, cell)
  claim if result is some(found) {
    any neighbor, known in @seams { tiling.covers(neighbor, cell) and known == found }
  }

  if tiling.contains(@patch, cell) { none } else { @seams[tiling.patch_of(cell)] }
}

// Two patches see the same seam between their cells `a` and `b`.
pub proof fn sides_agree(world: World, near: Border, far: Border, a: Hex, b: Hex) {
  require near.is_in(world) and far.is_in(world)
  require tiling.covers(near.patch, a) and tiling.covers(far.patch, b)
  require near.seam_at(b) returns _ and far.seam_at(a) returns _
  claim near.seam_at(b) == far.seam_at(a)
  claim (near.seam_at(b) is none) == (near.patch == far.patch)

  tiling.no_overlap(near.patch, far.patch, a)
  tiling.no_overlap(near.patch, far.patch, b)
  prove every other: Hex {
    if tiling.covers(other, a) { other == near.patch }
  } by {
    tiling.no_overlap(other, near.patch, a)
  }

  prove every other: Hex {
    if tiling.covers(other, b) { other == far.patch }
  } by {
    tiling.no_overlap(other, far.patch, b)
  }

  prove Link.between(near.patch, far.patch) == Link.between(far.patch, near.patch)
}

pub fn Border.own_end(self, crossing: Link) -> Hex {
  if tiling.contains(@patch, crossing.from) { crossing.from } else { crossing.to }
}

fn Border.river_gates(self) -> List<RiverGate> { @seams.filter_map((_, seam) => seam.river) }

pub fn Border.inlets(self) -> List<RiverGate> {
  @river_gates().filter(gate => tiling.contains(@patch, gate.link.to))
}

pub fn Border.outlet(self) -> RiverGate? {
  @river_gates().first_where(gate => tiling.contains(@patch, gate.link.from))
}

fn seam(world: World, plan: Basin, pair: Link) -> Seam {
  river = river_gate(world, plan, pair) else river_gate(world, plan, pair.reversed())
  if not plan.roads.has(pair) {
    return Seam { river, road: none, is_pass: false, has_wagons: false }
  }

  is_pass = relief.basin_of(world.seed, pair.from) != relief.basin_of(world.seed, pair.to)
  Seam { river, road: road_gate(world, pair, river), is_pass, has_wagons: plan.wagons.has(pair) }
}

// A river crosses where the ground is low, but keeps off landmarks and out of the sea if it can.
fn river_gate(world: World, plan: Basin, pair: Link) -> RiverGate? {
  river = try plan.rivers.get(pair.from)
  if river.to != pair.to { return none }

  link = best_crossing(pair, link => {
    (from, to) = (world.ground(link.from), world.ground(link.to))
    chance = Noise(world.seed, :gates).roll(link.from, 40)
    (world.is_pinned(link.from) or world.is_pinned(link.to), min(from, to) < 0, from + to + chance)
  })

  RiverGate { link, level: river.level, flow: river.flow, has_barges: plan.barges.has(pair.from) }
}

// A road crosses on dry, level ground near the middle of the side, and clear of the river.
fn road_gate(world: World, pair: Link, river: RiverGate?) -> Link {
  ends = tiling.center(pair.from).plus(tiling.center(pair.to))
  middle = Hex { q: ends.q.floor_div(2), r: ends.r.floor_div(2) }
  best = best_crossing(pair, link => {
    (from, to) = (world.ground(link.from), world.ground(link.to))
    is_by_river = river is some(gate) and gate.link.from.distance(link.from) <= 2
    detour = link.from.distance(middle)
    (low, high) = (max(min(from, to), 0), max(max(from, to), 0))
    (min(from, to) < 0, is_by_river, high - low + high / 4 + 3 * detour)
  })

  Link.between(best.from, best.to)
}

fn best_crossing<K: Ordered + Plain>(pair: Link, drawbacks: fn(Link) -> K) -> Link {
  tiling.crossings(pair).min_by(drawbacks) else panic("neighboring patches share a side")
}

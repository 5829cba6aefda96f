// Decides what crosses between two patches, and at which cells. Each side works that out from the
// same two patches in the same order, so they agree without either one seeing the other's cells.

import ./basin { Basin }
import ./cell { Traffic }
import ./drainage { Flow, Level }
import ./hex { Hex, Link }
import ./noise { Noise }
import ./plans { Plans }
import ./relief
import ./tiling
import ./world { World }

// Upstream of its gate a river is no lower than `level`, and downstream it's no higher.
pub data RiverGate { link: Link, level: Level, flow: Flow, has_barges: Bool }

// All that crosses one side of a patch. In a seam from `planned_seam`, the links of its road and
// its river join the two patches. In any other, they join the two cells where each crosses.
pub data Seam {
  river: RiverGate?,
  road: Link?,       // a `Link.between` its two ends
  is_pass: Bool,     // whether the road crosses a divide
  has_wagons: Bool,  // whether it carries supplies
}

pub fn Seam.has_supply(self, link: Link) -> Bool {
  if @has_wagons and @road == link { return true }
  @river is some(gate) and gate.has_barges and Link.between(gate.link.from, gate.link.to) == link
}

// The step is between cells or between patches, as the seam's links are. A river that goes from
// `step.from` to `step.to` is one that goes out.
pub fn Seam.carries(self, traffic: Traffic, step: Link) -> Bool {
  match traffic {
    :river_in => @river?.link == step.reversed()
    :river_out => @river?.link == step
    :road => @road == Link.between(step.from, step.to)
    :supply => @has_supply(Link.between(step.from, step.to))
  }
}

// A patch's six seams, by the neighbor that shares each one.
pub data Border {
  patch: Hex,
  seams: Map<Hex, Seam>,

  // These are the seams' river gates.
  inlets: List<RiverGate>,
  outlet: RiverGate?,
}

// It has all six seams, and whatever crosses them does so beside the patch.
pub spec fn Border.is_whole(self) -> Bool {
  tiling.is_on_map(@patch)
    and (every neighbor: Hex { @seams.has(neighbor) == @patch.touches(neighbor) })
    and (every _, found in @seams { found.is_in_range() })
    and (every inlet in @inlets { tiling.covers(@patch, inlet.link.to) })
    and if @outlet is some(outlet) { tiling.covers(@patch, outlet.link.from) }
}

spec fn Seam.is_in_range(self) -> Bool {
  if @road is some(link) {
    tiling.is_cell_in_range(link.from) and tiling.is_cell_in_range(link.to)
  }
}

// The two patches are neighbors, on the map or just off it.
pub spec fn is_side(pair: Link) -> Bool {
  pair.from.touches(pair.to) and pair.from.is_within(1 << 32) and pair.to.is_within(1 << 32)
}

// At most one river leaves, and no higher than any that enters, so all of them can run down to it.
pub spec fn Border.drains(self) -> Bool {
  every _, found in @seams {
    if found.river is some(gate) {
      (if tiling.covers(@patch, gate.link.to) { @inlets.has(gate) })
        and (if tiling.covers(@patch, gate.link.from) { @outlet == gate })
    }
  }
    and every inlet in @inlets {
      if @outlet is some(outlet) { outlet.level <= inlet.level }
    }
}

// The gate is where the plan's river goes from one patch into the other.
spec fn is_gate(gate: RiverGate, plan: Basin, from: Hex, to: Hex) -> Bool {
  plan.rivers.get(from) is some(river)
    and river.to == to
    and river.level == gate.level
    and tiling.covers(from, gate.link.from)
    and tiling.covers(to, gate.link.to)
}

spec fn Seam.follows(self, plan: Basin, a: Hex, b: Hex) -> Bool {
  if @river is some(gate) { is_gate(gate, plan, a, b) or is_gate(gate, plan, b, a) }
}

// What a seam is. `Border.of` gets the same answers without planning a basin more than once.
pub fn seam_between(world: World, pair: Link) -> Seam? {
  proved require is_side(pair)

  seam(world, basin.plan(world, relief.basin_of(world.seed, pair.from)), pair)
}

pub spec fn Border.is_in(self, world: World) -> Bool {
  every neighbor, found in @seams {
    is_side(Link.between(@patch, neighbor))
      and seam_between(world, Link.between(@patch, neighbor)) == found
  }
}

pub fn Border.of(world: World, patch: Hex) -> Border {
  proved require tiling.is_on_map(patch)
  claim never panics
  claim terminates
  claim result.patch == patch and result.is_in(world) and result.drains()
  claim result.is_whole()

  var plans = Plans(), seams = Map<Hex, Seam>()
  home = relief.basin_of(world.seed, patch)
  home_plan = plans.get(world, home)
  neighbors = patch.neighbors()
  for done, neighbor in neighbors {
    invariant every other in neighbors[..done] { seams.has(other) }
    invariant every other, found in seams { patch.touches(other) and found.is_in_range() }
    invariant plans.are_for(world)
    invariant every other, found in seams {
      patch.touches(other)
        and seam_between(world, Link.between(patch, other)) returns _
        and seam_between(world, Link.between(patch, other)) == found
    }

    invariant every other, found in seams { found.follows(home_plan, patch, other) }

    // A seam that's on a divide follows the plan of just one of its basins.
    pair = Link.between(patch, neighbor)
    owner = relief.basin_of(world.seed, pair.from)
    found = seam(world, plans.get(world, owner), pair)

    // Rivers never cross a divide.
    prove owner == home or found.river is none
    seams[neighbor] = found
  }

  with_gates(patch, seams, proof_only(home_plan))
}

fn with_gates(patch: Hex, take seams: Map<Hex, Seam>, plan: ProofOnly<Basin>) -> Border {
  proved require drainage.never_rise(plan.rivers)
  proved require every other, found in seams { found.follows(plan, patch, other) }
  proved require tiling.is_on_map(patch)
  proved require every _, found in seams { found.is_in_range() }
  proved require every other: Hex { seams.has(other) == patch.touches(other) }
  claim never panics
  claim terminates
  claim result.patch == patch and identical(result.seams, old seams) and result.drains()
  claim result.is_whole()

  var inlets = List<RiverGate>(), outlet: RiverGate? = none
  for _, found in seams {
    invariant every inlet in inlets {
      any from: Hex { is_gate(inlet, plan, from, patch) }
    }

    invariant if outlet is some(gate) {
      plan.rivers.get(patch) is some(river)
        and river.level == gate.level
        and seams.get(river.to) is some(exit)
        and exit.river == gate
    }

    invariant every done, known in seams {
      if not _rest.has(done) and known.river is some(gate) {
        (if tiling.covers(patch, gate.link.to) { inlets.has(gate) })
          and (if tiling.covers(patch, gate.link.from) { outlet == gate })
      }
    }

    gate = found.river else continue

    if tiling.contains(patch, gate.link.to) { inlets.push(gate) }
    if tiling.contains(patch, gate.link.from) { outlet = gate }
  }

  Border { patch, seams, inlets, outlet }
}

// Returns the seam that a cell just beyond the patch is behind, or none for a cell of the patch.
pub fn Border.seam_at(self, cell: Hex) -> Seam? {
  proved require @is_whole() and tiling.is_at_hand(@patch, cell)
  claim never panics
  claim terminates
  claim (result is none) == tiling.covers(@patch, cell)
  claim if result is some(found) {
    any neighbor, known in @seams { tiling.covers(neighbor, cell) and known == found }
  }

  if tiling.contains(@patch, cell) { none } else { @seams[tiling.patch_of(cell)] }
}

// Two patches see the same seam between their cells `a` and `b`.
pub proof fn sides_agree(world: World, near: Border, far: Border, a: Hex, b: Hex) {
  require near.is_in(world) and far.is_in(world)
  require tiling.covers(near.patch, a) and tiling.covers(far.patch, b)
  require near.is_whole() and far.is_whole() and a.touches(b)
  require near.seam_at(b) returns _ and far.seam_at(a) returns _
  claim near.seam_at(b) == far.seam_at(a)
  claim (near.seam_at(b) is none) == (near.patch == far.patch)

  tiling.no_overlap(near.patch, far.patch, a)
  tiling.no_overlap(near.patch, far.patch, b)
}

// Returns the patch's own cell at each seam that has a road and passes the test.
pub fn Border.road_ends(self, is_wanted: fn(Seam) -> Bool) -> List<Hex> {
  proved require @is_whole()
  claim never panics
  claim terminates
  claim every end in result { tiling.is_cell_in_range(end) }

  var ends = List<Hex>()
  for _, found in @seams {
    if found.road is some(road) and is_wanted(found) {
      ends.push(if tiling.contains(@patch, road.from) { road.from } else { road.to })
    }
  }

  ends
}

// What the plan has crossing a side. No cells are chosen yet, so its links are between the patches.
pub fn planned_seam(world: World, plan: Basin, pair: Link) -> Seam {
  proved require is_side(pair)
  claim never panics
  claim terminates

  river = planned_river(plan, pair) else planned_river(plan, pair.reversed())
  if not plan.roads.has(pair) {
    return Seam { river, road: none, is_pass: false, has_wagons: false }
  }

  is_pass = relief.basin_of(world.seed, pair.from) != relief.basin_of(world.seed, pair.to)
  Seam { river, road: pair, is_pass, has_wagons: plan.wagons.has(pair) }
}

fn planned_river(plan: Basin, link: Link) -> RiverGate? {
  river = try plan.rivers.get(link.from)
  if river.to != link.to { return none }
  RiverGate { link, level: river.level, flow: river.flow, has_barges: plan.barges.has(link.from) }
}

// The seam has all that was planned for it and nothing else, each between two neighboring cells.
spec fn Seam.places(self, planned: Seam, pair: Link) -> Bool {
  opaque

  (if planned.river is some(wanted) {
    (wanted.link == pair or wanted.link == pair.reversed())
      and @river is some(gate)
      and tiling.joins(wanted.link, gate.link)
      and gate.has_barges == wanted.has_barges
  } else {
    @river is none
  })
    and (if planned.road is some(wanted) {
      wanted == pair and @road is some(road) and is_road_across(pair, road)
    } else {
      @road is none
    })
    and @has_wagons == planned.has_wagons
}

// Whatever is planned to cross from one patch to the next does so at some cell, and nothing else.
pub proof fn crosses_as_planned(
  world: World,
  step: Link,
  planned: Seam,
  found: Seam,
  traffic: Traffic,
) {
  require is_side(step) and seam_between(world, Link.between(step.from, step.to)) == found
  require planned == planned_seam(
    world,
    basin.plan(world, relief.basin_of(world.seed, Link.between(step.from, step.to).from)),
    Link.between(step.from, step.to),
  )

  claim planned.carries(traffic, step)
    == any link: Link { tiling.joins(step, link) and found.carries(traffic, link) }

  pair = Link.between(step.from, step.to)
  prove found.places(planned, pair)
  if found.river is some(gate) {
    prove tiling.joins(step, gate.link) or tiling.joins(step, gate.link.reversed())
  }

  if found.road is some(road) {
    prove tiling.joins(step, road) or tiling.joins(step, road.reversed())
  }
}

fn seam(world: World, plan: Basin, pair: Link) -> Seam {
  proved require is_side(pair)
  claim never panics
  claim terminates
  claim result.follows(plan, pair.from, pair.to) and result.is_in_range()
  claim result.places(planned_seam(world, plan, pair), pair)

  planned = planned_seam(world, plan, pair)
  river = planned.river.map(gate => RiverGate { ..gate, link: river_gate(world, gate.link) })
  Seam { ..planned, river, road: planned.road.map(_ => road_gate(world, pair, river)) }
}

// A river crosses where the ground is low, but keeps off landmarks and out of the sea if it can.
fn river_gate(world: World, pair: Link) -> Link {
  proved require is_side(pair)
  claim never panics
  claim terminates
  claim tiling.joins(pair, result)

  best_crossing(pair, link => {
    (from, to) = (world.ground(link.from), world.ground(link.to))
    chance = Noise(world.seed, :gates).roll(link.from, 40)
    (world.is_pinned(link.from) or world.is_pinned(link.to), min(from, to) < 0, from + to + chance)
  })
}

spec fn is_road_across(pair: Link, road: Link) -> Bool {
  road.from < road.to and (tiling.joins(pair, road) or tiling.joins(pair.reversed(), road))
}

// A road crosses on dry, level ground near the middle of the side, and clear of the river.
fn road_gate(world: World, pair: Link, river: RiverGate?) -> Link {
  proved require is_side(pair)
  proved require if river is some(gate) { tiling.is_cell_in_range(gate.link.from) }
  claim never panics
  claim terminates
  claim tiling.is_cell_in_range(result.from) and tiling.is_cell_in_range(result.to)
  claim is_road_across(pair, result)

  ends = tiling.center(pair.from).plus(tiling.center(pair.to))
  middle = Hex { q: ends.q.floor_div(2), r: ends.r.floor_div(2) }
  best = best_crossing(pair, link => {
    (from, to) = (world.ground(link.from), world.ground(link.to))
    is_by_river = river is some(gate) and gate.link.from.distance(link.from) <= 2
    detour = link.from.distance(middle)
    (low, high) = (max(min(from, to), 0), max(max(from, to), 0))
    (min(from, to) < 0, is_by_river, high - low + high / 4 + 3 * detour)
  })

  Link.between(best.from, best.to)
}

fn best_crossing<K: Ordered + Plain>(pair: Link, drawbacks: fn(Link) -> K) -> Link {
  proved require is_side(pair)
  claim tiling.joins(pair, result)

  tiling.crossings(pair).min_by(drawbacks) else panic("neighboring patches share a side")
}

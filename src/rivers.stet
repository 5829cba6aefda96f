// Runs a patch's rivers from the gates where they enter to the one where they leave, or else to
// the sea or a lake, and cuts the ground to suit them.

import ./border { Border }
import ./downhill
import ./drainage { Flow }
import ./hex { Hex, Link }
import ./noise { Noise, Point, unit }
import ./relief { Height }
import ./routes { Cost, Routes }
import ./tiling
import ./world { World }

pub data Rivers {
  // The height of each of the patch's cells.
  heights: Map<Hex, Height>,

  // The steps that water takes within the patch.
  links: List<Link>,

  // The width of each river cell, in meters.
  widths: Map<Hex, u8>,

  lake: Set<Hex>,
}

// Where a patch's rivers are going.
data Destination { cells: List<Hex>, lake_level: Height? = none }

data Source { cell: Hex, flow: Flow }

pub spec fn Rivers.are_in(self, patch: Hex) -> Bool {
  spans(@heights, patch) and stay_in(@links, patch)
}

pub spec fn Rivers.spare_landmarks(self, world: World) -> Bool {
  every cell, height in @heights {
    if world.is_pinned(cell) { height >= 0 and not @lake.has(cell) }
  }
}

// No cell that was above the sea has sunk below it.
spec fn stays_dry(heights: Map<Hex, Height>, before: Map<Hex, Height>) -> Bool {
  every cell, height in before {
    if height >= 0 { heights.has(cell) and heights[cell] >= 0 }
  }
}

// There's a height for each of the patch's cells, and for no other.
pub spec fn spans(heights: Map<Hex, Height>, patch: Hex) -> Bool {
  every cell: Hex { heights.has(cell) == tiling.covers(patch, cell) }
}

pub spec fn stay_in(links: [Link], patch: Hex) -> Bool {
  every link in links {
    tiling.covers(patch, link.from) and tiling.covers(patch, link.to)
  }
}

// The water never climbs within the patch. It's no higher than a gate that it came in by, and no
// lower than the one that it leaves by.
pub spec fn descends(heights: Map<Hex, Height>, border: Border, links: [Link]) -> Bool {
  downhill.runs_downhill(heights, links)
    and every inlet in border.inlets {
      heights.get(inlet.link.to) is some(height) and height <= inlet.level
    }
    and if border.outlet is some(outlet) {
      heights.get(outlet.link.from) is some(height) and height >= outlet.level
    }
}

pub fn Rivers.of(world: World, border: Border) -> Rivers {
  proved require border.drains() and border.is_whole()
  claim never panics
  claim descends(result.heights, border, result.links)
  claim result.are_in(border.patch)
  claim result.spare_landmarks(world)

  ground = uncut_ground(world, border.patch)
  if border.inlets.is_empty() and border.outlet is none {
    return Rivers { heights: ground, links: [], widths: Map(), lake: Set() }
  }

  sources = find_sources(world, border, ground)
  destination = find_destination(world, border, ground)
  links = find_courses(world, border.patch, ground, sources, destination.cells)

  spec uncut = ground
  var heights = ground, lake = Set<Hex>()
  if destination.lake_level is some(level) {
    lake.extend(destination.cells)
    for cell in destination.cells {
      invariant spans(heights, border.patch) and stays_dry(heights, uncut)

      heights[cell] = level
    }
  }

  cut_beds(edit heights, border, links)
  shape_banks(edit heights, beds(border, links).union(lake))

  // A river's last cell is open water, unless it leaves the patch.
  var widths = Map<Hex, u8>()
  for cell, flow in flows_along(links, sources) {
    if heights[cell] >= 0 and not lake.has(cell) { widths[cell] = width(world, cell, flow) }
  }

  Rivers { heights, links, widths, lake }
}

fn uncut_ground(world: World, patch: Hex) -> Map<Hex, Height> {
  proved require tiling.is_on_map(patch)
  claim never panics
  claim spans(result, patch)
  claim every cell, height in result {
    if world.is_pinned(cell) { height >= 0 }
  }

  Map.of(tiling.cells(patch), cell => (cell, world.ground(cell)))
}

// Fills any hollow that's below the outlet, and then cuts down through whatever is in the way.
fn cut_beds(edit heights: Map<Hex, Height>, border: Border, links: [Link]) {
  proved require border.drains() and border.is_whole()
  proved require spans(heights, border.patch) and stay_in(links, border.patch)
  proved require border.outlet is not none or every link in links { heights[link.from] >= 0 }
  claim never panics
  claim descends(heights, border, links)
  claim stays_dry(heights, old heights)
  claim spans(heights, border.patch)

  if border.outlet is some(outlet) {
    for done, link in links {
      invariant spans(heights, border.patch) and stays_dry(heights, old heights)
      invariant every earlier in links[..done] {
        heights.get(earlier.from) is some(height) and height >= outlet.level
      }

      heights[link.from] = max(heights[link.from], outlet.level)
    }

    heights[outlet.link.from] = max(heights[outlet.link.from], outlet.level)
  }

  for done, inlet in border.inlets {
    invariant spans(heights, border.patch) and stays_dry(heights, old heights)
    invariant every earlier in border.inlets[..done] {
      heights.get(earlier.link.to) is some(height) and height <= earlier.level
    }

    invariant if border.outlet is some(outlet) {
      heights.get(outlet.link.from) is some(last) and last >= outlet.level and every link in links {
        heights.get(link.from) is some(height) and height >= outlet.level
      }
    }

    heights[inlet.link.to] = min(heights[inlet.link.to], inlet.level)
  }

  downhill.carve(edit heights, links)
}

fn beds(border: Border, links: [Link]) -> Set<Hex> {
  claim never panics
  claim every cell in result {
    (any link in links { cell == link.from or cell == link.to })
      or (any inlet in border.inlets { cell == inlet.link.to })
      or border.outlet?.link.from == cell
  }

  claim every link in links { result.has(link.from) and result.has(link.to) }
  claim every inlet in border.inlets { result.has(inlet.link.to) }
  claim if border.outlet is some(outlet) { result.has(outlet.link.from) }

  var cells = Set.of(links.map(link => link.from))
  cells.extend(links.map(link => link.to))
  cells.extend(border.inlets.map(inlet => inlet.link.to))
  if border.outlet is some(outlet) { cells.add(outlet.link.from) }
  cells
}

pub fn Rivers.is_dry(self, cell: Hex) -> Bool {
  @heights[cell] >= 0 and not @lake.has(cell) and not @widths.has(cell)
}

// Lists the inlets, largest first. A river that has none rises at a spring.
fn find_sources(world: World, border: Border, ground: Map<Hex, Height>) -> List<Source> {
  proved require border.is_whole() and spans(ground, border.patch)
  claim never panics
  claim every source in result { tiling.covers(border.patch, source.cell) }

  inlets = border.inlets.map(inlet => Source { cell: inlet.link.to, flow: inlet.flow })
  if inlets.is_empty() and border.outlet is some(outlet) {
    spring = find_spring(world, border.patch, ground, outlet.link.from)
    return [Source { cell: spring, flow: outlet.flow }]
  }

  inlets.sorted_by(source => -source.flow)
}

// A spring is on the highest ground that landmarks don't wall off from `exit`, and off the rim if
// it can be.
fn find_spring(world: World, patch: Hex, ground: Map<Hex, Height>, exit: Hex) -> Hex {
  proved require tiling.is_on_map(patch) and spans(ground, patch) and tiling.covers(patch, exit)
  claim never panics
  claim tiling.covers(patch, result)

  clear = Routes.toward([exit], link => {
    if ground.has(link.from) and not world.is_pinned(link.from) { 1 } else { none }
  })

  ground.keys()
      .max_by(cell => (clear.reaches(cell), not tiling.is_on_rim(patch, cell), ground[cell]))
    else panic("a patch has cells")
}

fn find_destination(world: World, border: Border, ground: Map<Hex, Height>) -> Destination {
  proved require border.is_whole() and spans(ground, border.patch)
  claim never panics
  claim not result.cells.is_empty()
  claim if border.outlet is none {
    every cell, height in ground { height >= 0 or result.cells.has(cell) }
  }

  claim if result.lake_level is some(level) {
    level >= 0 and every cell in result.cells { not world.is_pinned(cell) }
  }

  claim every cell in result.cells { tiling.covers(border.patch, cell) }

  if border.outlet is some(gate) { return Destination { cells: [gate.link.from] } }

  sea = ground.keys().filter(cell => ground[cell] < 0)
  if not sea.is_empty() { return Destination { cells: sea } }

  center = tiling.center(border.patch)
  lake = ground.keys().filter(cell => {
    shore = 4 + Noise(world.seed, :shores).layers(Point.of(cell), 6, 2) * 6 / unit
    center.distance(cell) <= shore.clamp(1, tiling.radius - 1) and not world.is_pinned(cell)
  })

  prove ground.has(center)
  levels = border.inlets.map(inlet => Height(inlet.level)) + ground.values()
  level = levels.min() else panic("a patch has cells")

  // If landmarks cover the whole lake, the river goes underground among them.
  if lake.is_empty() { return Destination { cells: [center] } }
  Destination { cells: lake, lake_level: level }
}

// Leads each source to the destination, or into a river that's already on its way there.
fn find_courses(
  world: World,
  patch: Hex,
  ground: Map<Hex, Height>,
  sources: [Source],
  destination: [Hex],
) -> List<Link> {
  proved require tiling.is_on_map(patch) and spans(ground, patch)
  proved require every source in sources { tiling.covers(patch, source.cell) }
  proved require not destination.is_empty()
  proved require every cell in destination { tiling.covers(patch, cell) }
  claim never panics
  claim stay_in(result, patch)
  claim every link in result { not destination.has(link.from) }

  tolls = Map.of(tiling.cells(patch), cell => (cell, toll(world, patch, cell)))
  prove every cell: Hex {
    if tiling.covers(patch, cell) { tolls.has(cell) }
  }

  var links = List<Link>()
  for source in sources {
    invariant stay_in(links, patch) and every link in links { not destination.has(link.from) }

    goals = destination + links.map(link => link.from)
    routes = Routes.toward(goals, link => step_cost(ground, tolls, link))
    proof {
      reached_like_center(routes, patch, destination[0])
      reached_like_center(routes, patch, source.cell)
    }

    // A tributary goes in front, which keeps the links in order from upstream down.
    links = (routes.path(source.cell) else panic("a patch is all in one piece")) + links
  }

  links
}

// If any step within a patch can be taken, a search reaches all of its cells or none.
proof fn reached_like_center(routes: Routes, patch: Hex, cell: Hex) {
  require tiling.is_on_map(patch) and tiling.covers(patch, cell)
  require every step: Link {
    if tiling.covers(patch, step.from)
        and tiling.covers(patch, step.to)
        and step.to.touches(step.from)
        and routes.reaches(step.to) {
      routes.reaches(step.from)
    }
  }

  decreases (cell.q - tiling.center(patch).q).abs() + (cell.r - tiling.center(patch).r).abs()
  claim routes.reaches(cell) == routes.reaches(tiling.center(patch))

  (q, r) = (cell.q - tiling.center(patch).q, cell.r - tiling.center(patch).r)
  if q != 0 or r != 0 {
    inner = if q.sign() == r.sign() {
      Hex { q: cell.q - q.sign(), r: cell.r }
    } else {
      Hex { q: cell.q - q.sign(), r: cell.r - r.sign() }
    }

    reached_like_center(routes, patch, inner)
    (inward, outward) = (Link { from: cell, to: inner }, Link { from: inner, to: cell })
    prove routes.reaches(inward.from) == routes.reaches(outward.from)
  }
}

type Toll = Int where 0 <= it <= 1_001_000

// What a river pays to enter a cell, whichever way it comes.
fn toll(world: World, patch: Hex, cell: Hex) -> Toll {
  proved require tiling.is_on_map(patch) and tiling.covers(patch, cell)
  claim never panics

  // A few very dear cells make a river bend, where an even spread would leave it straight.
  var cost = Noise(world.seed, :meanders).roll(cell, 12).pow(3) / 4
  if tiling.is_on_rim(patch, cell) { cost += 400 }
  if world.is_pinned(cell) { cost += 1_000_000 }
  cost
}

fn step_cost(ground: Map<Hex, Height>, tolls: Map<Hex, Toll>, link: Link) -> Cost? {
  claim never panics
  claim (result is not none)
    == (ground.has(link.from) and ground.has(link.to) and tolls.has(link.to))

  (from, to) = (try ground.get(link.from), try ground.get(link.to))
  2 + 3 * max(to - from, 0) + (try tolls.get(link.to)) + if from < 0 { 1500 } else { 0 }
}

fn flows_along(links: [Link], sources: [Source]) -> Map<Hex, Int> {
  claim never panics
  claim every cell, flow in result {
    flow >= 0
      and ((any source in sources { source.cell == cell }) or any link in links { link.to == cell })
  }

  springs = Map.of(sources, source => (source.cell, Int(source.flow)))
  downhill.gather(springs, links)
}

// Brings the land beside the water halfway down to it, and lifts any that it would spill over.
fn shape_banks(edit heights: Map<Hex, Height>, water: Set<Hex>) {
  proved require every cell, _ in heights { tiling.is_cell_in_range(cell) }
  proved require every cell in water { heights.has(cell) }
  claim never panics
  claim stays_dry(heights, old heights)
  claim every cell in water { heights.get(cell) == (old heights).get(cell) }
  claim every cell: Hex { heights.has(cell) == (old heights).has(cell) }

  for cell in heights.keys() {
    invariant every other: Hex { heights.has(other) == (old heights).has(other) }

    if water.has(cell) or heights[cell] < 0 { continue }
    levels = cell.neighbors().filter(next => water.has(next)).map(next => max(heights[next], 0))
    if levels.min() is some(level) { heights[cell] = max((heights[cell] + level) / 2, level) }
  }
}

// A river widens as it grows.
pub fn usual_width(flow: Int) -> Int {
  proved require flow >= 0

  flow.isqrt()
}

// It has narrows and broads along the way.
fn width(world: World, cell: Hex, flow: Int) -> u8 {
  proved require tiling.is_cell_in_range(cell) and flow >= 0
  claim never panics

  spread = unit + Noise(world.seed, :narrows).layers(Point.of(cell), 5, 2)
  u8((usual_width(flow) * spread / unit).clamp(1, 255))
}

// Runs a patch's rivers from the gates where they enter to the one where they leave, or else to
// the sea or a lake, and cuts the ground to suit them.

import ./border { Border }
import ./downhill
import ./hex { Hex, Link }
import ./noise { Noise, Point, unit }
import ./relief { Height }
import ./routes { Cost, Routes }
import ./tiling
import ./world { World }

pub data Rivers {
  // The height of each of the patch's cells.
  heights: Map<Hex, Height>,

  // The steps that water takes within the patch.
  links: List<Link>,

  // The width of each river cell, in meters.
  widths: Map<Hex, u8>,

  lake: Set<Hex>,
}

// Where a patch's rivers are going.
data Destination { cells: List<Hex>, lake_level: Height? = none }

data Source { cell: Hex, flow: Int }

// The water never climbs within the patch. It's no higher than a gate that it came in by, and no
// lower than the one that it leaves by.
pub spec fn descends(heights: Map<Hex, Height>, border: Border, links: [Link]) -> Bool {
  downhill.runs_downhill(heights, links)
    and every inlet in border.inlets {
      heights.get(inlet.link.to) is some(height) and height <= inlet.level
    }
    and if border.outlet is some(outlet) {
      heights.get(outlet.link.from) is some(height) and height >= outlet.level
    }
}

pub fn Rivers.of(world: World, border: Border) -> Rivers {
  proved require border.drains()
  claim descends(result.heights, border, result.links)

  ground = Map.of(tiling.cells(border.patch), cell => (cell, world.ground(cell)))
  if border.inlets.is_empty() and border.outlet is none {
    return Rivers { heights: ground, links: [], widths: Map(), lake: Set() }
  }

  sources = find_sources(world, border, ground)
  destination = find_destination(world, border, ground)
  links = find_courses(world, border.patch, ground, sources, destination.cells)

  var heights = ground, lake = Set<Hex>()
  if destination.lake_level is some(level) {
    lake.extend(destination.cells)
    for cell in lake { heights[cell] = level }
  }

  cut_beds(edit heights, border, links)
  shape_banks(edit heights, beds(border, links).union(lake))

  // A river's last cell is open water, unless it leaves the patch.
  var flows = flows_along(links, sources)
  flows.retain((cell, _) => heights[cell] >= 0 and not lake.has(cell))
  widths = Map.of(flows.keys(), cell => (cell, width(world, cell, flows[cell])))
  Rivers { heights, links, widths, lake }
}

// Fills any hollow that's below the outlet, and then cuts down through whatever is in the way.
fn cut_beds(edit heights: Map<Hex, Height>, border: Border, links: [Link]) {
  proved require border.drains()
  claim descends(heights, border, links)

  if border.outlet is some(outlet) {
    for done, link in links {
      invariant every earlier in links[..done] {
        heights.get(earlier.from) is some(height) and height >= outlet.level
      }

      heights[link.from] = max(heights[link.from], outlet.level)
    }

    heights[outlet.link.from] = max(heights[outlet.link.from], outlet.level)
  }

  for done, inlet in border.inlets {
    invariant every earlier in border.inlets[..done] {
      heights.get(earlier.link.to) is some(height) and height <= earlier.level
    }

    invariant if border.outlet is some(outlet) {
      heights.get(outlet.link.from) is some(last) and last >= outlet.level and every link in links {
        heights.get(link.from) is some(height) and height >= outlet.level
      }
    }

    heights[inlet.link.to] = min(heights[inlet.link.to], inlet.level)
  }

  downhill.carve(edit heights, links)
}

fn beds(border: Border, links: [Link]) -> Set<Hex> {
  claim every link in links { result.has(link.from) and result.has(link.to) }
  claim every inlet in border.inlets { result.has(inlet.link.to) }
  claim if border.outlet is some(outlet) { result.has(outlet.link.from) }

  var cells = Set.of(links.map(link => link.from))
  cells.extend(links.map(link => link.to))
  cells.extend(border.inlets.map(inlet => inlet.link.to))
  if border.outlet is some(outlet) { cells.add(outlet.link.from) }
  cells
}

pub fn Rivers.is_dry(self, cell: Hex) -> Bool {
  @heights[cell] >= 0 and not @lake.has(cell) and not @widths.has(cell)
}

// Lists the inlets, largest first. A river that has none rises at a spring on high ground.
fn find_sources(world: World, border: Border, ground: Map<Hex, Height>) -> List<Source> {
  inlets = border.inlets.map(inlet => Source { cell: inlet.link.to, flow: inlet.flow })
  if inlets.is_empty() and border.outlet is some(outlet) {
    spring = ground.keys()
        .filter(cell => not tiling.is_on_rim(border.patch, cell))
        .max_by(cell => (not world.is_pinned(cell), ground[cell]))
      else panic("a patch has cells inside its rim")
    return [Source { cell: spring, flow: outlet.flow }]
  }

  inlets.sorted_by(source => -source.flow)
}

fn find_destination(world: World, border: Border, ground: Map<Hex, Height>) -> Destination {
  if border.outlet is some(gate) { return Destination { cells: [gate.link.from] } }

  sea = ground.keys().filter(cell => ground[cell] < 0)
  if not sea.is_empty() { return Destination { cells: sea } }

  center = tiling.center(border.patch)
  lake = ground.keys().filter(cell => {
    shore = 4 + Noise(world.seed, :shores).layers(Point.of(cell), 6, 2) * 6 / unit
    center.distance(cell) <= shore.clamp(1, tiling.radius - 1) and not world.is_pinned(cell)
  })

  levels = border.inlets.map(inlet => inlet.level) + ground.values()
  level = levels.min() else panic("a patch has cells")

  // If landmarks cover the whole lake, the river goes underground among them.
  if lake.is_empty() { return Destination { cells: [center] } }
  Destination { cells: lake, lake_level: level }
}

// Leads each source to the destination, or into a river that's already on its way there.
fn find_courses(
  world: World,
  patch: Hex,
  ground: Map<Hex, Height>,
  sources: [Source],
  destination: [Hex],
) -> List<Link> {
  tolls = Map.of(ground.keys(), cell => (cell, toll(world, patch, cell)))
  var links = List<Link>()
  for source in sources {
    goals = destination + links.map(link => link.from)
    routes = Routes.toward(goals, link => step_cost(ground, tolls, link))

    // A tributary goes in front, which keeps the links in order from upstream down.
    links = (routes.path(source.cell) else panic("a patch is all in one piece")) + links
  }

  links
}

type Toll = Int where 0 <= it <= 1_001_000

// What a river pays to enter a cell, whichever way it comes.
fn toll(world: World, patch: Hex, cell: Hex) -> Toll {
  proved require tiling.is_on_map(patch) and tiling.covers(patch, cell)
  claim never panics

  // A few very dear cells make a river bend, where an even spread would leave it straight.
  var cost = Noise(world.seed, :meanders).roll(cell, 12).pow(3) / 4
  if tiling.is_on_rim(patch, cell) { cost += 400 }
  if world.is_pinned(cell) { cost += 1_000_000 }
  cost
}

fn step_cost(ground: Map<Hex, Height>, tolls: Map<Hex, Toll>, link: Link) -> Cost? {
  claim never panics
  claim (result is not none)
    == (ground.has(link.from) and ground.has(link.to) and tolls.has(link.to))

  (from, to) = (try ground.get(link.from), try ground.get(link.to))
  2 + 3 * max(to - from, 0) + (try tolls.get(link.to)) + if from < 0 { 1500 } else { 0 }
}

fn flows_along(links: [Link], sources: [Source]) -> Map<Hex, Int> {
  var flows = Map.of(sources, source => (source.cell, source.flow))
  for link in links {
    flow = flows[link.from]
    flows.get_or_insert(link.to, 0) += flow
  }

  flows
}

// Brings the land beside the water halfway down to it, and lifts any that it would spill over.
fn shape_banks(edit heights: Map<Hex, Height>, water: Set<Hex>) {
  claim every cell in water { heights.get(cell) == (old heights).get(cell) }

  for cell in heights.keys() {
    if water.has(cell) or heights[cell] < 0 { continue }
    levels = cell.neighbors().filter(next => water.has(next)).map(next => max(heights[next], 0))
    if levels.min() is some(level) { heights[cell] = max((heights[cell] + level) / 2, level) }
  }
}

// A river widens as it grows, but has narrows and broads along the way.
fn width(world: World, cell: Hex, flow: Int) -> u8 {
  spread = unit + Noise(world.seed, :narrows).layers(Point.of(cell), 5, 2)
  u8((flow.isqrt() * spread / unit).clamp(1, 255))
}

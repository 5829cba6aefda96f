// Runs a patch's rivers from the gates where they enter to the one where they leave, or else to
// the sea or a lake, and cuts the ground to suit them.

import ./border { Border }
import ./downhill
import ./hex { Hex, Link }
import ./noise { Noise, Point, unit }
import ./routes { Routes }
import ./tiling
import ./world { World }

pub data Rivers {
  // The height of each of the patch's cells.
  heights: Map<Hex, Int>,

  // The steps that water takes within the patch.
  links: List<Link>,

  // The width of each river cell, in meters.
  widths: Map<Hex, u8>,

  lake: Set<Hex>,
}

// Where a patch's rivers are going. None of them is lower than `level` until it's there.
data Destination { cells: List<Hex>, level: Int, is_lake: Bool = false }

data Source { cell: Hex, flow: Int }

pub fn Rivers.of(world: World, border: Border) -> Rivers {
  ground = Map.of(tiling.cells(border.patch), cell => (cell, world.ground(cell)))
  sources = find_sources(world, border, ground)
  if sources.is_empty() {
    return Rivers { heights: ground, links: [], widths: Map(), lake: Set() }
  }

  destination = find_destination(world, border, ground)
  lake = Set.of(if destination.is_lake { destination.cells } else { [] })
  links = find_courses(world, border.patch, ground, sources, destination.cells)

  // The rivers end in open water, unless they leave the patch.
  var flows = flows_along(links, sources)
  if border.outlet() is none {
    flows.retain((cell, _) => ground[cell] >= 0 and not lake.has(cell))
  }

  var heights = ground
  for cell in lake { heights[cell] = destination.level }
  for cell, _ in flows { heights[cell] = max(heights[cell], destination.level) }
  for inlet in border.inlets() {
    heights[inlet.link.to] = min(heights[inlet.link.to], inlet.level)
  }

  downhill.carve(edit heights, links)
  shape_banks(edit heights, Set.of(flows.keys()).union(lake))

  widths = Map.of(flows.keys(), cell => (cell, width(world, cell, flows[cell])))
  Rivers { heights, links, widths, lake }
}

pub fn Rivers.is_dry(self, cell: Hex) -> Bool {
  @heights[cell] >= 0 and not @lake.has(cell) and not @widths.has(cell)
}

// Lists the inlets, largest first. A river that has none rises at a spring on high ground.
fn find_sources(world: World, border: Border, ground: Map<Hex, Int>) -> List<Source> {
  inlets = border.inlets().map(inlet => Source { cell: inlet.link.to, flow: inlet.flow })
  if inlets.is_empty() and border.outlet() is some(outlet) {
    spring = ground.keys()
        .filter(cell => not tiling.is_on_rim(border.patch, cell))
        .max_by(cell => (not world.is_pinned(cell), ground[cell]))
      else panic("a patch has cells inside its rim")
    return [Source { cell: spring, flow: outlet.flow }]
  }

  inlets.sorted_by(source => -source.flow)
}

fn find_destination(world: World, border: Border, ground: Map<Hex, Int>) -> Destination {
  if border.outlet() is some(gate) {
    return Destination { cells: [gate.link.from], level: gate.level }
  }

  sea = ground.keys().filter(cell => ground[cell] < 0)
  if not sea.is_empty() { return Destination { cells: sea, level: 0 } }

  center = tiling.center(border.patch)
  lake = ground.keys().filter(cell => {
    shore = 4 + Noise(world.seed, :shores).layers(Point.of(cell), 6, 2) * 6 / unit
    center.distance(cell) <= shore.clamp(1, tiling.radius - 1) and not world.is_pinned(cell)
  })

  levels = border.inlets().map(inlet => inlet.level) + ground.values()
  level = levels.min() else panic("a patch has cells")

  // If landmarks cover the whole lake, the river goes underground among them.
  if lake.is_empty() { return Destination { cells: [center], level } }
  Destination { cells: lake, level, is_lake: true }
}

// Leads each source to the destination, or into a river that's already on its way there.
fn find_courses(
  world: World,
  patch: Hex,
  ground: Map<Hex, Int>,
  sources: [Source],
  destination: [Hex],
) -> List<Link> {
  meanders = Noise(world.seed, :meanders)
  var links = List<Link>()
  for source in sources {
    routes = Routes.toward(destination + links.map(link => link.from), link => {
      climb = ground[link.to] - try ground.get(link.from)

      // A few very dear cells make a river bend, where an even spread would leave it straight.
      var cost = 2 + 3 * max(climb, 0) + meanders.roll(link.to, 12).pow(3) / 4
      if tiling.is_on_rim(patch, link.to) { cost += 400 }
      if ground[link.from] < 0 { cost += 1500 }
      if world.is_pinned(link.to) { cost += 1_000_000 }
      cost
    })

    // A tributary goes in front, which keeps the links in order from upstream down.
    links = (routes.path(source.cell) else panic("a patch is all in one piece")) + links
  }

  links
}

fn flows_along(links: [Link], sources: [Source]) -> Map<Hex, Int> {
  var flows = Map.of(sources, source => (source.cell, source.flow))
  for link in links {
    flow = flows[link.from]
    flows.get_or_insert(link.to, 0) += flow
  }

  flows
}

// Brings the land beside the water halfway down to it, and lifts any that it would spill over.
fn shape_banks(edit heights: Map<Hex, Int>, water: Set<Hex>) {
  for cell in heights.keys() {
    if water.has(cell) or heights[cell] < 0 { continue }
    levels = cell.neighbors().filter(next => water.has(next)).map(next => heights[next])
    if levels.min() is some(level) { heights[cell] = max((heights[cell] + level) / 2, level) }
  }
}

// A river widens as it grows, but has narrows and broads along the way.
fn width(world: World, cell: Hex, flow: Int) -> u8 {
  spread = unit + Noise(world.seed, :narrows).layers(Point.of(cell), 5, 2)
  u8((flow.isqrt() * spread / unit).clamp(1, 255))
}

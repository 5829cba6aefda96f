import ./cell { Landmark, Settlement }
import ./grids { expect_edges_to_meet, flood }

type Region = Map<Hex, Cell>

// Lays a patch and those within `reach` of it side by side, as an editor would.
fn region(world: World, middle: Hex, reach: Int) -> Region {
  var cells = Region()
  for q in -reach..=reach {
    for r in -reach..=reach {
      patch = middle.plus(Hex { q, r })
      if patch.distance(middle) > reach { continue }
      for cell in generate(world, patch) { cells[cell.at] = cell }
    }
  }

  cells
}

fn expect_rules(world: World, cells: Region) {
  expect_edges_to_meet(cells)
  for at, cell in cells {
    for way in Direction.all {
      next = cells.get(at.step(way)) else continue
      if cell.outflows.has(way) { expect next.height <= cell.height }
      if cell.terrain is :lake and next.terrain is :lake { expect next.height == cell.height }
    }

    expect cell.outflows.size <= 1
    if cell.terrain.is_water {
      expect cell.outflows.is_empty() and cell.river_width == 0
    } else if not world.is_pinned(at) {
      expect cell.inflows.is_empty() or cell.outflows.size == 1
      expect (cell.river_width > 0) == (cell.outflows.size == 1)
    }

    expect cell.supply.all(way => (cell.roads + cell.inflows + cell.outflows).has(way))
    if cell.supply.size == 1 { expect cell.site is not :empty or cell.terrain.is_water }
    if cell.site is :settlement(_) { expect cell.supply.has(cell.outflows[0]) }
    if cell.roads.size == 1 { expect cell.site is not :empty }
    if cell.site is :fort {
      expect not cell.terrain.is_water and not cell.roads.is_empty()
    }

    if cell.site is :settlement(_) { expect cell.inflows.size >= 2 and cell.outflows.size == 1 }

    if world.landmarks.get(at) is some(kind) {
      expect cell.site == :landmark(kind) and not cell.terrain.is_water
    } else {
      expect cell.site is not :landmark(_)
    }
  }
}

// Few positions, so that the landmarks crowd a patch and its borders.
type Near = Int where -9 <= it <= 9

test "patches' edges meet, rivers run downhill and sites are in place, with any landmarks" (
  seed: u64,
  q: i32,
  r: i32,
  pins: [(Near, Near, Landmark)],
) {
  var world = World(seed)
  for (east, south, kind) in pins {
    at = tiling.center(Hex { q, r }).plus(Hex { q: east, r: south })
    if not world.is_pinned(at) { world.pin(at, kind) }
  }

  expect_rules(world, region(world, Hex { q, r }, 1))
}

// This has a coast, a divide and a lake.
const sample_seed = 10
const sample_patch = Hex { q: -5, r: 11 }

fn sample(world: World) -> Region { region(world, sample_patch, 8) }

test "rivers run downhill across patches, and end in the sea or a lake" {
  cells = sample(World(sample_seed))
  expect_rules(World(sample_seed), cells)

  expect cells.count((at, cell) => {
    cell.outflows.any(way => tiling.patch_of(at.step(way)) != tiling.patch_of(at))
  }) > 50

  for water in [Terrain.shallows, Terrain.lake] {
    expect cells.any((_, cell) => cell.terrain == water and not cell.inflows.is_empty())
  }
}

test "a town grows in each patch where rivers join and flow on" {
  cells = sample(World(sample_seed)).values()
  towns = cells.filter(cell => cell.site is :settlement(_))
  for size in Settlement.all { expect towns.any(town => town.site == :settlement(size)) }

  for cell in cells.filter(cell => cell.inflows.size >= 2) {
    patch = tiling.patch_of(cell.at)
    if Border.of(World(sample_seed), patch).outlet is none { continue }
    expect towns.count(town => tiling.contains(patch, town.at)) == 1
  }
}

test "roads join the towns, and lead over the passes" {
  cells = sample(World(sample_seed)).values()
  expect cells.all(cell => cell.site is :empty or not cell.roads.is_empty())
  expect cells.any(cell => cell.roads.any(way => {
    basins =
      [cell.at, cell.at.step(way)].map(at => relief.basin_of(sample_seed, tiling.patch_of(at)))
    basins[0] != basins[1]
  }))
}

test "bridges are narrower than the river beside them" {
  cells = sample(World(sample_seed))
  var at_bridges = 0, downstream = 0
  for at, cell in cells {
    if cell.river_width == 0 or cell.roads.is_empty() or cell.site is not :empty { continue }
    next = cells.get(at.step(cell.outflows[0])) else continue
    if next.river_width == 0 or next.inflows.size > 1 { continue }
    at_bridges += cell.river_width
    downstream += next.river_width
  }

  expect 0 < at_bridges < downstream
}

test "supplies reach every fort and landmark in a basin from a town, and run down to the water" {
  var world = World(sample_seed)
  patches = relief.patches_in(sample_seed, relief.basin_of(sample_seed, Hex { q: -4, r: 12 }))
  for at in 0..patches.size by 20 { world.pin(tiling.center(patches[at]), :camp) }
  cells = Map.of(patches.flat_map(patch => generate(world, patch)), cell => (cell.at, cell))

  towns = cells.keys().filter(at => cells[at].site is :settlement(_))
  supplied = flood(towns, at => cells[at].supply.map(way => at.step(way)))

  expect cells.any((_, cell) => cell.site is :fort)
  expect cells.all(
    (at, cell) => supplied.has(at) == (cell.site is not :empty or not cell.supply.is_empty())
  )
  expect supplied.any(at => cells[at].terrain is :lake and not cells[at].inflows.is_empty())
}

test "rivers go around landmarks that are pinned in their beds" {
  var world = World(sample_seed)
  for at, cell in sample(world) {
    if cell.river_width > 0 and (at.q + 2 * at.r) % 3 == 0 { world.pin(at, :temple) }
  }

  cells = sample(world)
  expect_rules(world, cells)
  expect world.landmarks.size > 200 and world.landmarks.all((at, _) => cells[at].river_width == 0)
}

test "edges meet and rivers run downhill at a river's mouth where every cell is pinned" {
  wild = sample(World(sample_seed))
  water = each(Terrain.shallows, Terrain.lake)
  mouth = wild.values().first_where(cell => cell.terrain == water and not cell.inflows.is_empty())
    else panic("the sample has both")
  patch = tiling.patch_of(mouth.at)

  var world = World(sample_seed)
  for at, _ in region(world, patch, 1) { world.pin(at, :camp) }
  expect_rules(world, region(world, patch, 2))
}

test "a pass beside a lake still has a fort for its supply route to end at" {
  world = World(5_755_475_091_224_586_851)
  patch = tiling.patch_of(Hex { q: -12_018_375_527, r: -1_972_077_038 })
  expect generate(world, patch).any(cell => cell.terrain is :lake)
  expect generate(world, patch).any(cell => cell.site is :fort)
  expect_rules(world, region(world, patch, 1))
}

test "a river doesn't rise inside a ring of landmarks, and flow out through one" {
  (patch, peak) = (Hex { q: -14, r: 6 }, Hex { q: -163, r: 147 })
  var world = World(sample_seed)
  expect region(world, patch, 0)[peak].river_width > 0

  for at in peak.neighbors() { world.pin(at, :tower) }
  cells = region(world, patch, 1)
  expect peak.neighbors().filter(at => cells[at].river_width > 0) == []
  expect_rules(world, cells)
}

// Returns the cells that can get to one of `ends` without setting foot on a landmark on the way.
fn with_a_clear_way(world: World, cells: Region, ends: [Hex]) -> Set<Hex> {
  flood(ends, at => at.neighbors().filter(next => cells.has(next) and not world.is_pinned(next)))
}

fn expect_rivers_to_go_around(world: World, patch: Hex) {
  cells = region(world, patch, 0)
  steps = cells.values().flat_map(cell => {
    cell.outflows.map(way => Link { from: cell.at, to: cell.at.step(way) })
  })

  exit = steps.first_where(step => not cells.has(step.to))
  if exit is some(gate) and (world.is_pinned(gate.from) or world.is_pinned(gate.to)) {
    side = tiling.crossings(Link { from: patch, to: tiling.patch_of(gate.to) })
    expect side.all(step => world.is_pinned(step.from) or world.is_pinned(step.to))
  }

  water = cells.keys().filter(at => cells[at].terrain.is_water)
  clear = with_a_clear_way(world, cells, if exit is some(gate) { [gate.from] } else { water })
  for step in steps.filter(step => cells.has(step.to)) {
    if clear.has(step.from) { expect clear.has(step.to) }

    // A river can't choose which side it enters by, but it can rise anywhere.
    if cells[step.from].inflows.is_empty() { expect clear.has(step.from) }
  }
}

type Radius = Int where 0 <= it <= 4

test "a river only passes through a landmark where it has no way around" (
  seed: u64,
  q: i16,
  r: i16,
  rings: [(u8, Radius)],
) {
  for patch in Hex { q, r }.neighbors() {
    var world = World(seed)
    beds = generate(world, patch).filter(cell => cell.river_width > 0)
    if beds.is_empty() { continue }

    // Each ring of landmarks is around one of the cells that the river would have had.
    for (choice, radius) in rings.first_items(3) {
      middle = beds[Int(choice) % beds.size].at
      for at in (patch.neighbors() + [patch]).flat_map(tiling.cells) {
        if at.distance(middle) == radius and not world.is_pinned(at) { world.pin(at, :tower) }
      }
    }

    expect_rivers_to_go_around(world, patch)
    expect_rules(world, region(world, patch, 0))
  }
}

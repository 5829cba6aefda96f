// Follows rivers, roads and supply routes over the finished cells of whole basins, without looking
// at the plans that they were made from.

import random
import ./cell { Cell, Landmark }
import ./grids { flood }
import ./hex { Direction, Hex }
import ./patch
import ./relief
import ./tiling
import ./world { World }

type Land = Map<Hex, Cell>

// Returns the cells of `land` that can be reached by leaving each one in the `ways` given.
fn travel(land: Land, starts: [Hex], ways: fn(Cell) -> List<Direction>) -> Set<Hex> {
  flood(starts, at => ways(land[at]).map(way => at.step(way)).filter(next => land.has(next)))
}

fn cells_where(land: Land, f: fn(Cell) -> Bool) -> List<Hex> {
  land.keys().filter(at => f(land[at]))
}

// Generates each piece of a basin. There's just one, unless some patches are cut off from the rest.
fn pieces(world: World, basin: Hex) -> List<Land> {
  var left = Set.of(relief.patches_in(world.seed, basin)), found = List<Land>()
  while left.size > 0 {
    piece = flood([left.key_at(0)], at => at.neighbors().filter(next => left.has(next)))
    cells = piece.keys().flat_map(at => patch.generate(world, at))
    found.push(Map.of(cells, cell => (cell.at, cell)))
    left = left.difference(piece)
  }

  found
}

fn expect_one_road_network(land: Land) {
  sites = cells_where(land, cell => cell.site is not :empty)
  on_roads = cells_where(land, cell => not cell.roads.is_empty())
  joined = travel(land, sites.first_items(1), cell => cell.roads)
  expect (sites + on_roads).filter(at => not joined.has(at)) == []
}

// A town is at a patch's last junction before its river leaves, unless a landmark has its place.
fn is_town(land: Land, junction: Cell) -> Bool {
  if junction.inflows.size < 2 { return false }

  var cell = junction
  while cell.outflows is [way] {
    next = cell.at.step(way)
    if tiling.patch_of(next) != tiling.patch_of(cell.at) { return true }
    if land[next].inflows.size >= 2 { return false }
    cell = land[next]
  }

  false
}

fn barges(cell: Cell) -> List<Direction> { cell.outflows.filter(way => cell.supply.has(way)) }

fn wagons(cell: Cell) -> List<Direction> { cell.roads.filter(way => cell.supply.has(way)) }

fn expect_supplies(land: Land) {
  towns = cells_where(land, cell => is_town(land, cell))
  expect cells_where(land, cell => cell.site is :settlement(_))
    == towns.filter(at => land[at].site is not :landmark(_))

  garrisons = cells_where(land, cell => cell.site is :fort | :landmark(_))
  by_wagon = travel(land, towns, wagons)
  if not towns.is_empty() { expect garrisons.filter(at => not by_wagon.has(at)) == [] }

  by_barge = travel(land, towns, barges)
  expect by_barge == travel(land, towns, cell => cell.outflows)

  // No route leaves the basin, and none is cut off from the towns.
  supplied = travel(land, towns, cell => cell.supply)
  for at in cells_where(land, cell => not cell.supply.is_empty()) {
    expect supplied.has(at) and land[at].supply.all(way => land.has(at.step(way)))
  }
}

// A river that left the basin or ran in a circle would never get to a mouth.
fn expect_rivers_to_end(land: Land) {
  ends = cells_where(land, cell => cell.outflows.is_empty() and not cell.inflows.is_empty())
  expect ends.all(at => land[at].terrain.is_water or land[at].site is :landmark(_))

  drained = travel(land, ends, cell => cell.inflows)
  expect cells_where(land, cell => not cell.outflows.is_empty() and not drained.has(cell.at)) == []
}

fn expect_guarded_passes(world: World, land: Land) {
  var beyond = Set<Hex>()
  for at, cell in land {
    for next in cell.roads.map(way => at.step(way)).filter(next => not land.has(next)) {
      expect beyond.add(relief.basin_of(world.seed, tiling.patch_of(next)))

      near = tiling.cells(tiling.patch_of(at)).map(other => land[other])
      expect near.any(other => other.site is :fort) or not near.any(has_room_for_a_fort)
    }
  }
}

fn has_room_for_a_fort(cell: Cell) -> Bool {
  cell.site is :empty and not cell.terrain.is_water and cell.river_width == 0
}

fn expect_networks(world: World, basin: Hex) -> List<Land> {
  lands = pieces(world, basin)
  for land in lands {
    expect_rivers_to_end(land)
    expect_one_road_network(land)
    expect_supplies(land)
    expect_guarded_passes(world, land)
  }

  lands
}

// Pins cells anywhere in some of a basin's patches: a few in most of those, and all in others.
fn pinned_world(seed: u64, basin: Hex, patch_count: Int) -> World {
  var world = World(seed), chance = random.new(seed), patches = relief.patches_in(seed, basin)
  chance.shuffle(edit patches)
  for at in patches.first_items(patch_count) {
    var cells = tiling.cells(at)
    chance.shuffle(edit cells)
    for cell in cells.first_items([1, 1, 1, 2, 5, 60, 169][chance.below(7)]) {
      world.pin(cell, Landmark.all[chance.below(8)])
    }
  }

  world
}

// A basin takes a second or two, so these are drawn here, and not generated by the hundred.
test "roads join a basin's sites, and supplies reach its garrisons, wherever they're pinned" {
  set_time_limit(120s)
  pinned_patches = each(0, 1, 10, 40, 400)
  var chance = random.new(u64(pinned_patches * 4 + each(0..4)))
  seed = u64(chance.below(Int.max_value()))
  basin = Hex { q: chance.below(1 << 28) - (1 << 27), r: chance.below(1 << 28) - (1 << 27) }
  _ = expect_networks(pinned_world(seed, basin, pinned_patches), basin)
}

test "a piece of a basin that's cut off has networks of its own" {
  set_time_limit(120s)
  basin = Hex { q: 21, r: 0 }
  expect expect_networks(pinned_world(10, basin, 400), basin).size == 2
}

test "a basin with no settlement has roads, and no supply routes" {
  set_time_limit(120s)
  basin = Hex { q: 6, r: 0 }
  [land] = expect_networks(pinned_world(10, basin, 10), basin) else panic("it's in one piece")
  expect land.any((_, cell) => cell.site is :fort and not cell.roads.is_empty())
  expect land.all((_, cell) => cell.site is not :settlement(_) and cell.supply.is_empty())
}

test "a landmark that takes a town's place supplies the garrisons in its stead" {
  set_time_limit(120s)
  basin = Hex { q: 5, r: 0 }
  var world = World(10)
  for at in relief.patches_in(10, basin) {
    if patch.generate(World(10), at).any(cell => cell.site is :settlement(_)) {
      for cell in tiling.cells(at) { world.pin(cell, :ruin) }
    }
  }

  [land] = expect_networks(world, basin) else panic("it's in one piece")
  expect land.all((_, cell) => cell.site is not :settlement(_))
  expect land.any((_, cell) => cell.site is :fort and not cell.supply.is_empty())
}

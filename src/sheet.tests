import random
import ./border { Border }
import ./cell { Landmark }
import ./grids { expect_edges_to_meet }
import ./patch

const origin = Hex { q: 0, r: 0 }

// Returns the tiles that are on the map, by their position.
fn sheet(world: World, zoom: Zoom, middle: Hex) -> Map<Hex, Tile> {
  Map.of(generate(world, zoom, middle).filter_map(tile => tile), tile => (tile.at, tile))
}

fn pinned(pins: [(Int, Int, Landmark)]) -> World {
  var world = World(10)
  for (q, r, kind) in pins { world.pin(Hex { q, r }, kind) }
  world
}

fn landmarks_shown(world: World, zoom: Zoom) -> List<(Int, Int, Landmark)> {
  sheet(world, zoom, origin).filter_map((at, tile) => {
    if tile.site is :landmark(kind) { (at.q, at.r, kind) } else { none }
  })
}

test "a tile has the land at the center of its middle patch" {
  tile = sheet(World(10), 3, origin)[Hex { q: -1, r: -1 }]
  expect tile.terrain == :forest and tile.height == 72
  expect relief.height(10, Hex { q: -88, r: -4 }) == 72
}

test "at every zoom, a tile has its middle patch's land from before rivers change it" {
  (zoom, n, half) = each((0, 1, 0), (1, 2, 1), (2, 4, 2), (3, 8, 4), (4, 16, 8))
  for at, tile in sheet(World(10), zoom, origin) {
    cell = tiling.center(Hex { q: at.q * n + half, r: at.r * n + half })
    expect Int(tile.height) == relief.height(10, cell)
    expect tile.terrain == relief.terrain(tile.height, relief.rain(10, cell))
  }
}

test "a tile shows the landmark with the lowest code, whichever was pinned first" {
  pins: List<(Int, Int, Landmark)> = [(40, 95, :castle), (75, 60, :mine), (-12, 170, :tower)]
  world = pinned(each(pins, pins.reversed()))
  expect landmarks_shown(world, 2) == [(-1, 2, :castle), (0, 2, :mine), (-2, 3, :tower)]
  expect landmarks_shown(world, 3) == [(-1, 1, :castle), (0, 1, :mine)]
  expect landmarks_shown(world, 4) == [(-1, 0, :castle), (0, 0, :mine)]
}

test "of several landmarks in one patch, a tile shows the one with the lowest code" {
  pins: List<(Int, Int, Landmark)> = [(0, 0, :camp), (7, 0, :temple), (0, -7, :ruin)]
  expect landmarks_shown(pinned(each(pins, pins.reversed())), each(0..=4)) == [(0, 0, :temple)]
}

test "a landmark at sea is shown without its island" {
  (world, at) = (pinned([(-112, 210, :tower)]), Hex { q: -14, r: 14 })
  tile = sheet(world, 0, at)[at]
  expect tile.terrain == :deep_sea and tile.height == -64 and tile.site == :landmark(:tower)
  expect world.ground(Hex { q: -112, r: 210 }) == 0
}

test "the tiles end where the patches do" {
  zoom: Zoom = each(0..=4)
  (first, last) = (-(1 << (31 - zoom)), (1 << (31 - zoom)) - 1)
  middle = Hex { q: each(first, last), r: each(first, last) }
  expect sheet(World(10), zoom, middle).keys()
    == tiling.cells(origin)
      .map(offset => middle.plus(offset))
      .filter(at => first <= min(at.q, at.r) and max(at.q, at.r) <= last)
}

// The bit numbers of the rivers in, the rivers out, the roads and the supply routes.
fn bits(tile: Tile) -> List<List<Int>> {
  [tile.inflows, tile.outflows, tile.roads, tile.supply].map(ways => ways.map(way => Int(way)))
}

test "a tile of one patch shows what crosses its sides, and not its farms" {
  at = Hex { q: 0, r: 5 }
  tile = generate(World(10), 0, origin)[149] else panic("it's on the map")
  expect tile.at == at and bits(tile) == [[0, 4, 5], [2], [2, 5], [0, 2, 5]]
  expect tile.site == :settlement(:city) and tile.river_width > 0 and tile.terrain != :farmland
  expect patch.generate(World(10), at)[84].terrain == :farmland
  expect sheet(World(10), 0, Hex { q: 3, r: 7 })[at] == tile
}

test "a larger tile shows only what crosses its own sides" {
  tiles = sheet(World(10), 2, origin)
  expect bits(tiles[Hex { q: 0, r: 1 }]) == [[0, 4], [3], [3, 5], [3, 4]]

  coast = tiles[Hex { q: -1, r: -1 }]
  expect coast.terrain == :shallows and coast.height == -14
  expect bits(coast) == [[1], [0], [0, 1, 3, 4], [0, 1, 3, 4]]
}

fn sites_in(zoom: Zoom, at: Hex) -> Set<Site> {
  cells = patches_in(zoom, at).flat_map(inner => patch.generate(World(10), inner))
  Set.of(cells.map(cell => cell.site))
}

test "a tile shows its largest settlement, or else a fort" {
  (tiles, inland) = (sheet(World(10), 2, origin), Hex { q: 0, r: 1 })
  expect Settlement.all.all(size => sites_in(2, inland).has(:settlement(size)))
  expect tiles[inland].site == :settlement(:city)
  expect tiles[Hex { q: -1, r: -1 }].site == :fort
}

test "the widest views have no rivers, roads or sites of their own" {
  for _, tile in sheet(World(10), each(3, 4), origin) {
    expect bits(tile) == [[], [], [], []] and tile.river_width == 0 and tile.site == :empty
  }

  expect sites_in(3, Hex { q: -1, r: -1 }).has(:settlement(:town))
}

test "sheets that overlap have the same tiles, and their edges meet" {
  set_time_limit(120s)
  zoom: Zoom = each(0..=4)
  world = pinned([(40, 95, :castle), (75, 60, :mine), (-12, 170, :tower)])
  var tiles = sheet(world, zoom, origin)
  for middle in [Hex { q: 3, r: -7 }, Hex { q: -7, r: 15 }] {
    for at, tile in sheet(world, zoom, middle) { expect tiles.get_or_insert(at, tile) == tile }
  }

  expect_edges_to_meet(tiles)
}

// A slow model of a tile that's n patches on a side, which looks at every one of its cells.
fn expect_to_match_its_cells(world: World, n: Int, tile: Tile) {
  patches = List.filled_by(n * n, i => Hex { q: tile.at.q * n + i / n, r: tile.at.r * n + i % n })
  cells = patches.flat_map(at => patch.generate(world, at))
  codes = cells.map(cell => Int(cell.site.code()))
  expect tile.site.code()
    == ([8, 9, 10, 11, 12, 13, 14, 15, 3, 2, 1, 4].first_where(code => codes.has(code)) else 0)

  expect tile.inflows == ways_out(n, tile.at, cells, cell => cell.inflows)
  expect tile.outflows == ways_out(n, tile.at, cells, cell => cell.outflows)
  expect tile.roads == ways_out(n, tile.at, cells, cell => cell.roads)
  expect tile.supply == ways_out(n, tile.at, cells, cell => cell.supply)

  flows = cells.filter_map(cell => {
    way = try cell.outflows.first()
    if tile_over(n, cell.at.step(way)) == tile.at { return none }
    Border.of(world, tiling.patch_of(cell.at)).outlet?.flow
  })

  expect Int(tile.river_width) == min((flows.max() else 0).isqrt(), 255)
}

fn tile_over(n: Int, cell: Hex) -> Hex {
  at = tiling.patch_of(cell)
  Hex { q: at.q.floor_div(n), r: at.r.floor_div(n) }
}

fn ways_out(n: Int, at: Hex, cells: [Cell], ways: fn(Cell) -> List<Direction>) -> List<Direction> {
  reached = cells.flat_map(cell => ways(cell).map(way => tile_over(n, cell.at.step(way))))
  Direction.all.filter(way => reached.has(at.step(way)))
}

// A patch is slow to make, so this takes only some of the tiles from each sheet.
test "zooming in agrees with a tile, anywhere and with landmarks about" {
  set_time_limit(120s)
  zoom: Zoom = each(0..=2)
  var chance = random.new(u64(10 * zoom + each(0..4)))
  middle = Hex { q: chance.below(1 << 30) - (1 << 29), r: chance.below(1 << 30) - (1 << 29) }
  n = 2.pow(zoom)

  var world = World(u64(chance.below(Int.max_value())))
  for _ in 0..40 {
    offset = Hex { q: chance.below(150 * n) - 75 * n, r: chance.below(150 * n) - 75 * n }
    cell = tiling.center(Hex { q: middle.q * n, r: middle.r * n }).plus(offset)
    if not world.is_pinned(cell) { world.pin(cell, Landmark.all[chance.below(8)]) }
  }

  var tiles = sheet(world, zoom, middle).values()
  chance.shuffle(edit tiles)
  for tile in tiles.first_items(80 / (n * n)) { expect_to_match_its_cells(world, n, tile) }
}

test "a fort that a tile shows has room in its patch, even beside a lake" {
  world = World(5_755_475_091_224_586_851)
  at = tiling.patch_of(Hex { q: -12_018_375_527, r: -1_972_077_038 })
  tiles = sheet(world, 0, at)
  expect tiles[at].site == :fort
  for tile in tiles.values().filter(tile => tile.site == :fort) {
    expect_to_match_its_cells(world, 1, tile)
  }
}

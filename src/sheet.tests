import ./cell { Landmark }

const origin = Hex { q: 0, r: 0 }

// Returns the tiles that are on the map, by their position.
fn sheet(world: World, zoom: Zoom, middle: Hex) -> Map<Hex, Tile> {
  Map.of(generate(world, zoom, middle).filter_map(tile => tile), tile => (tile.at, tile))
}

fn pinned(pins: [(Int, Int, Landmark)]) -> World {
  var world = World(10)
  for (q, r, kind) in pins { world.pin(Hex { q, r }, kind) }
  world
}

fn landmarks_shown(world: World, zoom: Zoom) -> List<(Int, Int, Landmark)> {
  sheet(world, zoom, origin).filter_map((at, tile) => {
    if tile.site is :landmark(kind) { (at.q, at.r, kind) } else { none }
  })
}

test "a tile has the land at the center of its middle patch" {
  tile = sheet(World(10), 3, origin)[Hex { q: -1, r: -1 }]
  expect tile.terrain == :forest and tile.height == 72
  expect relief.height(10, Hex { q: -88, r: -4 }) == 72
}

test "a tile shows the landmark with the lowest code, whichever was pinned first" {
  pins: List<(Int, Int, Landmark)> = [(40, 95, :castle), (75, 60, :mine), (-12, 170, :tower)]
  world = pinned(each(pins, pins.reversed()))
  expect landmarks_shown(world, 2) == [(-1, 2, :castle), (0, 2, :mine), (-2, 3, :tower)]
  expect landmarks_shown(world, 3) == [(-1, 1, :castle), (0, 1, :mine)]
  expect landmarks_shown(world, 4) == [(-1, 0, :castle), (0, 0, :mine)]
}

test "the same goes for landmarks in one patch" {
  pins: List<(Int, Int, Landmark)> = [(0, 0, :camp), (7, 0, :temple), (0, -7, :ruin)]
  expect landmarks_shown(pinned(each(pins, pins.reversed())), each(0..=4)) == [(0, 0, :temple)]
}

test "a landmark at sea is shown without its island" {
  (world, at) = (pinned([(-112, 210, :tower)]), Hex { q: -14, r: 14 })
  tile = sheet(world, 0, at)[at]
  expect tile.terrain == :deep_sea and tile.height == -64 and tile.site == :landmark(:tower)
  expect world.ground(Hex { q: -112, r: 210 }) == 0
}

test "the tiles end where the patches do" {
  zoom: Zoom = each(0..=4)
  (first, last) = (-(1 << (31 - zoom)), (1 << (31 - zoom)) - 1)
  middle = Hex { q: each(first, last), r: each(first, last) }
  expect sheet(World(10), zoom, middle).keys()
    == tiling.cells(origin)
      .map(offset => middle.plus(offset))
      .filter(at => first <= min(at.q, at.r) and max(at.q, at.r) <= last)
}

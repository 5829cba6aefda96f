// The shape of the land before any river cuts it: continents, and the ranges between basins.

import ./cell { Terrain }
import ./hex { Hex }
import ./noise { Noise, Point, unit }
import ./tiling

// In meters above the sea. This is all that a reply has room for.
pub type Height = Int where -32_768 <= it <= 32_767

pub type Rain = Int where 0 <= it <= 100

// The patches are grouped in squares of this side. Each square has the middle of one basin, and its
// position names that basin.
const basin_span = 16

pub const max_basin_size = 9 * basin_span * basin_span

// Mountains rise within this distance of a divide, in a Point's units.
const range_width = 520

// `margin` is about twice the distance to the nearest divide.
data Watershed { basin: Hex, margin: Int }

fn basin_middle(sites: Noise, basin: Hex) -> Point {
  proved require basin.is_within(1 << 36)
  claim never panics
  claim (result.x - 1472 * basin.q - 1408 * basin.r).abs() <= 5000
  claim (result.y + 784 * basin.q - 896 * basin.r).abs() <= 5000

  spread = basin_span * 3 / 4
  roll = sites.roll(basin, spread * spread)
  corner = Hex { q: basin.q * basin_span + 2, r: basin.r * basin_span + 2 }
  Point.of(tiling.center(corner.plus(Hex { q: roll % spread, r: roll / spread })))
}

// Finds the nearest basin's middle, from a point that's been pushed aside so that divides wander.
fn watershed(seed: u64, cell: Hex) -> Watershed {
  proved require tiling.is_cell_in_range(cell)
  claim never panics
  claim result.margin >= 0
  claim is_beside(result.basin, tiling.patch_of(cell))

  point = Point.of(cell)
  x = point.x + Noise(seed, :warp_x).layers(point, 10, 3) / 4
  y = point.y + Noise(seed, :warp_y).layers(point, 10, 3) / 4
  patch = tiling.patch_of(cell)
  square = Hex { q: patch.q.floor_div(basin_span), r: patch.r.floor_div(basin_span) }
  sites = Noise(seed, :basin_sites)

  var basin = square, nearest = Int.max_value(), second = Int.max_value()
  for i in 0..9 {
    invariant 0 <= nearest <= second and is_beside(basin, patch)

    other = square.plus(Hex { q: i % 3 - 1, r: i / 3 - 1 })
    middle = basin_middle(sites, other)
    prove -20_000 <= middle.x - x <= 20_000 and -20_000 <= middle.y - y <= 20_000
    squared = (middle.x - x) * (middle.x - x) + (middle.y - y) * (middle.y - y)
    second = min(second, max(nearest, squared))
    if squared < nearest { (basin, nearest) = (other, squared) }
  }

  Watershed { basin, margin: second.isqrt() - nearest.isqrt() }
}

// The patch is in the basin's own square, or in one of the eight around it.
pub spec fn is_beside(basin: Hex, patch: Hex) -> Bool {
  -basin_span <= patch.q - basin.q * basin_span < 2 * basin_span
    and -basin_span <= patch.r - basin.r * basin_span < 2 * basin_span
}

pub spec fn is_basin_in_range(basin: Hex) -> Bool { basin.is_within(1 << 29) }

pub fn basin_of(seed: u64, patch: Hex) -> Hex {
  proved require tiling.is_patch_in_range(patch)
  claim never panics
  claim terminates
  claim is_beside(result, patch)

  watershed(seed, tiling.center(patch)).basin
}

pub spec fn is_in_basin(seed: u64, patch: Hex, basin: Hex) -> Bool {
  tiling.is_patch_in_range(patch) and basin_of(seed, patch) == basin
}

// A basin never reaches beyond the squares around its own, since `watershed` looks no further. So
// all of it can be planned at once, however large the world is.
pub fn patches_in(seed: u64, basin: Hex) -> List<Hex> {
  proved require is_basin_in_range(basin)
  claim never panics
  claim terminates
  claim result.size <= max_basin_size
  claim every patch in result { is_in_basin(seed, patch, basin) and is_beside(basin, patch) }

  var patches = List<Hex>()
  for r in (basin.r - 1) * basin_span..(basin.r + 2) * basin_span {
    invariant patches.size <= 3 * basin_span * (r - (basin.r - 1) * basin_span)

    for q in (basin.q - 1) * basin_span..(basin.q + 2) * basin_span {
      if basin_of(seed, Hex { q, r }) == basin { patches.push(Hex { q, r }) }
    }
  }

  patches
}

// Returns a cell's height in meters. The sea covers whatever is below zero.
pub fn height(seed: u64, cell: Hex) -> Height {
  proved require tiling.is_cell_in_range(cell)
  claim never panics
  claim terminates

  point = Point.of(cell)
  base = Noise(seed, :continents).layers(point, 12, 7) / 2 + 70
  if base < 0 { return base }

  // Hills and ranges fade out toward the coast. Some divides are high, and others barely show.
  inland = min(base * 8, unit)
  closeness = max(range_width - watershed(seed, cell).margin, 0) * unit / range_width
  might = (Noise(seed, :ranges).layers(point, 10, 2) * 3 / 2 + 700).clamp(150, 3 * unit / 2)
  crags = max(unit * 5 / 4 - Noise(seed, :peaks).layers(point, 7, 3).abs(), 0)
  range = closeness * closeness / unit * might / unit * crags * 5 / (2 * unit)
  hills = Noise(seed, :hills).layers(point, 7, 3).abs() * (base + 200) / (2 * unit)
  prove 0 <= range <= 4800
  prove 0 <= hills <= 22_700
  base + (range + hills) * inland / unit
}

// Returns how wet a cell is, from 0 to 100.
pub fn rain(seed: u64, cell: Hex) -> Rain {
  proved require tiling.is_cell_in_range(cell)
  claim never panics
  claim terminates

  climate = Noise(seed, :rain).layers(Point.of(cell), 10, 4) / 26
  copses = Noise(seed, :woods).layers(Point.of(cell), 6, 2) / 50
  (50 + climate + copses).clamp(0, 100)
}

pub fn terrain(height: Int, rain: Int) -> Terrain {
  if height < -60 { return :deep_sea }
  if height < 0 { return :shallows }
  if height >= 2400 { return :snow }
  if height >= 1400 { return :mountain }
  if height >= 750 { return :hills }
  if rain < 27 { return :desert }
  if rain < 55 { return :grass }
  if height < 25 { :marsh } else { :forest }
}

test "a world has every kind of wild terrain" {
  seed: u64 = each(0, 7, u64.max_value())
  cells = List.filled_by(3600, i => Hex { q: i % 60 * 53, r: i / 60 * 53 })
  found = Set.of(cells.map(cell => terrain(height(seed, cell), rain(seed, cell))))
  expect found == Set.of(Terrain.all.filter(kind => kind is not :lake | :farmland))
}

test "a patch is listed in its basin" (seed: u64, q: i32, r: i32) {
  expect patches_in(seed, basin_of(seed, Hex { q, r })).has(Hex { q, r })
}

// Repeatable randomness. It's all in whole numbers, so the map has as much detail a billion cells
// from the origin as beside it, and is the same on every machine.

import splitmix
import ./hex { Hex }

// Each use of a seed gets numbers of its own. Reordering these changes every map.
pub type Purpose =
  | continents
  | basin_sites
  | warp_x
  | warp_y
  | ranges
  | peaks
  | hills
  | rain
  | meanders
  | narrows
  | gates
  | shores
  | woods

// A position on the plane, where neighboring cells are about 8 apart.
pub data Point { x: Int, y: Int }

pub fn Point.of(cell: Hex) -> Point { Point { x: 8 * cell.q + 4 * cell.r, y: 7 * cell.r } }

// Smooth noise mostly lies between -unit and unit.
pub const unit = 1024

// It never goes beyond this, even if every layer is as steep as it can be.
const max_noise = 9362

pub type Noise { key: u64 }

pub fn Noise.new(seed: u64, purpose: Purpose) -> Noise {
  Noise { key: splitmix.mix(splitmix.mix(seed) +% u64(Int(purpose))) }
}

fn Noise.hash(self, x: Int, y: Int) -> u64 {
  splitmix.mix(@key +% u64.wrap(x) *% splitmix.increment +% u64.wrap(y) *% 0xc2b2_ae3d_27d4_eb4f)
}

// Rolls a number below `sides`, which has nothing to do with the rolls for other hexes.
pub fn Noise.roll(self, at: Hex, sides: Int) -> Int {
  require sides > 0

  Int(@hash(at.q, at.r) >> 1) % sides
}

// Adds up layers of smooth noise. The first has bumps 2^scale apart, and each of the rest is twice
// as fine and a little over half as strong.
pub fn Noise.layers(self, at: Point, scale: Int, count: Int) -> Int {
  require 1 <= count <= scale <= 20
  proved require at.x.abs() <= 1 << 50 and at.y.abs() <= 1 << 50
  claim never panics
  claim -max_noise <= result <= max_noise

  var total = 0, strength = unit
  for layer in 0..count {
    invariant 0 <= strength <= unit and 7 * total.abs() <= 64 * (unit - strength)

    // Each layer is shifted, or they would all be zero at the same points.
    shifted = Point { x: at.x + 7919 * layer, y: at.y + 4567 * layer }
    total += @gradient(shifted, scale - layer) * strength / unit
    strength = strength * 9 / 16
  }

  total
}

// Perlin's noise: each corner of a square has a random slope, and those are blended across it.
fn Noise.gradient(self, at: Point, scale: Int) -> Int {
  require 1 <= scale <= 20
  proved require at.x.abs() <= 1 << 51 and at.y.abs() <= 1 << 51
  claim never panics
  claim -4 * unit <= result <= 4 * unit

  (column, row) = (at.x >> scale, at.y >> scale)
  x = ((at.x - (column << scale)) * unit) >> scale
  y = ((at.y - (row << scale)) * unit) >> scale
  north = blend(@slope(column, row, x, y), @slope(column + 1, row, x - unit, y), x)
  south =
    blend(@slope(column, row + 1, x, y - unit), @slope(column + 1, row + 1, x - unit, y - unit), x)
  blend(north, south, y)
}

// Returns how far a corner's slope rises over the offset (x, y).
fn Noise.slope(self, column: Int, row: Int, x: Int, y: Int) -> Int {
  proved require -unit <= x <= unit and -unit <= y <= unit
  claim never panics
  claim -4 * unit <= result <= 4 * unit

  bits = @hash(column, row)
  ((Int(bits & 255) - 128) * x + (Int((bits >> 8) & 255) - 128) * y) / 64
}

// Eases from `from` to `to`, as `part` goes from 0 to `unit`.
fn blend(from: Int, to: Int, part: Int) -> Int {
  proved require -4 * unit <= from <= 4 * unit and -4 * unit <= to <= 4 * unit and 0 <= part <= unit
  claim never panics
  claim -4 * unit <= result <= 4 * unit

  prove 0 <= part * part * (3 * unit - 2 * part) <= unit * unit * unit
  from + (to - from) * part * part * (3 * unit - 2 * part) / (unit * unit * unit)
}

test "noise is smooth, however far from the origin" (seed: u64, x: i32, y: i32) {
  noise = Noise(seed, :hills)
  here = Point { x: Int(x) * 100, y: Int(y) * 100 }
  next = Point { x: here.x + 8, y: here.y - 7 }
  expect (noise.layers(here, 10, 2) - noise.layers(next, 10, 2)).abs() < unit / 4
}

test "seeds and purposes each have their own rolls" {
  noises = [Noise(1, :hills), Noise(2, :hills), Noise(1, :rain)]
  expect Set.of(noises.map(noise => noise.roll(Hex { q: 0, r: 0 }, 1_000_000))).size == 3
}

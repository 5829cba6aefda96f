// How the cells are divided into patches. A patch is a hexagon of cells, so it shares a whole side
// with each of its six neighbors, and a river can leave it in any direction.

import ./hex { Hex, Link }

pub const radius = 7
pub const cell_count = 169

// This has every patch that a request can name, and also those with a q or an r of 2^31, which is
// one past the last.
pub spec fn is_on_map(patch: Hex) -> Bool { patch.is_within(1 << 31) }

// Making a patch looks at land beyond it, and so beyond the map. Nothing overflows this far out.
pub spec fn is_patch_in_range(patch: Hex) -> Bool { patch.is_within(1 << 35) }

pub spec fn is_cell_in_range(cell: Hex) -> Bool { cell.is_within(1 << 40) }

// The cells of the patch at the origin. Every other patch is this one, shifted.
type Shape { offsets: List<Hex> }
  claim lists(@offsets, Hex { q: 0, r: 0 })

const shape = Shape.new()

// This runs while the program is built, so its check costs a request nothing.
fn Shape.new() -> Shape {
  var found = List<Hex>()
  for r in -radius..=radius {
    for q in max(-radius, -radius - r)..=min(radius, radius - r) { found.push(Hex { q, r }) }
  }

  if not lists_first_patch(found) { panic("the rows aren't a patch") }
  Shape { offsets: found }
}

fn lists_first_patch(listed: [Hex]) -> Bool {
  claim if result { lists(listed, Hex { q: 0, r: 0 }) }

  if listed.size != cell_count or not listed.all(cell => contains(Hex { q: 0, r: 0 }, cell)) {
    return false
  }

  for i in 1..cell_count {
    if not is_before(listed[i - 1], listed[i]) { return false }
  }

  for q in -radius..radius + 1 {
    for r in -radius..radius + 1 {
      if (q + r).abs() <= radius and not listed.has(Hex { q, r }) { return false }
    }
  }

  true
}

// These are all of the patch's cells and no others, each once and in README.md's order.
pub spec fn lists(listed: [Hex], patch: Hex) -> Bool {
  opaque

  listed.size == cell_count
    and (every cell: Hex { listed.has(cell) == covers(patch, cell) })
    and every i in 1..cell_count { is_before(listed[i - 1], listed[i]) }
}

pub fn center(patch: Hex) -> Hex {
  Hex { q: 15 * patch.q + 7 * patch.r, r: 8 * patch.r - 7 * patch.q }
}

pub fn contains(patch: Hex, cell: Hex) -> Bool {
  claim result == covers(patch, cell)

  center(patch).distance(cell) <= radius
}

// This is `contains` for proofs, where nothing can overflow.
pub spec fn covers(patch: Hex, cell: Hex) -> Bool {
  q = cell.q - (15 * patch.q + 7 * patch.r)
  r = cell.r - (8 * patch.r - 7 * patch.q)
  -radius <= q <= radius and -radius <= r <= radius and -radius <= q + r <= radius
}

pub fn is_on_rim(patch: Hex, cell: Hex) -> Bool { center(patch).distance(cell) == radius }

// Lists a patch's cells in rows from north to south, and each row from west to east.
pub fn cells(patch: Hex) -> List<Hex> {
  proved require is_patch_in_range(patch)
  claim never panics
  claim result.size == cell_count
  claim every cell: Hex { result.has(cell) == covers(patch, cell) }
  claim lists(result, patch)

  shifted(shape, patch)
}

fn shifted(outline: Shape, patch: Hex) -> List<Hex> {
  proved require is_patch_in_range(patch)
  claim never panics
  claim result.size == cell_count
  claim every cell: Hex { result.has(cell) == covers(patch, cell) }
  claim lists(result, patch)

  middle = center(patch)
  moved = outline.offsets.map(offset => middle.plus(offset))
  prove every cell: Hex {
    if covers(patch, cell) { moved.has(cell) }
  } by {
    prove outline.offsets.has(Hex { q: cell.q - middle.q, r: cell.r - middle.r })
  }

  moved
}

fn is_before(a: Hex, b: Hex) -> Bool { a.r < b.r or (a.r == b.r and a.q < b.q) }

pub fn patch_of(cell: Hex) -> Hex {
  proved require is_cell_in_range(cell)
  claim never panics
  claim covers(result, cell)

  // This undoes `center`, rounding down, so the patch is here or one further along either axis.
  q = (8 * cell.q - 7 * cell.r).floor_div(cell_count)
  r = (7 * cell.q + 15 * cell.r).floor_div(cell_count)
  corners = [Hex { q, r }, Hex { q: q + 1, r }, Hex { q, r: r + 1 }, Hex { q: q + 1, r: r + 1 }]
  corners.first_where(patch => contains(patch, cell)) else panic("patches cover every cell")
}

pub proof fn no_overlap(a: Hex, b: Hex, cell: Hex) {
  claim if covers(a, cell) and covers(b, cell) { a == b }
}

// The cell is in the patch, or one step outside it.
pub spec fn is_at_hand(patch: Hex, cell: Hex) -> Bool {
  q = cell.q - (15 * patch.q + 7 * patch.r)
  r = cell.r - (8 * patch.r - 7 * patch.q)
  q.abs() <= radius + 1 and r.abs() <= radius + 1 and (q + r).abs() <= radius + 1
}

fn is_corner(patch: Hex, cell: Hex) -> Bool {
  proved require is_patch_in_range(patch) and covers(patch, cell)
  claim never panics
  claim if result {
    (cell.q - center(patch).q) % 7 == 0 and (cell.r - center(patch).r) % 7 == 0
  }

  cell.neighbors().count(next => contains(patch, next)) == 3
}

// The link is a step from a cell of one patch to a cell of the other.
pub spec fn joins(patches: Link, link: Link) -> Bool {
  covers(patches.from, link.from) and covers(patches.to, link.to) and link.from.touches(link.to)
}

// Lists the steps from one patch into its neighbor. Corners are left out, so that crossings on
// different sides never share a cell.
pub fn crossings(patches: Link) -> List<Link> {
  proved require is_patch_in_range(patches.from) and is_patch_in_range(patches.to)
  claim never panics
  claim if patches.from.touches(patches.to) { not result.is_empty() }
  claim every link in result { joins(patches, link) }

  spec middle = middle_crossing(patches)
  var links = List<Link>()
  near = cells(patches.from)
  for done, from in near {
    invariant if patches.from.touches(patches.to) and near[..done].has(middle.from) {
      not links.is_empty()
    }

    if center(patches.to).distance(from) > radius + 1 or is_corner(patches.from, from) { continue }

    around = from.neighbors()
    for tried, to in around {
      invariant if patches.from.touches(patches.to) and around[..tried].has(middle.to) {
        not links.is_empty()
      }

      if contains(patches.to, to) and not is_corner(patches.to, to) {
        links.push(Link { from, to })
      }
    }
  }

  links
}

// One of the steps between two neighboring patches, which shows that there are some.
spec fn middle_crossing(patches: Link) -> Link {
  require is_patch_in_range(patches.from) and is_patch_in_range(patches.to)

  (q, r) = (patches.to.q - patches.from.q, patches.to.r - patches.from.r)
  from = center(patches.from).plus(Hex { q: 7 * q + 3 * r, r: 4 * r - 3 * q })
  Link { from, to: from.plus(Hex { q, r }) }
}

test "each side of a patch has eleven crossings, on cells of its own" (q: i32, r: i32) {
  patch = Hex { q, r }
  sides = patch.neighbors().map(to => crossings(Link { from: patch, to }))
  expect sides.all(side => side.size == 11)
  expect Set.of(sides.flat_map(side => side.map(link => link.from))).size == 6 * 6
}

test "a patch has its own 169 cells" (q: i32, r: i32) {
  patch = Hex { q, r }
  expect Set.of(cells(patch)).size == cell_count
  expect cells(patch).all(cell => patch_of(cell) == patch)
}

test "a step out of a patch leads into one of its six neighbors" (q: i32, r: i32) {
  patch = Hex { q, r }
  reached = cells(patch).flat_map(cell => cell.neighbors()).map(patch_of)
  expect Set.of(reached) == Set.of(patch.neighbors() + [patch])
}

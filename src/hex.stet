// Hexagonal grids, in axial coordinates. Cells form one such grid, and patches form another.

pub data Hex { q: Int, r: Int }

pub Hex is Ordered

// A direction's position in this table is its bit in a reply.
pub table Direction | q: Int | r: Int {
  east              | 1      | 0
  south_east        | 0      | 1
  south_west        | -1     | 1
  west              | -1     | 0
  north_west        | 0      | -1
  north_east        | 1      | -1
}

pub fn directions_where(f: pure fn(Direction) -> Bool) -> List<Direction> {
  claim every way: Direction { result.has(way) == f(way) }

  Direction.all.filter(f)
}

pub fn Hex.plus(self, offset: Hex) -> Hex { Hex { q: @q + offset.q, r: @r + offset.r } }

pub fn Hex.step(self, direction: Direction) -> Hex {
  Hex { q: @q + direction.q, r: @r + direction.r }
}

pub spec fn Hex.is_within(self, limit: Int) -> Bool {
  -limit <= @q <= limit and -limit <= @r <= limit
}

pub spec fn Hex.touches(self, other: Hex) -> Bool {
  (q, r) = (other.q - @q, other.r - @r)
  -1 <= q <= 1 and -1 <= r <= 1 and q != r
}

pub fn Hex.neighbors(self) -> List<Hex> {
  proved require @is_within(1 << 62)
  claim never panics
  claim result.size == 6
  claim every other in result { @touches(other) }
  claim every other: Hex {
    if @touches(other) { result.has(other) }
  }

  Direction.all.map(direction => @step(direction))
}

// Counts the steps from here to `other`.
pub fn Hex.distance(self, other: Hex) -> Int {
  (q, r) = (@q - other.q, @r - other.r)
  max(max(q.abs(), r.abs()), (q + r).abs())
}

// A step between two neighbors.
pub data Link { from: Hex, to: Hex }

pub Link is Ordered

// Returns the same link from either end, for things that have no direction.
pub fn Link.between(a: Hex, b: Hex) -> Link {
  if a < b { Link { from: a, to: b } } else { Link { from: b, to: a } }
}

pub fn Link.reversed(self) -> Link { Link { from: @to, to: @from } }

expect Hex { q: 2, r: -5 }.neighbors().all(next => next.distance(Hex { q: 2, r: -5 }) == 1)
expect Hex { q: 0, r: 0 }.distance(Hex { q: 3, r: 4 }) == 7
expect Hex { q: 0, r: 0 }.distance(Hex { q: 3, r: -4 }) == 4

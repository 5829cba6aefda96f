// The proof that tiles fit together, and that their crossings are those of their cells.

part of sheet

// Takes two neighboring tiles, from one sheet or from two. Whatever leaves one enters the other.
pub proof fn neighbors_meet(
  world: World,
  zoom: Zoom,
  here: Hex,
  there: Hex,
  a: Tile,
  b: Tile,
  way: Direction,
  back: Direction,
) {
  require tiling.is_on_map(here) and tiling.is_on_map(there)
  require generate(world, zoom, here).has(a) and generate(world, zoom, there).has(b)
  require a.at.step(way) == b.at and b.at.step(back) == a.at

  claim a.outflows.has(way) == b.inflows.has(back)
  claim a.roads.has(way) == b.roads.has(back)
  claim a.supply.has(way) == b.supply.has(back)

  enters(world, zoom, a, b, way, back, :river_out, :river_in)
  enters(world, zoom, b, a, back, way, :river_in, :river_out)
  enters(world, zoom, a, b, way, back, :road, :road)
  enters(world, zoom, b, a, back, way, :road, :road)
  enters(world, zoom, a, b, way, back, :supply, :supply)
  enters(world, zoom, b, a, back, way, :supply, :supply)
}

// At zooms 0 to 2, a tile has a bit set exactly when that traffic crosses between one of its cells
// and one of that neighbor's. At other zooms it has none.
pub proof fn zooming_in_agrees(
  world: World,
  zoom: Zoom,
  middle: Hex,
  shown: Tile,
  traffic: Traffic,
  way: Direction,
) {
  require tiling.is_on_map(middle) and generate(world, zoom, middle).has(shown)
  require every inner: Hex {
    if tiling.is_on_map(inner) and covers(zoom, shown.at, inner) {
      patch.generate(world, inner) returns _
    }
  }

  claim shown.carries(traffic, way)
    == (zoom <= 2 and any step: Link {
      leaves(zoom, shown.at, way, step) and patch.crosses(world, step, traffic)
    })

  follows_the_plans(world, zoom, shown, traffic, way)
  prove every step: Link {
    if zoom <= 2 and leaves(zoom, shown.at, way, step) {
      patch.crosses(world, step, traffic) == PatchSide.of(world, step).carries(traffic)
    }
  } by {
    patch.follows_the_plan(world, step, traffic)
  }
}

// The step leads from one of the tile's patches to one of its neighbor's.
spec fn leaves(zoom: Zoom, at: Hex, way: Direction, step: Link) -> Bool {
  covers(zoom, at, step.from)
    and covers(zoom, Hex { q: at.q + way.q, r: at.r + way.r }, step.to)
    and outline.is_step(step)
}

proof fn follows_the_plans(
  world: World,
  zoom: Zoom,
  shown: Tile,
  traffic: Traffic,
  way: Direction,
) {
  require is_shown(world, zoom, shown)

  claim is_on_map(zoom, shown.at)
  claim if zoom <= 2 {
    every step: Link {
      if leaves(zoom, shown.at, way, step) { PatchSide.of(world, step) returns _ }
    }
  }

  claim shown.carries(traffic, way)
    == (zoom <= 2 and any step: Link {
      leaves(zoom, shown.at, way, step) and PatchSide.of(world, step).carries(traffic)
    })

  steps = steps_from(zoom, shown.at)
  sides = outline.sides_at(world, steps)
  prove shown.carries(traffic, way) == lead_out(zoom, shown.at, sides, traffic, way)
  prove every step: Link {
    if zoom <= 2 and leaves(zoom, shown.at, way, step) { sides.has(PatchSide.of(world, step)) }
  }
}

proof fn enters(
  world: World,
  zoom: Zoom,
  a: Tile,
  b: Tile,
  way: Direction,
  back: Direction,
  sent: Traffic,
  received: Traffic,
) {
  require is_shown(world, zoom, a) and is_shown(world, zoom, b)
  require b.at.q == a.at.q + way.q and b.at.r == a.at.r + way.r
  require a.at.q == b.at.q + back.q and a.at.r == b.at.r + back.r
  require (sent, received) is (:river_out, :river_in)
    | (:river_in, :river_out)
    | (:road, :road)
    | (:supply, :supply)

  claim if a.carries(sent, way) { b.carries(received, back) }

  follows_the_plans(world, zoom, a, sent, way)
  follows_the_plans(world, zoom, b, received, back)
  prove every step: Link {
    if zoom <= 2 and leaves(zoom, a.at, way, step) and PatchSide.of(world, step).carries(sent) {
      b.carries(received, back)
    }
  } by {
    prove leaves(zoom, b.at, back, step.reversed())
    prove PatchSide.of(world, step.reversed()).seam == PatchSide.of(world, step).seam
    prove PatchSide.of(world, step.reversed()).carries(received)
  }
}

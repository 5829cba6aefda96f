// The proof that patches fit together, and that their rivers run downhill.

part of patch

// Takes two neighboring cells, from one patch or from two. Whatever leaves one enters the other,
// and no river climbs between them.
pub proof fn neighbors_meet(
  world: World,
  here: Hex,
  there: Hex,
  a: Cell,
  b: Cell,
  way: Direction,
  back: Direction,
) {
  require tiling.is_on_map(here) and tiling.is_on_map(there)
  require generate(world, here).has(a) and generate(world, there).has(b)
  require a.at.step(way) == b.at and b.at.step(back) == a.at

  claim a.outflows.has(way) == b.inflows.has(back)
  claim a.roads.has(way) == b.roads.has(back)
  claim a.supply.has(way) == b.supply.has(back)
  claim if a.outflows.has(way) { b.height <= a.height }

  near = Layers.of(world, here)
  far = Layers.of(world, there)
  sides_meet(world, near, far, a, b, way, back)
}

// The traffic crosses between some cell of the patch `step.from` and one of the patch `step.to`.
pub spec fn crosses(world: World, step: Link, traffic: Traffic) -> Bool {
  tiling.is_on_map(step.from)
    and generate(world, step.from) returns _
    and any cell in generate(world, step.from) {
      any way: Direction {
        tiling.covers(step.to, cell.at.step(way)) and cell.carries(traffic, way)
      }
    }
}

// A patch's cells show just what's planned for each of its sides.
pub proof fn follows_the_plan(world: World, step: Link, traffic: Traffic) {
  require outline.is_step(step)
  require generate(world, step.from) returns _ and outline.PatchSide.of(world, step) returns _

  claim crosses(world, step, traffic) == outline.PatchSide.of(world, step).carries(traffic)

  cells = generate(world, step.from)
  layers = Layers.of(world, step.from)
  seam = layers.border.seams[step.to]
  border.crosses_as_planned(world, step, outline.PatchSide.of(world, step).seam, seam, traffic)
  prove every cell in cells {
    every way: Direction {
      if tiling.covers(step.to, cell.at.step(way)) {
        tiling.joins(step, Link { from: cell.at, to: cell.at.step(way) })
          and cell.carries(traffic, way)
            == seam.carries(traffic, Link { from: cell.at, to: cell.at.step(way) })
      }
    }
  } by {
    shows_seam(layers, step.to, cell, way, traffic)
  }

  prove every link: Link {
    if tiling.joins(step, link) {
      any cell in cells {
        cell.at == link.from and any way: Direction { cell.at.step(way) == link.to }
      }
    }
  } by {
    prove tiling.cells(step.from).has(link.from)
  }
}

proof fn shows_seam(layers: Layers, neighbor: Hex, cell: Cell, way: Direction, traffic: Traffic) {
  require layers.has(cell) and layers.border.patch.touches(neighbor)

  claim if tiling.covers(neighbor, cell.at.step(way)) {
    cell.carries(traffic, way) == layers.border.seams[neighbor].carries(traffic, Link {
      from: cell.at,
      to: cell.at.step(way),
    })
  }

  if tiling.covers(neighbor, cell.at.step(way)) {
    prove layers.border.seam_at(cell.at.step(way)) == layers.border.seams[neighbor]
  }
}

// The cell is one of this patch's, and shows what the layers say of it.
spec fn Layers.has(self, cell: Cell) -> Bool {
  @border.is_whole()
    and tiling.covers(@border.patch, cell.at)
    and @rivers.heights.get(cell.at) == Int(cell.height)
    and every way: Direction {
      @side(cell.at, way) returns _ and shows(cell, @side(cell.at, way))
    }
}

spec fn Layers.is_in(self, world: World) -> Bool {
  @border.is_in(world)
    and @border.drains()
    and rivers.descends(@rivers.heights, @border, @rivers.links)
}

proof fn sides_meet(
  world: World,
  near: Layers,
  far: Layers,
  a: Cell,
  b: Cell,
  way: Direction,
  back: Direction,
) {
  require near.is_in(world) and far.is_in(world) and near.has(a) and far.has(b)
  require if near.border.patch == far.border.patch { identical(near, far) }
  require b.at.q == a.at.q + way.q and b.at.r == a.at.r + way.r
  require a.at.q == b.at.q + back.q and a.at.r == b.at.r + back.r

  claim a.outflows.has(way) == b.inflows.has(back)
  claim a.roads.has(way) == b.roads.has(back)
  claim a.supply.has(way) == b.supply.has(back)
  claim if a.outflows.has(way) { b.height <= a.height }

  prove near.side(a.at, way) returns _ and shows(a, near.side(a.at, way))
  prove far.side(b.at, back) returns _ and shows(b, far.side(b.at, back))

  border.sides_agree(world, near.border, far.border, a.at, b.at)
  prove near.side(a.at, way).has_road == far.side(b.at, back).has_road
  prove near.side(a.at, way).has_supply == far.side(b.at, back).has_supply
  prove near.side(a.at, way).flows_out == far.side(b.at, back).flows_in
  if near.border.seam_at(b.at) is some(seam) {
    if a.outflows.has(way) {
      prove seam.river is some(gate) and gate.link == Link { from: a.at, to: b.at }

      // The gate is one patch's outlet and the other's inlet, so its level is between the heights.
      prove seam.river is some(gate) and near.border.outlet == gate and far.border.inlets.has(gate)
    }
  }
}

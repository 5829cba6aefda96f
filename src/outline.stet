// What crosses the sides of some patches, straight from their basins' plans. That's all that a tile
// needs, and it takes a small part of the time that the patches' cells would.

import ./basin { Basin }
import ./border { Seam }
import ./hex { Hex, Link }
import ./relief
import ./world { World }

// One side of the patch `step.from`. Its seam is a planned one, whose links are between patches.
pub data Side { step: Link, seam: Seam }

pub fn Side.flows_in(self) -> Bool { @seam.river?.link == @step.reversed() }

pub fn Side.flows_out(self) -> Bool { @seam.river?.link == @step }

pub fn Side.has_road(self) -> Bool { @seam.road is not none }

pub fn Side.has_supply(self) -> Bool { @seam.has_supply(Link.between(@step.from, @step.to)) }

// The basins that have been planned so far, so that none is planned twice.
pub type Plans = Map<Hex, Basin>

// Lists all six sides of each patch.
pub fn sides(world: World, patches: [Hex], edit plans: Plans) -> List<Side> {
  var found = List<Side>()
  for from in patches {
    for to in from.neighbors() { found.push(side(world, Link { from, to }, edit plans)) }
  }

  found
}

fn side(world: World, step: Link, edit plans: Plans) -> Side {
  // This has to be the plan that `border.seam_between` follows.
  pair = Link.between(step.from, step.to)
  owner = relief.basin_of(world.seed, pair.from)
  if not plans.has(owner) { plans[owner] = basin.plan(world, owner) }
  Side { step, seam: border.planned_seam(world, plans[owner], pair) }
}

// What crosses the sides of some patches, straight from their basins' plans. That's all that a tile
// needs, and it takes a small part of the time that the patches' cells would.

import ./basin
import ./border { Seam }
import ./cell { Traffic }
import ./hex { Hex, Link }
import ./plans { Plans }
import ./relief
import ./tiling
import ./world { World }

// One side of the patch `step.from`. Its seam is a planned one, whose links are between patches.
pub data PatchSide { step: Link, seam: Seam }

pub fn PatchSide.carries(self, traffic: Traffic) -> Bool { @seam.carries(traffic, @step) }

// The step is from a patch on the map to one of its neighbors.
pub spec fn is_step(step: Link) -> Bool {
  tiling.is_on_map(step.from) and step.from.touches(step.to)
}

// What a side is. `sides` gets the same answers without planning a basin more than once.
pub fn PatchSide.of(world: World, step: Link) -> PatchSide {
  proved require is_step(step)
  claim never panics
  claim terminates
  claim result.step == step

  pair = Link.between(step.from, step.to)
  plan = basin.plan(world, relief.basin_of(world.seed, pair.from))
  PatchSide { step, seam: border.planned_seam(world, plan, pair) }
}

pub spec fn have_sides(world: World, steps: [Link]) -> Bool {
  every step in steps { is_step(step) and PatchSide.of(world, step) returns _ }
}

pub spec fn sides_at(world: World, steps: [Link]) -> [PatchSide] {
  require have_sides(world, steps)

  steps.map(step => PatchSide.of(world, step))
}

pub fn sides(world: World, steps: [Link], edit plans: Plans) -> List<PatchSide> {
  proved require plans.are_for(world) and every step in steps { is_step(step) }
  claim never panics
  claim terminates
  claim plans.are_for(world)
  claim have_sides(world, steps) and result == sides_at(world, steps)

  var found = List<PatchSide>()
  for done, step in steps {
    invariant plans.are_for(world) and found.size == done
    invariant every i in 0..done {
      PatchSide.of(world, steps[i]) returns _ and found[i] == PatchSide.of(world, steps[i])
    }

    pair = Link.between(step.from, step.to)
    plan = plans.get(world, relief.basin_of(world.seed, pair.from))
    found.push(PatchSide { step, seam: border.planned_seam(world, plan, pair) })
  }

  found
}

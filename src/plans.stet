// Planning a basin is slow, so the work on one patch or sheet keeps each plan that it makes.

import ./basin { Basin }
import ./hex { Hex }
import ./relief
import ./world { World }

pub type Plans { by_basin: Map<Hex, Frozen<Basin>> = Map() }

// Each plan that's kept is the one that planning its basin again would give.
pub spec fn Plans.are_for(self, world: World) -> Bool {
  every name, plan in @by_basin {
    relief.is_basin_in_range(name)
      and basin.plan(world, name) returns _
      and identical(plan, basin.plan(world, name))
  }
}

pub fn Plans.new() -> Plans {
  claim every world: World { result.are_for(world) }

  Plans {}
}

// Returns the plan of the basin `name`, which is only made the first time.
pub fn Plans.get(edit self, world: World, name: Hex) -> Frozen<Basin> {
  proved require @are_for(world) and relief.is_basin_in_range(name)
  claim never panics
  claim terminates
  claim @are_for(world)
  claim basin.plan(world, name) returns _ and identical(result, basin.plan(world, name))

  @by_basin.get_or_insert_by(name, () => Frozen.of(basin.plan(world, name)))
}

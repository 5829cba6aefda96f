// The plan of one drainage basin, in whole patches.

import ./drainage { River }
import ./hex { Hex }
import ./world { World }

pub data Basin {
  rivers: Map<Hex, River>,  // by the patch that each one leaves
}

pub fn plan(world: World, basin: Hex) -> Basin {
  Basin { rivers: drainage.rivers(drainage.survey_basin(world, basin)) }
}

// Generates the cells of one patch.

import ./cell { Cell, Site }
import ./hex { Hex }
import ./relief
import ./tiling
import ./world { World }

pub fn generate(world: World, patch: Hex) -> List<Cell> uses nothing {
  tiling.cells(patch).map(at => {
    height = world.ground(at)
    site: Site = if world.landmarks.get(at) is some(kind) { :landmark(kind) } else { :empty }
    Cell {
      at,
      height: i16(height),
      terrain: relief.terrain(height, relief.rain(world.seed, at)),
      site,
    }
  })
}

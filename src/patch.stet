// Generates the cells of one patch.

import ./cell { Cell }
import ./hex { Hex }
import ./relief
import ./tiling

pub fn generate(seed: u64, patch: Hex) -> List<Cell> uses nothing {
  tiling.cells(patch).map(at => {
    height = relief.height(seed, at)
    Cell { at, height: i16(height), terrain: relief.terrain(height, relief.rain(seed, at)) }
  })
}

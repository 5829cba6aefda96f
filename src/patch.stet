// Generates the cells of one patch.

import ./cell { Cell }
import ./hex { Hex }
import ./tiling

pub fn generate(_seed: u64, patch: Hex) -> List<Cell> uses nothing {
  tiling.cells(patch).map(at => Cell { at, height: -100, terrain: :deep_sea })
}

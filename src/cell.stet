// What the map says about one cell.

import ./hex { Hex }

// Each code is the protocol's.
pub table Terrain | code: u8 | is_water: Bool {
  deep_sea        | 0        | true
  shallows        | 1        | true
  lake            | 2        | true
  marsh           | 3        | false
  grass           | 4        | false
  farmland        | 5        | false
  forest          | 6        | false
  desert          | 7        | false
  hills           | 8        | false
  mountain        | 9        | false
  snow            | 10       | false
}

pub data Cell {
  at: Hex,
  height: i16,  // in meters above the sea: the surface of a river or a lake, or else the ground
  terrain: Terrain,
}

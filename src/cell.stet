// What the map says about one cell.

import json { Json }
import ./hex { Direction, Hex }

// Each code is the protocol's.
pub table Terrain | code: u8 | is_water: Bool {
  deep_sea        | 0        | true
  shallows        | 1        | true
  lake            | 2        | true
  marsh           | 3        | false
  grass           | 4        | false
  farmland        | 5        | false
  forest          | 6        | false
  desert          | 7        | false
  hills           | 8        | false
  mountain        | 9        | false
  snow            | 10       | false
}

// What a designer can pin. Each code is the protocol's.
pub table Landmark | code: u8 {
  castle           | 8
  temple           | 9
  mine             | 10
  ruin             | 11
  tower            | 12
  camp             | 13
  battlefield      | 14
  monument         | 15
}

pub Landmark is Json

pub table Settlement | code: u8 | farm_radius: Int {
  village            | 1        | 1
  town               | 2        | 2
  city               | 3        | 3
}

pub type Site = empty | settlement(Settlement) | fort | landmark(Landmark)

pub fn Site.code(self) -> u8 {
  match self {
    :empty => 0
    :settlement(size) => size.code
    :fort => 4
    :landmark(landmark) => landmark.code
  }
}

// What can cross a side, as seen from one side of it.
pub type Traffic = river_in | river_out | road | supply

pub data Cell {
  at: Hex,
  height: i16,  // in meters above the sea: the surface of a river or a lake, or else the ground
  terrain: Terrain,
  site: Site,
  inflows: List<Direction>,   // the neighbors that a river comes from
  outflows: List<Direction>,  // the neighbor that it goes on to, if any
  river_width: u8,            // in meters, or 0 if there's no river
  roads: List<Direction>,
  supply: List<Direction>,  // the roads and rivers here that are supply routes
}

pub spec fn Cell.carries(self, traffic: Traffic, way: Direction) -> Bool {
  match traffic {
    :river_in => @inflows.has(way)
    :river_out => @outflows.has(way)
    :road => @roads.has(way)
    :supply => @supply.has(way)
  }
}

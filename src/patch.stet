// Generates the cells of one patch, from its border and what lies within it.

part patch_edges

import ./border { Border }
import ./cell { Cell, Terrain, Traffic }
import ./hex { Direction, Hex, Link }
import ./outline
import ./relief
import ./rivers { Rivers }
import ./roads
import ./sites { Sites }
import ./supply
import ./tiling
import ./world { World }

data Layers { border: Border, rivers: Rivers, sites: Sites, roads: Set<Link>, supply: Set<Link> }

pub fn generate(world: World, patch: Hex) -> List<Cell> uses nothing {
  proved require tiling.is_on_map(patch)
  claim never panics
  claim result.map(cell => cell.at) == tiling.cells(patch)

  // Each landmark is where it was pinned, on dry land, and nowhere else.
  claim every cell in result {
    if world.landmarks.get(cell.at) is some(landmark) {
      cell.site == :landmark(landmark)
        and cell.height >= 0
        and cell.terrain is not :deep_sea | :shallows | :lake
    } else {
      cell.site is not :landmark(_)
    }
  }

  claim Layers.of(world, patch) returns _
  claim every cell in result { Layers.of(world, patch).has(cell) }

  layers = Layers.of(world, patch)
  tiling.cells(patch).map(at => layers.cell(world, at))
}

spec fn Layers.are_whole(self) -> Bool {
  @border.is_whole() and @rivers.are_in(@border.patch) and @sites.are_in(@border.patch)
}

fn Layers.of(world: World, patch: Hex) -> Layers {
  proved require tiling.is_on_map(patch)
  claim never panics
  claim result.border.patch == patch and result.is_in(world) and result.are_whole()
  claim result.rivers.spare_landmarks(world)

  border = Border.of(world, patch)
  rivers = Rivers.of(world, border)
  sites = Sites.of(world, border, rivers)
  laid = roads.lay(border, rivers, sites)
  Layers { border, rivers, sites, roads: laid, supply: supply.mark(border, rivers, sites, laid) }
}

// What crosses one side of a cell.
data CellSide { way: Direction, flows_in: Bool, flows_out: Bool, has_road: Bool, has_supply: Bool }

spec fn shows(cell: Cell, side: CellSide) -> Bool {
  cell.inflows.has(side.way) == side.flows_in
    and cell.outflows.has(side.way) == side.flows_out
    and cell.roads.has(side.way) == side.has_road
    and cell.supply.has(side.way) == side.has_supply
}

fn Layers.cell(self, world: World, at: Hex) -> Cell {
  proved require @are_whole() and tiling.covers(@border.patch, at)
  claim never panics
  claim result.at == at and @rivers.heights.get(at) == Int(result.height)
  claim every way: Direction { @side(at, way) returns _ and shows(result, @side(at, way)) }

  sides = Direction.all.map(way => @side(at, way))

  Cell {
    at,
    height: i16(@rivers.heights[at]),
    terrain: @terrain(world, at),
    site: @sites.at(world, at),
    inflows: hex.directions_where(way => sides[Int(way)].flows_in),
    outflows: hex.directions_where(way => sides[Int(way)].flows_out),
    river_width: @rivers.widths.get(at) else 0,
    roads: hex.directions_where(way => sides[Int(way)].has_road),
    supply: hex.directions_where(way => sides[Int(way)].has_supply),
  }
}

// Only a seam decides what crosses the border, and only the patch decides what's within it.
fn Layers.side(self, at: Hex, way: Direction) -> CellSide {
  proved require @border.is_whole() and tiling.covers(@border.patch, at)
  claim never panics
  claim result.way == way

  next = at.step(way)
  (inward, outward) = (Link { from: next, to: at }, Link { from: at, to: next })
  either = Link.between(at, next)
  match @border.seam_at(next) {
    some(seam) => CellSide {
      way,
      flows_in: seam.river?.link == inward,
      flows_out: seam.river?.link == outward,
      has_road: seam.road == either,
      has_supply: seam.has_supply(either),
    }
    none => CellSide {
      way,
      flows_in: @rivers.links.has(inward),
      flows_out: @rivers.links.has(outward),
      has_road: @roads.has(either),
      has_supply: @supply.has(either),
    }
  }
}

fn Layers.terrain(self, world: World, at: Hex) -> Terrain {
  proved require @are_whole() and tiling.covers(@border.patch, at)
  claim never panics

  if @rivers.lake.has(at) { return :lake }

  // The land is greener beside a river.
  is_watered = at.neighbors().any(next => @rivers.widths.has(next))
  rain = relief.rain(world.seed, at) + if is_watered { 8 } else { 0 }
  wild = relief.terrain(@rivers.heights[at], rain)
  if @sites.farms(at) and wild is :grass | :forest | :desert { :farmland } else { wild }
}

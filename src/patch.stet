// Generates the cells of one patch, from its border and what lies within it.

import ./border { Border }
import ./cell { Cell, Terrain }
import ./hex { Direction, Hex, Link }
import ./relief
import ./rivers { Rivers }
import ./roads
import ./sites { Sites }
import ./supply
import ./tiling
import ./world { World }

data Layers { border: Border, rivers: Rivers, sites: Sites, roads: Set<Link>, supply: Set<Link> }

pub fn generate(world: World, patch: Hex) -> List<Cell> uses nothing {
  claim result.map(cell => cell.at) == tiling.cells(patch)

  // Each landmark is where it was pinned, and nowhere else.
  claim every cell in result {
    if world.landmarks.get(cell.at) is some(landmark) {
      cell.site == :landmark(landmark)
    } else {
      cell.site is not :landmark(_)
    }
  }

  border = Border.of(world, patch)
  rivers = Rivers.of(world, border)
  sites = Sites.of(world, border, rivers)
  laid = roads.lay(border, rivers, sites)
  layers = Layers {
    border,
    rivers,
    sites,
    roads: laid,
    supply: supply.mark(border, rivers, sites, laid),
  }

  tiling.cells(patch).map(at => layers.cell(world, at))
}

fn Layers.cell(self, world: World, at: Hex) -> Cell {
  Cell {
    at,
    height: i16(@rivers.heights[at]),
    terrain: @terrain(world, at),
    site: @sites.at(world, at),
    inflows: Direction.all.filter(way => @has_flow(at, way, Link { from: at.step(way), to: at })),
    outflows: Direction.all.filter(way => @has_flow(at, way, Link { from: at, to: at.step(way) })),
    river_width: @rivers.widths.get(at) else 0,
    roads: Direction.all.filter(way => @has_road(at, at.step(way))),
    supply: Direction.all.filter(way => @has_supply(at, at.step(way))),
  }
}

// Only a seam decides what crosses the border, and only the patch decides what's within it.
fn Layers.has_flow(self, at: Hex, way: Direction, link: Link) -> Bool {
  seam = @border.seam_at(at.step(way)) else return @rivers.links.has(link)
  seam.river?.link == link
}

fn Layers.has_road(self, at: Hex, next: Hex) -> Bool {
  link = Link.between(at, next)
  seam = @border.seam_at(next) else return @roads.has(link)
  seam.road == link
}

fn Layers.has_supply(self, at: Hex, next: Hex) -> Bool {
  link = Link.between(at, next)
  seam = @border.seam_at(next) else return @supply.has(link)
  seam.has_supply(link)
}

fn Layers.terrain(self, world: World, at: Hex) -> Terrain {
  if @rivers.lake.has(at) { return :lake }

  // The land is greener beside a river.
  is_watered = at.neighbors().any(next => @rivers.widths.has(next))
  rain = relief.rain(world.seed, at) + if is_watered { 8 } else { 0 }
  wild = relief.terrain(@rivers.heights[at], rain)
  if @sites.farms(at) and wild is :grass | :forest | :desert { :farmland } else { wild }
}

// Places what people have built in a patch.

import ./border { Border }
import ./cell { Settlement, Site }
import ./drainage { Flow }
import ./hex { Hex }
import ./rivers { Rivers }
import ./tiling
import ./world { World }

pub data Town { at: Hex, size: Settlement }

pub data Sites { town: Town?, fort: Hex?, landmarks: List<Hex> }

pub spec fn Sites.are_in(self, patch: Hex) -> Bool {
  (if @town is some(found) { tiling.covers(patch, found.at) })
    and (if @fort is some(cell) { tiling.covers(patch, cell) })
    and every cell in @landmarks { tiling.covers(patch, cell) }
}

pub fn Sites.of(world: World, border: Border, rivers: Rivers) -> Sites {
  proved require border.is_whole() and rivers.are_in(border.patch)
  claim never panics
  claim result.are_in(border.patch)

  Sites {
    town: town(border, rivers),
    fort: fort(world, border, rivers),
    landmarks: tiling.cells(border.patch).filter(cell => world.is_pinned(cell)),
  }
}

// A town grows where the last of a patch's rivers joins the rest.
fn town(border: Border, rivers: Rivers) -> Town? {
  proved require border.is_whole() and rivers.are_in(border.patch)
  claim never panics
  claim if result is some(found) { tiling.covers(border.patch, found.at) }

  size = try settlement(border.inlets.map(inlet => inlet.flow), border.outlet is not none)
  arrivals = border.inlets.map(inlet => inlet.link.to) + rivers.links.map(link => link.to)
  at = try arrivals.last_where(cell => arrivals.count(other => other == cell) >= 2)
  Town { at, size }
}

// A patch has a settlement if rivers join there and flow on. It's only large where both rivers are.
pub fn settlement(inflows: [Flow], has_outlet: Bool) -> Settlement? {
  claim never panics

  if not has_outlet or inflows.size < 2 { return none }
  size_for(inflows.sorted()[inflows.size - 2])
}

table size_for(tributary_flow: Int) -> Settlement {
  0..=299   => :village
  300..=999 => :town
  else      => :city
}

// A fort guards each side of a pass, from the highest free ground in the middle of its patch, or
// as near it as a lake allows.
fn fort(world: World, border: Border, rivers: Rivers) -> Hex? {
  proved require border.is_whole() and rivers.are_in(border.patch)
  claim never panics
  claim if result is some(cell) { tiling.covers(border.patch, cell) }

  if not border.seams.any((_, seam) => seam.is_pass) { return none }

  tiling.cells(border.patch)
    .filter(cell => rivers.is_dry(cell) and not world.is_pinned(cell))
    .min_by(cell => (max(cell.distance(tiling.center(border.patch)), 2), -rivers.heights[cell]))
}

pub fn Sites.cells(self) -> List<Hex> {
  claim never panics
  claim every cell in result { @town?.at == cell or @fort == cell or @landmarks.has(cell) }

  [@town?.at, @fort].filter_map(cell => cell) + @landmarks
}

// A landmark comes before anything that's generated.
pub fn Sites.at(self, world: World, cell: Hex) -> Site {
  if world.landmarks.get(cell) is some(landmark) { return :landmark(landmark) }
  if @town is some(town) and town.at == cell { return :settlement(town.size) }
  if @fort == cell { :fort } else { :empty }
}

pub fn Sites.farms(self, cell: Hex) -> Bool {
  @town is some(town) and town.at.distance(cell) <= town.size.farm_radius
}

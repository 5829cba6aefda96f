// Lays a patch's roads, between its gates and its sites.

import ./border { Border }
import ./hex { Hex, Link }
import ./rivers { Rivers }
import ./routes { Cost }
import ./sites { Sites }

// Returns the roads within the patch, each as a `Link.between` its cells.
pub fn lay(border: Border, rivers: Rivers, sites: Sites) -> Set<Link> {
  proved require border.is_whole() and sites.are_in(border.patch)
  claim never panics

  routes.network(border.road_ends(_ => true) + sites.cells(), link => step_cost(rivers, link))
}

fn step_cost(rivers: Rivers, link: Link) -> Cost? {
  claim never panics

  (from, to) = (try rivers.heights.get(link.from), try rivers.heights.get(link.to))
  climb = (max(from, 0) - max(to, 0)).abs()
  20 + climb + water_cost(rivers, link.from) + water_cost(rivers, link.to)
}

// A bridge costs more the longer it is, so a road will go out of its way to a river's narrows.
fn water_cost(rivers: Rivers, cell: Hex) -> Int {
  proved require rivers.heights.has(cell)

  if rivers.widths.get(cell) is some(width) { return 20 + 6 * Int(width) }
  if rivers.is_dry(cell) { 0 } else { 400 }
}

// Marks a patch's supply routes. Barges run from each town down its river, and wagons take the
// roads between a town and the forts and landmarks that depend on it.

import ./border { Border }
import ./hex { Hex, Link }
import ./rivers { Rivers }
import ./routes
import ./sites { Sites }

// Returns the routes within the patch, each as a `Link.between` its cells.
pub fn mark(border: Border, rivers: Rivers, sites: Sites, roads: Set<Link>) -> Set<Link> {
  proved require border.is_whole() and sites.are_in(border.patch)
  claim never panics

  barge_routes(border, rivers, sites).union(wagon_routes(border, sites, roads))
}

fn barge_routes(border: Border, rivers: Rivers, sites: Sites) -> Set<Link> {
  var afloat = Set.of(border.inlets.filter(inlet => inlet.has_barges).map(inlet => inlet.link.to))
  if sites.town is some(town) { afloat.add(town.at) }

  var links = Set<Link>()
  for link in rivers.links {
    if afloat.has(link.from) {
      afloat.add(link.to)
      links.add(Link.between(link.from, link.to))
    }
  }

  links
}

fn wagon_routes(border: Border, sites: Sites, roads: Set<Link>) -> Set<Link> {
  proved require border.is_whole() and sites.are_in(border.patch)
  claim never panics

  gates = border.road_ends(seam => seam.has_wagons)
  if gates.is_empty() and sites.town is none { return Set() }

  routes.network(gates + sites.cells(), link => routes.along(roads, link))
}

// Places what people have built in a patch.

import ./border { Border }
import ./cell { Settlement, Site }
import ./hex { Hex }
import ./rivers { Rivers }
import ./world { World }

pub data Town { at: Hex, size: Settlement }

pub data Sites { town: Town? }

pub fn Sites.of(border: Border, rivers: Rivers) -> Sites { Sites { town: town(border, rivers) } }

// A town grows where the last of a patch's rivers joins the rest, and the more water passes it, the
// larger it gets.
fn town(border: Border, rivers: Rivers) -> Town? {
  outlet = try border.outlet()
  arrivals = border.inlets().map(inlet => inlet.link.to) + rivers.links.map(link => link.to)
  at = try arrivals.last_where(cell => arrivals.count(other => other == cell) >= 2)
  Town { at, size: size_for(outlet.flow) }
}

table size_for(flow: Int) -> Settlement {
  0..=799    => :village
  800..=2999 => :town
  else       => :city
}

// A landmark comes before anything that's generated.
pub fn Sites.at(self, world: World, cell: Hex) -> Site {
  if world.landmarks.get(cell) is some(landmark) { return :landmark(landmark) }
  if @town is some(town) and town.at == cell { :settlement(town.size) } else { :empty }
}

pub fn Sites.farms(self, cell: Hex) -> Bool {
  @town is some(town) and town.at.distance(cell) <= town.size.farm_radius
}

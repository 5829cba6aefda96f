// What the tests do with any grid of hexes, whether they're cells, patches or tiles.

import ./cell { Cell }
import ./hex { Direction, Hex }

// Returns the starts, and all that `next` leads to from them in any number of steps.
pub fn flood(starts: [Hex], next: fn(Hex) -> List<Hex>) -> Set<Hex> {
  var reached = Set.of(starts), done = 0
  while done < reached.size {
    reached.extend(next(reached.key_at(done)))
    done += 1
  }

  reached
}

fn back(way: Direction) -> Direction { Direction.all[(Int(way) + 3) % 6] }

// Whatever leaves one of these cells or tiles enters its neighbor from the matching side.
pub fn expect_edges_to_meet(cells: Map<Hex, Cell>) {
  for at, cell in cells {
    for way in Direction.all {
      next = cells.get(at.step(way)) else continue
      expect cell.outflows.has(way) == next.inflows.has(back(way))
      expect cell.roads.has(way) == next.roads.has(back(way))
      expect cell.supply.has(way) == next.supply.has(back(way))
    }
  }
}

// The terms that the claims about sheets use.

part of sheet

// The tile covers the patches whose q and r, divided by its side and rounded down, are its own.
spec fn covers(zoom: Zoom, at: Hex, patch: Hex) -> Bool {
  n = [1, 2, 4, 8, 16][zoom]
  patch.q.floor_div(n) == at.q and patch.r.floor_div(n) == at.r
}

spec fn is_i32(number: Int) -> Bool { -2_147_483_648 <= number <= 2_147_483_647 }

// The tile shows the lowest code of the landmarks on its cells, and no landmark if there are none.
spec fn marks_landmarks(world: World, zoom: Zoom, shown: Tile) -> Bool {
  opaque

  (every cell, kind in world.landmarks {
    every patch: Hex {
      if tiling.covers(patch, cell) and covers(zoom, shown.at, patch) {
        shown.site is :landmark(lowest) and lowest.code <= kind.code
      }
    }
  })
    and if shown.site is :landmark(lowest) {
      any cell, kind in world.landmarks {
        kind == lowest
          and any patch: Hex { tiling.covers(patch, cell) and covers(zoom, shown.at, patch) }
      }
    }
}

// What a sheet has at a position, wherever its middle is and whichever basins it has planned so
// far.
spec fn is_tile(world: World, zoom: Zoom, at: Hex, found: Tile?) -> Bool {
  opaque

  if not is_on_map(zoom, at) { return found is none }
  steps_from(zoom, at) returns _
    and outline.have_sides(world, steps_from(zoom, at))
    and tile(world, zoom, at, outline.sides_at(world, steps_from(zoom, at))) returns _
    and found == tile(world, zoom, at, outline.sides_at(world, steps_from(zoom, at)))
}

// Some sheet at this zoom has the tile.
spec fn is_shown(world: World, zoom: Zoom, shown: Tile) -> Bool {
  is_tile(world, zoom, shown.at, shown)
}

// The traffic crosses one of these sides into the tile's neighbor.
spec fn lead_out(
  zoom: Zoom,
  at: Hex,
  sides: [PatchSide],
  traffic: Traffic,
  way: Direction,
) -> Bool {
  any side in sides {
    covers(zoom, Hex { q: at.q + way.q, r: at.r + way.r }, side.step.to) and side.carries(traffic)
  }
}

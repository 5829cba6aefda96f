// Makes water run downhill. It's used on the patches of a basin, and on the cells of a patch.

import ./hex { Hex, Link }
import ./relief { Height }

pub spec fn runs_downhill(heights: Map<Hex, Height>, links: [Link]) -> Bool {
  every link in links {
    heights.has(link.from) and heights.has(link.to) and heights[link.to] <= heights[link.from]
  }
}

// Nothing has risen, and anything that has sunk is level with where some link used to start.
pub spec fn is_cut_from(
  heights: Map<Hex, Height>,
  before: Map<Hex, Height>,
  links: [Link],
) -> Bool {
  every at: Hex {
    heights.has(at) == before.has(at)
      and if heights.has(at) {
        heights[at] <= before[at]
          and (heights[at] == before[at]
            or any link in links { before.get(link.from) == heights[at] })
      }
  }
}

// Cuts through whatever stands in the water's way. It takes one pass if the links are listed from
// upstream down.
pub fn carve(edit heights: Map<Hex, Height>, links: [Link]) {
  require links.all(link => heights.has(link.from) and heights.has(link.to))
  claim runs_downhill(heights, links)
  claim is_cut_from(heights, old heights, links)

  while links.any(link => heights[link.to] > heights[link.from]) {
    invariant is_cut_from(heights, old heights, links)

    for link in links {
      invariant is_cut_from(heights, old heights, links)

      heights[link.to] = min(heights[link.to], heights[link.from])
    }
  }
}

test "a ridge is cut to the level above it, in whichever order the links come" {
  hexes = List.filled_by(5, q => Hex { q, r: 0 })
  links = List.filled_by(4, i => Link { from: hexes[i], to: hexes[i + 1] })
  var heights = Map.of(hexes, at => (at, Height([50, 30, 90, 40, 10][at.q])))
  carve(edit heights, each(links, links.reversed()))
  expect heights.values() == [50, 30, 30, 30, 10]
}

// Makes water run downhill. It's used on the patches of a basin, and on the cells of a patch.

import ./hex { Hex, Link }
import ./relief { Height }

pub spec fn runs_downhill(heights: Map<Hex, Height>, links: [Link]) -> Bool {
  every link in links {
    heights.has(link.from) and heights.has(link.to) and heights[link.to] <= heights[link.from]
  }
}

// Nothing has risen, and anything that has sunk is level with where some link used to start.
pub spec fn is_cut_from(
  heights: Map<Hex, Height>,
  before: Map<Hex, Height>,
  links: [Link],
) -> Bool {
  every at: Hex {
    heights.has(at) == before.has(at)
      and if heights.has(at) {
        heights[at] <= before[at]
          and (heights[at] == before[at]
            or any link in links { before.get(link.from) == heights[at] })
      }
  }
}

// How much land there is above the lowest height. Each pass of `carve` takes some away.
spec fn volume(heights: Map<Hex, Height>) -> Int {
  claim result >= 0

  heights.values().sum(height => height + 32_768)
}

// Cuts through whatever stands in the water's way. It takes one pass if the links are listed from
// upstream down.
pub fn carve(edit heights: Map<Hex, Height>, links: [Link]) {
  require links.all(link => heights.has(link.from) and heights.has(link.to))
  claim never panics
  claim terminates
  claim runs_downhill(heights, links)
  claim is_cut_from(heights, old heights, links)

  while links.any(link => heights[link.to] > heights[link.from]) {
    invariant is_cut_from(heights, old heights, links)
    decreases volume(heights)

    spec before = heights
    for done, link in links {
      invariant is_cut_from(heights, old heights, links)
      invariant volume(heights) < volume(before)
        or (volume(heights) == volume(before)
          and (every at: Hex { heights.get(at) == before.get(at) })
          and runs_downhill(before, links[..done]))

      heights[link.to] = min(heights[link.to], heights[link.from])
    }
  }
}

// Returns how much water passes each hex, given how much springs from it or falls on it. The links
// have to be listed from upstream down.
pub fn gather(sources: Map<Hex, Int>, links: [Link]) -> Map<Hex, Int> {
  proved require every _, flow in sources { flow >= 0 }
  proved require sources.values().sum() <= 1 << 60
  claim never panics
  claim every at, _ in sources { result.has(at) }
  claim every at, _ in result {
    sources.has(at) or any link in links { link.to == at }
  }

  // No water comes from nowhere.
  claim every _, flow in result { 0 <= flow <= sources.values().sum() }

  // Water is moved along each link, and not copied, so its total never changes.
  var flows = sources, standing = sources
  for link in links {
    invariant every _, water in standing { water >= 0 }
    invariant standing.values().sum() == sources.values().sum()
    invariant every at, flow in flows {
      0 <= flow <= sources.values().sum()
        and (sources.has(at) or any other in links { other.to == at })
    }

    moved = standing.swap_remove(link.from) else 0
    standing.get_or_insert(link.to, 0) += moved
    flows[link.to] = standing[link.to]
  }

  flows
}

test "water gathers where links join" {
  hexes = List.filled_by(4, q => Hex { q, r: 0 })
  links = [(0, 2), (1, 2), (2, 3)].map(((from, to)) => Link { from: hexes[from], to: hexes[to] })
  flows = gather(Map.of_pairs([(hexes[0], 5), (hexes[1], 30), (hexes[3], 100)]), links)
  expect hexes.map(at => flows[at]) == [5, 30, 35, 135]
}

test "a ridge is cut to the level above it, in whichever order the links come" {
  hexes = List.filled_by(5, q => Hex { q, r: 0 })
  links = List.filled_by(4, i => Link { from: hexes[i], to: hexes[i + 1] })
  var heights = Map.of(hexes, at => (at, Height([50, 30, 90, 40, 10][at.q])))
  carve(edit heights, each(links, links.reversed()))
  expect heights.values() == [50, 30, 30, 30, 10]
}

// Makes water run downhill. It's used on the patches of a basin, and on the cells of a patch.

import ./hex { Hex, Link }

// Cuts through whatever stands in the water's way. It takes one pass if the links are listed from
// upstream down.
pub fn carve(edit heights: Map<Hex, Int>, links: [Link]) {
  require links.all(link => heights.has(link.from) and heights.has(link.to))

  while links.any(link => heights[link.to] > heights[link.from]) {
    for link in links { heights[link.to] = min(heights[link.to], heights[link.from]) }
  }
}

test "a ridge is cut to the level above it, in whichever order the links come" {
  hexes = List.filled_by(5, q => Hex { q, r: 0 })
  links = List.filled_by(4, i => Link { from: hexes[i], to: hexes[i + 1] })
  var heights = Map.of(hexes, at => (at, [50, 30, 90, 40, 10][at.q]))
  carve(edit heights, each(links, links.reversed()))
  expect heights.values() == [50, 30, 30, 30, 10]
}

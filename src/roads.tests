import ./tiling

test "a road goes out of its way to cross a river where it's narrow" {
  // A wide river runs across a level patch, and the road's ends face each other over it.
  cells = tiling.cells(Hex { q: 0, r: 0 })
  narrows = Hex { q: each(-4, 3), r: 0 }
  widths = Map.of(cells.filter(cell => cell.r == 0), cell => {
    (cell, if cell == narrows { u8(20) } else { 35 })
  })

  rivers = Rivers { heights: Map.of(cells, cell => (cell, 50)), links: [], widths, lake: Set() }
  road = routes.network([Hex { q: 1, r: -2 }, Hex { q: -1, r: 2 }], link => step_cost(rivers, link))
  ends = road.keys().flat_map(link => [link.from, link.to])
  expect ends.filter(cell => widths.has(cell)) == [narrows, narrows]
}

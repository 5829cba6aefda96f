test "two patches agree on their seam" (seed: u64, q: i32, r: i32) {
  (world, patch) = (World(seed), Hex { q, r })
  for neighbor, seam in Border.of(world, patch).seams {
    expect Border.of(world, neighbor).seams[patch] == seam
  }
}

test "a river's gate moves aside for a landmark" {
  var world = World(7)
  gate = List
      .filled_by(9, q => Hex { q, r: 0 })
      .filter_map(patch => Border.of(world, patch).outlet)
      .first()
    else panic("this land has rivers")
  pinned = each(gate.link.from, gate.link.to)
  world.pin(pinned, :ruin)

  moved = Border.of(world, tiling.patch_of(gate.link.from)).outlet else panic("the river is gone")
  expect moved.link.from != pinned and moved.link.to != pinned
}

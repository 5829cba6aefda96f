test "two basins choose the same pass between them" (seed: u64, q: i16, r: i16) {
  world = World(seed)
  for pass in find_passes(world, drainage.survey_basin(world, Hex { q, r })) {
    beyond = drainage.survey_basin(world, relief.basin_of(seed, pass.to))
    expect find_passes(world, beyond).has(pass.reversed())
  }
}

test "a patch with a landmark gets a road" {
  var world = World(7)
  basin = Hex { q: 0, r: 0 }
  before = plan(world, basin)
  remote = relief.patches_in(7, basin).first_where(patch => not is_on_road(before, patch))
    else panic("roads don't go everywhere")

  world.pin(tiling.center(remote), :mine)
  expect is_on_road(plan(world, basin), remote)
}

fn is_on_road(plan: Basin, patch: Hex) -> Bool {
  plan.roads.any(link => link.from == patch or link.to == patch)
}

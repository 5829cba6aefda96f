const castle = Pin { seed: 7, q: 1, r: 2, kind: :castle }
const mine = Pin { seed: 7, q: 2, r: 1, kind: :mine }

fn stamp(pins: [Pin]) -> u32? { Atlas(pins).worlds.get(7)?.stamp }

test "one landmark can't overwrite another, but each seed has its own" {
  expect Atlas([castle, mine, Pin { ..castle, kind: :ruin }]) fails :pinned_twice(3)
  expect Atlas([castle, Pin { ..castle, seed: 8 }]).worlds.size == 2
}

test "a landmark has to be in a patch that an editor can ask for" {
  last = tiling.center(Hex { q: 2_147_483_647, r: -2_147_483_648 })
  expect Atlas([Pin { ..castle, q: last.q + 7, r: last.r }]).worlds.size == 1
  expect Atlas([Pin { ..castle, q: last.q + 8, r: last.r }]) fails :off_the_map(1)
}

test "the stamp follows a seed's landmarks, and not their order or their names" {
  both = stamp([castle, mine])
  expect stamp([mine, Pin { ..castle, name: "Keep" }, Pin { ..mine, seed: 8 }]) == both
  expect stamp([castle]) != both
  expect stamp([
    castle,
    each(Pin { ..mine, q: 3 }, Pin { ..mine, r: 3 }, Pin { ..mine, kind: :ruin }),
  ]) != both
}

const castle = Pin { seed: 7, q: 1, r: 2, kind: :castle }
const mine = Pin { seed: 7, q: 2, r: 1, kind: :mine }

fn stamp(pins: [Pin]) -> u32 { Atlas(pins).stamp(7) }

test "one landmark can't overwrite another, but each seed has its own" {
  expect Atlas([castle, mine, Pin { ..castle, kind: :ruin }]) fails :pinned_twice(3)
  expect Atlas([castle, Pin { ..castle, seed: 8 }]).worlds.size == 2
}

test "a landmark has to be in a patch that an editor can ask for" {
  last = tiling.center(Hex { q: 2_147_483_647, r: -2_147_483_648 })
  expect Atlas([Pin { ..castle, q: last.q + 7, r: last.r }]).worlds.size == 1
  expect Atlas([Pin { ..castle, q: last.q + 8, r: last.r }]) fails :off_the_map(1)
}

test "the stamp follows a seed's landmarks, and not their order" {
  both = stamp([castle, mine])
  expect stamp([mine, castle, Pin { ..mine, seed: 8, name: "Pit" }]) == both
  expect stamp([castle]) != both
  expect stamp([
    castle,
    each(Pin { ..mine, q: 3 }, Pin { ..mine, r: 3 }, Pin { ..mine, kind: :ruin }),
  ]) != both
}

test "a name can have 255 bytes, and no more" {
  longest = "ö".repeat(127) + "x"
  expect Atlas([Pin { ..mine, name: longest }]).names.by_place.get((7, mine.cell())) == longest
  expect Atlas([castle, Pin { ..mine, name: longest + "x" }]) fails :name_too_long(2)
}

test "each way of naming two landmarks has its own stamp, in either order" {
  long = "x".repeat(254)
  names = ["", "Keep", "keep", "Peek", "Keep ", "\0", "\0\0", long, "{long}x", "{long}y"]
  origin = Pin { ..castle, q: 0, r: 0 }
  (one, other) = each((castle, mine), (origin, mine))
  files = names.flat_map(first => {
    names.map(second => [Pin { ..one, name: first }, Pin { ..other, name: second }])
  })

  expect Set.of(files.map(pins => stamp(pins))).size == 100
  expect files.all(pins => stamp(pins.reversed()) == stamp(pins))
}

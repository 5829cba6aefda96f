import ./cell { Landmark }

// Few positions, so that the landmarks crowd a patch and its borders.
type Near = Int where -9 <= it <= 9

test "a pinned cell shows its landmark on dry land" (seed: u64, pins: [(Near, Near, Landmark)]) {
  var world = World(seed)
  for (q, r, kind) in pins {
    if not world.is_pinned(Hex { q, r }) { world.pin(Hex { q, r }, kind) }
  }

  for cell in generate(world, Hex { q: 0, r: 0 }) {
    if world.landmarks.get(cell.at) is some(kind) {
      expect cell.site == :landmark(kind) and not cell.terrain.is_water
    } else {
      expect cell.site is not :landmark(_)
    }
  }
}

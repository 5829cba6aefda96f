const origin = Hex { q: 0, r: 0 }

// A small field, with a dear hex just east of its middle.
fn field_cost(link: Link) -> Cost? {
  if link.from.distance(origin) > 3 { return none }
  if link.from == Hex { q: 1, r: 0 } or link.to == Hex { q: 1, r: 0 } { 10 } else { 1 }
}

test "a path goes around what's dear, to the nearest goal" {
  routes = Routes.toward([Hex { q: -3, r: 0 }, origin], field_cost)
  path = routes.path(Hex { q: 2, r: 0 }) else []
  expect path.size == 3 and path[2].to == origin
  expect routes.path(origin) == []
  expect routes.path(Hex { q: 4, r: 0 }) is none
}

type Near = Int where -1 <= it <= 1

test "a network joins all its stops, with no loop and no dead end" (places: [(Near, Near)]) {
  stops =
    places.map(((q, r)) => Hex { q: 3 * q, r: 2 * r }).filter(stop => stop.distance(origin) <= 3)
  links =
    network(stops, link => if link.to.distance(origin) <= 3 { field_cost(link) } else { none })
  if Set.of(stops).size < 2 {
    expect links.is_empty()
    return
  }

  reach = Routes.toward([stops[0]], link => along(links, link))

  expect stops.all(stop => reach.path(stop) is not none)
  expect links.size == reach.ways.size - 1
  for at, _ in reach.ways {
    expect stops.has(at) or links.count(link => link.from == at or link.to == at) >= 2
  }
}

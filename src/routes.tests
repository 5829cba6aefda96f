const origin = Hex { q: 0, r: 0 }

// A small field, with a dear hex just east of its middle.
fn field_cost(link: Link) -> Int? {
  if link.from.distance(origin) > 3 { return none }
  if link.from == Hex { q: 1, r: 0 } or link.to == Hex { q: 1, r: 0 } { 10 } else { 1 }
}

test "a path goes around what's dear, to the nearest goal" {
  routes = Routes.toward([Hex { q: -3, r: 0 }, origin], field_cost)
  path = routes.path(Hex { q: 2, r: 0 }) else []
  expect path.size == 3 and path[2].to == origin
  expect routes.path(origin) == []
  expect routes.path(Hex { q: 4, r: 0 }) is none
}

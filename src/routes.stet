// Finds cheap ways across a grid of cells or of patches. It doesn't use the graph library, which
// doesn't say how it breaks ties: a different choice would redraw every designer's map.

import ./hex { Hex, Link }

// The way on from one hex. `next` is none at a goal.
data Route { cost: Int, goal: Hex, next: Hex? }

// The cheapest way to the nearest goal, from each hex that has one.
pub type Routes { ways: Map<Hex, Route> }

// `cost` prices a step toward a goal. It returns none for a step that can't be taken, and has to do
// that for all but a bounded area.
pub fn Routes.toward(goals: [Hex], cost: fn(Link) -> Int?) -> Routes {
  var ways = Map.of(goals, goal => (goal, Route { cost: 0, goal, next: none }))
  var frontier = Heap.of(goals.map(goal => (0, goal)), (a, b) => a < b)
  while frontier.pop((a, b) => a < b) is some((so_far, to)) {
    here = ways[to]
    if here.cost < so_far { continue }

    for from in to.neighbors() {
      known = ways.get(from)?.cost else Int.max_value()
      if known > so_far and cost(Link { from, to }) is some(step) and so_far + step < known {
        ways[from] = Route { cost: so_far + step, goal: here.goal, next: to }
        frontier.push((so_far + step, from), (a, b) => a < b)
      }
    }
  }

  Routes { ways }
}

// Returns the steps from `start` to its goal, or none if it can't reach any.
pub fn Routes.path(self, start: Hex) -> List<Link>? {
  if not @ways.has(start) { return none }

  var links = List<Link>(), at = start
  while @ways[at].next is some(next) {
    links.push(Link { from: at, to: next })
    at = next
  }

  links
}

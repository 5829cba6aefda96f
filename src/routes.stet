// Finds cheap ways across a grid of cells or of patches. It doesn't use the graph library's
// search, which doesn't say how it breaks ties: a different choice would redraw everyone's maps.

import graph { UnionFind }
import ./hex { Hex, Link }

// The way on from one hex. `next` is none at a goal.
data Route { cost: Int, goal: Hex, next: Hex? }

// The cheapest way to the nearest goal, from each hex that has one.
pub type Routes { ways: Map<Hex, Route> }

// `cost` prices a step toward a goal. It returns none for a step that can't be taken, and has to do
// that for all but a bounded area.
pub fn Routes.toward(goals: [Hex], cost: fn(Link) -> Int?) -> Routes {
  var ways = Map.of(goals, goal => (goal, Route { cost: 0, goal, next: none }))
  var frontier = Heap.of(goals.map(goal => (0, goal)), (a, b) => a < b)
  while frontier.pop((a, b) => a < b) is some((so_far, to)) {
    here = ways[to]
    if here.cost < so_far { continue }

    for from in to.neighbors() {
      known = ways.get(from)?.cost else Int.max_value()
      if known > so_far and cost(Link { from, to }) is some(step) and so_far + step < known {
        ways[from] = Route { cost: so_far + step, goal: here.goal, next: to }
        frontier.push((so_far + step, from), (a, b) => a < b)
      }
    }
  }

  Routes { ways }
}

// Returns the steps from `start` to its goal, or none if it can't reach any.
pub fn Routes.path(self, start: Hex) -> List<Link>? {
  if not @ways.has(start) { return none }

  var links = List<Link>(), at = start
  while @ways[at].next is some(next) {
    links.push(Link { from: at, to: next })
    at = next
  }

  links
}

// The cost of a step for a traveler who has to keep to a network.
pub fn along(links: Set<Link>, step: Link) -> Int? {
  if links.has(Link.between(step.from, step.to)) { 1 } else { none }
}

// Joins the stops in a cheap network with no loops, as far as they can reach each other. A step has
// to cost the same either way, and each link in the result is a `Link.between` its ends.
//
// This is Mehlhorn's method. Each hex belongs to its nearest stop, and two stops are joined across
// the cheapest step between their hexes.
pub fn network(stops: [Hex], cost: fn(Link) -> Int?) -> Set<Link> {
  if stops.size < 2 { return Set() }

  routes = Routes.toward(stops, cost)
  var joins = List<(Int, Link)>()
  for from, here in routes.ways {
    for to in from.neighbors() {
      there = routes.ways.get(to) else continue
      if here.goal < there.goal and cost(Link { from, to }) is some(step) {
        joins.push((here.cost + step + there.cost, Link { from, to }))
      }
    }
  }

  numbers = Map.of_pairs(List.filled_by(stops.size, number => (stops[number], number)))
  var joined = UnionFind(), links = Set<Link>()
  for (_, join) in joins.sorted() {
    if joined.union(numbers[routes.ways[join.from].goal], numbers[routes.ways[join.to].goal]) {
      halves = [join.from, join.to].flat_map(end => routes.path(end) else panic("it has a way"))
      for link in halves + [join] { links.add(Link.between(link.from, link.to)) }
    }
  }

  links
}

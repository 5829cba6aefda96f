// Finds cheap ways across a grid of cells or of patches. It doesn't use the graph library's
// search, which doesn't say how it breaks ties: a different choice would redraw everyone's maps.

import graph { UnionFind }
import ./hex { Hex, Link }
import ./tiling

const max_step = 1 << 21

// The price of one step. With this limit, no route's total can overflow.
pub type Cost = Int where 1 <= it <= max_step

// The way on from one hex. `next` is none at a goal.
data Route { cost: Int, goal: Hex, next: Hex? }

// The cheapest way to the nearest goal, from each hex that has one.
pub type Routes { ways: Map<Hex, Route> }
  claim are_sound(@ways)

// Each route leads on to a cheaper one, and has strayed no further than it has paid for.
spec fn are_sound(ways: Map<Hex, Route>) -> Bool {
  every at, way in ways {
    0 <= way.cost <= max_step * ways.size
      and at.is_within((1 << 40) + way.cost)
      and ways.has(way.goal)
      and if way.next is some(next) { ways.has(next) and ways[next].cost < way.cost }
  }
}

spec fn total_cost(ways: Map<Hex, Route>) -> Int { ways.values().sum(way => way.cost) }

// Each hex that's waiting has a route, which may have become cheaper since it was queued.
spec fn are_known(waiting: [(Int, Hex)], ways: Map<Hex, Route>) -> Bool {
  every entry in waiting { ways.has(entry.1) and ways[entry.1].cost <= entry.0 }
}

pub fn Routes.reaches(self, start: Hex) -> Bool { @ways.has(start) }

pub spec fn Routes.takes(self, step: Link) -> Bool {
  @ways.get(step.from) is some(way) and way.next == step.to
}

// `cost` prices a step toward a goal. It returns none for a step that can't be taken, and has to do
// that for all but a bounded area.
pub fn Routes.toward(goals: [Hex], cost: fn(Link) -> Cost?) -> Routes {
  proved require every goal in goals { tiling.is_cell_in_range(goal) }
  claim never panics
  claim terminates
  claim every goal in goals { result.reaches(goal) }
  claim every step: Link {
    if result.takes(step) { cost(step) is not none and not goals.has(step.from) }
  }

  // The search never gives up while there's a step that it could take.
  claim every step: Link {
    if result.reaches(step.to) and step.to.touches(step.from) and not result.reaches(step.from) {
      cost(step) is none
    }
  }

  var ways = Map.of(goals, goal => (goal, Route { cost: 0, goal, next: none }))
  var frontier = Heap.of(goals.map(goal => (0, goal)), (a, b) => a < b)
  while frontier.pop((a, b) => a < b) is some((so_far, to)) {
    invariant are_sound(ways)
    invariant every goal in goals { ways.has(goal) and ways[goal].cost == 0 }
    invariant every at, way in ways {
      if way.next is some(next) { cost(Link { from: at, to: next }) is not none }
    }

    invariant are_known(frontier.items(), ways)

    // A hex stays in the frontier until every step into it has been tried.
    invariant every step: Link {
      if ways.has(step.to) and step.to.touches(step.from) and not ways.has(step.from) {
        frontier.items().has((ways[step.to].cost, step.to)) or cost(step) is none
      }
    }

    // Each round finds a new hex, or a cheaper route, or else shortens the frontier.
    decreases ((1 << 32) - ways.size, total_cost(ways), frontier.size)

    here = ways[to]
    if here.cost < so_far { continue }

    spec (size, total, waiting) = (ways.size, total_cost(ways), frontier.size)
    around = to.neighbors()
    for done, from in around {
      invariant ways.size > size
        or (ways.size == size
          and (total_cost(ways) < total
            or (total_cost(ways) == total and frontier.size == waiting)))
      invariant are_sound(ways) and ways.get(to) == here
      invariant every goal in goals { ways.has(goal) and ways[goal].cost == 0 }
      invariant every at, way in ways {
        if way.next is some(next) { cost(Link { from: at, to: next }) is not none }
      }

      invariant are_known(frontier.items(), ways)

      invariant every step: Link {
        if step.to != to
            and ways.has(step.to)
            and step.to.touches(step.from)
            and not ways.has(step.from) {
          frontier.items().has((ways[step.to].cost, step.to)) or cost(step) is none
        }
      }

      invariant every tried in around[..done] {
        ways.has(tried) or cost(Link { from: tried, to }) is none
      }

      known = ways.get(from)?.cost else Int.max_value()
      if known > so_far and cost(Link { from, to }) is some(step) and so_far + step < known {
        ways[from] = Route { cost: so_far + step, goal: here.goal, next: to }
        frontier.push((so_far + step, from), (a, b) => a < b)
      }
    }
  }

  Routes { ways }
}

// Returns the steps from `start` to its goal, or none if it can't reach any.
pub fn Routes.path(self, start: Hex) -> List<Link>? {
  claim never panics
  claim terminates
  claim (result is not none) == @reaches(start)
  claim if result is some(steps) {
    every step in steps { @takes(step) }
  }

  if not @reaches(start) { return none }

  var links = List<Link>(), at = start
  while @ways[at].next is some(next) {
    invariant @ways.has(at) and every step in links { @takes(step) }
    decreases @ways[at].cost

    links.push(Link { from: at, to: next })
    at = next
  }

  links
}

// Returns a number that two hexes share if their routes lead to the same goal.
fn Routes.goal_number(self, start: Hex) -> Size {
  proved require @reaches(start)
  claim never panics
  claim terminates
  claim result < 1 << 32

  @ways.position(@ways[start].goal) else panic("a goal has a route")
}

// The cost of a step for a traveler who has to keep to a network.
pub fn along(links: Set<Link>, step: Link) -> Cost? {
  if links.has(Link.between(step.from, step.to)) { 1 } else { none }
}

// Joins the stops in a cheap network with no loops, as far as they can reach each other. A step has
// to cost the same either way, and each link in the result is a `Link.between` its ends.
//
// This is Mehlhorn's method. Each hex belongs to its nearest stop, and two stops are joined across
// the cheapest step between their hexes.
pub fn network(stops: [Hex], cost: fn(Link) -> Cost?) -> Set<Link> {
  proved require every stop in stops { tiling.is_cell_in_range(stop) }
  claim never panics
  claim terminates

  if stops.size < 2 { return Set() }

  routes = Routes.toward(stops, cost)
  var joins = List<(Int, Link)>()
  for from, here in routes.ways {
    invariant every join in joins { routes.reaches(join.1.from) and routes.reaches(join.1.to) }

    for to in from.neighbors() {
      invariant every join in joins { routes.reaches(join.1.from) and routes.reaches(join.1.to) }

      there = routes.ways.get(to) else continue
      if here.goal < there.goal and cost(Link { from, to }) is some(step) {
        joins.push((here.cost + step + there.cost, Link { from, to }))
      }
    }
  }

  var joined = UnionFind(), links = Set<Link>()
  for (_, join) in joins.sorted() {
    if joined.union(routes.goal_number(join.from), routes.goal_number(join.to)) {
      halves = [join.from, join.to].flat_map(end => routes.path(end) else panic("it has a way"))
      for link in halves + [join] { links.add(Link.between(link.from, link.to)) }
    }
  }

  links
}

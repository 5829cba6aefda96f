// The coarse map of a basin's water: which patch drains into which, at what level and how much.

import ./downhill
import ./hex { Hex, Link }
import ./relief { Height, Rain }
import ./tiling
import ./world { World }

// A patch has a river once this much rain has gathered in it, which takes two or three patches.
const min_river_flow = 105

// The height of a river's surface, which is never below the sea.
pub type Level = Height where it >= 0

// An amount of rain. No river gathers more than falls on its basin.
pub type Flow = Int where 0 <= it <= 100 * relief.max_basin_size

// A patch, as it looks from seven of its cells.
pub data Survey { mean_height: Height, lowest: Height, rain: Rain }

pub fn Survey.has_sea(self) -> Bool { @lowest < 0 }

pub fn survey(world: World, patch: Hex) -> Survey {
  proved require tiling.is_patch_in_range(patch)
  claim never panics
  claim terminates

  center = tiling.center(patch)
  var lowest = world.ground(center)
  var total: Int = lowest
  for offset in Hex { q: 0, r: 0 }.neighbors() {
    height = world.ground(center.plus(Hex { q: 5 * offset.q, r: 5 * offset.r }))
    lowest = min(lowest, height)
    total += height
  }

  Survey { mean_height: total / 7, lowest, rain: relief.rain(world.seed, center) }
}

// This leaves room for the patches around these, too.
pub spec fn are_in_range(surveys: Map<Hex, Survey>) -> Bool {
  surveys.size <= relief.max_basin_size and every patch, _ in surveys { patch.is_within(1 << 34) }
}

pub fn survey_basin(world: World, basin: Hex) -> Map<Hex, Survey> {
  proved require relief.is_basin_in_range(basin)
  claim never panics
  claim terminates
  claim every patch, _ in result { relief.is_in_basin(world.seed, patch, basin) }
  claim are_in_range(result)

  Map.of(relief.patches_in(world.seed, basin), patch => (patch, survey(world, patch)))
}

// The river that leaves a patch. `level` is the height at which it does.
pub data River { to: Hex, level: Level, flow: Flow }

// Floods a basin from its coast, lowest patch first, and has each patch drain the way that the
// flood came. Land that it can't reach drains to its own lowest patch. Returns the links from
// upstream down.
fn drains(surveys: Map<Hex, Survey>) -> List<Link> {
  proved require are_in_range(surveys)
  claim never panics
  claim terminates
  claim every link in result { surveys.has(link.from) and surveys.has(link.to) }

  var reached = Set.of(surveys.keys().filter(patch => surveys[patch].has_sea()))
  var shore = Heap.of(reached.map(patch => (surveys[patch].mean_height, patch)), (a, b) => a < b)
  var links = List<Link>()
  loop {
    invariant every entry in shore.items() { surveys.has(entry.1) }
    invariant every link in links { surveys.has(link.from) and surveys.has(link.to) }
    decreases count_unreached(surveys, reached)

    spec at_first = count_unreached(surveys, reached)
    while shore.pop((a, b) => a < b) is some((_, patch)) {
      invariant every entry in shore.items() { surveys.has(entry.1) }
      invariant every link in links { surveys.has(link.from) and surveys.has(link.to) }
      invariant count_unreached(surveys, reached) <= at_first
      decreases count_unreached(surveys, reached) + shore.size

      spec left = count_unreached(surveys, reached) + shore.size
      for next in patch.neighbors() {
        invariant count_unreached(surveys, reached) + shore.size <= left
        invariant count_unreached(surveys, reached) <= at_first
        invariant every entry in shore.items() { surveys.has(entry.1) }
        invariant every link in links { surveys.has(link.from) and surveys.has(link.to) }

        if surveys.has(next) and reached.add(next) {
          links.push(Link { from: next, to: patch })
          shore.push((surveys[next].mean_height, next), (a, b) => a < b)
        }
      }
    }

    unreached = surveys.keys().filter(patch => not reached.has(patch))
    lake = unreached.min_by(patch => surveys[patch].mean_height) else return links.reversed()
    prove surveys.keys().has(lake) and not reached.has(lake)
    spec so_far = count_unreached(surveys, reached)
    reached.add(lake)
    prove count_unreached(surveys, reached) < so_far
    shore.push((surveys[lake].mean_height, lake), (a, b) => a < b)
  }
}

spec fn count_unreached(surveys: Map<Hex, Survey>, reached: Set<Hex>) -> Int {
  surveys.keys().count(patch => not reached.has(patch))
}

pub spec fn never_rise(rivers: Map<Hex, River>) -> Bool {
  every _, river in rivers {
    if rivers.get(river.to) is some(next) { next.level <= river.level }
  }
}

// Returns the river out of each patch that has one.
pub fn rivers(surveys: Map<Hex, Survey>) -> Map<Hex, River> {
  proved require are_in_range(surveys)
  claim never panics
  claim terminates
  claim every from, river in result { surveys.has(from) and surveys.has(river.to) }
  claim never_rise(result)

  links = drains(surveys)

  var rains = Map<Hex, Int>(), levels = Map<Hex, Height>()
  for patch, here in surveys {
    invariant every done, _ in surveys { _rest.has(done) or (rains.has(done) and levels.has(done)) }
    invariant every _, rain in rains { 0 <= rain <= 100 }
    invariant every _, level in levels { level >= 0 }
    invariant rains.size + _rest.size() <= surveys.size

    rains[patch] = here.rain
    levels[patch] = max(here.lowest, 0)
  }

  prove rains.values().sum() <= 100 * rains.size
  flows = downhill.gather(rains, links)

  river_links = links.filter(link => flows[link.from] >= min_river_flow)
  downhill.carve(edit levels, river_links)

  Map.of(river_links, link => {
    (link.from, River { to: link.to, level: levels[link.from], flow: flows[link.from] })
  })
}

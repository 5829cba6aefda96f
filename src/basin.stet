// The plan of one drainage basin, in whole patches.

import ./drainage { River, Survey }
import ./hex { Hex, Link }
import ./relief
import ./routes { Cost, Routes }
import ./tiling
import ./world { World }

pub data Basin {
  rivers: Map<Hex, River>,  // by the patch that each one leaves
  roads: Set<Link>,         // these include the passes into other basins
  barges: Set<Hex>,         // the patches whose river carries supplies as it leaves
  wagons: Set<Link>,        // the roads that carry supplies
}

pub fn plan(world: World, basin: Hex) -> Basin {
  proved require relief.is_basin_in_range(basin)
  claim never panics
  claim terminates
  claim drainage.never_rise(result.rivers)
  claim every from, river in result.rivers {
    relief.is_in_basin(world.seed, from, basin) and relief.is_in_basin(world.seed, river.to, basin)
  }

  surveys = drainage.survey_basin(world, basin)
  rivers = drainage.rivers(surveys)
  passes = find_passes(world, surveys)

  towns = junctions(rivers)
  garrisons = passes.map(pass => pass.from) + pinned_patches(world, surveys)
  var roads = routes.network(towns + garrisons, link => road_cost(surveys, rivers, link))
  wagons = wagon_routes(towns, garrisons, roads)
  for pass in passes { roads.add(Link.between(pass.from, pass.to)) }

  Basin { rivers, roads, barges: below(towns, rivers), wagons }
}

fn pinned_patches(world: World, surveys: Map<Hex, Survey>) -> List<Hex> {
  claim never panics
  claim terminates
  claim every patch in result { surveys.has(patch) }

  surveys.keys().filter(patch => world.has_pin_in(patch))
}

fn below(towns: [Hex], rivers: Map<Hex, River>) -> Set<Hex> {
  claim never panics
  claim terminates

  var patches = Set<Hex>()
  for town in towns {
    var patch = town
    while rivers.get(patch) is some(river) and patches.add(patch) {
      decreases rivers.keys().count(other => not patches.has(other))

      patch = river.to
    }
  }

  patches
}

// Each garrison is supplied from the town that's nearest by road, if its basin has one.
fn wagon_routes(towns: [Hex], garrisons: [Hex], roads: Set<Link>) -> Set<Link> {
  proved require every town in towns { tiling.is_patch_in_range(town) }
  claim never panics
  claim terminates

  to_towns = Routes.toward(towns, link => routes.along(roads, link))
  steps = garrisons.filter_map(patch => to_towns.path(patch)).flat_map(path => path)
  Set.of(steps.map(link => Link.between(link.from, link.to)))
}

fn junctions(rivers: Map<Hex, River>) -> List<Hex> {
  proved require every patch, _ in rivers { tiling.is_patch_in_range(patch) }
  claim never panics
  claim terminates
  claim every patch in result { rivers.has(patch) }

  rivers.keys().filter(patch => patch.neighbors().count(next => rivers.get(next)?.to == patch) >= 2)
}

// Finds the lowest dry step over the divide into each neighboring basin. That basin finds the same
// one, since it ranks the same steps in the same way.
fn find_passes(world: World, surveys: Map<Hex, Survey>) -> List<Link> {
  proved require drainage.are_in_range(surveys)
  claim never panics
  claim terminates
  claim every pass in result { surveys.has(pass.from) }

  var steps = Map<Hex, List<(Int, Link)>>()
  for from, here in surveys {
    invariant every _, choices in steps {
      every choice in choices { surveys.has(choice.1.from) }
    }

    if here.has_sea() { continue }
    for to in from.neighbors().filter(next => not surveys.has(next)) {
      there = drainage.survey(world, to)
      if there.has_sea() { continue }
      step = (here.mean_height + there.mean_height, Link { from, to })
      steps.get_or_insert(relief.basin_of(world.seed, to), []).push(step)
    }
  }

  steps.filter_map((_, choices) => {
    choices.min_by(((height, link)) => (height, Link.between(link.from, link.to)))?.1
  })
}

// Roads keep to low, level ground, and would rather cross a small river than a large one. Over the
// sea, a road is a ferry.
fn road_cost(surveys: Map<Hex, Survey>, rivers: Map<Hex, River>, link: Link) -> Cost? {
  claim never panics
  claim terminates

  (from, to) = (try surveys.get(link.from), try surveys.get(link.to))
  var cost = 20 + (max(from.mean_height, 0) - max(to.mean_height, 0)).abs() / 10
  for end in [link.from, link.to] {
    height = surveys[end].mean_height
    cost += if height < 0 { 100 } else { height / 100 }
    if surveys[end].has_sea() { cost += 20 }
    if rivers.get(end) is some(river) { cost += river.flow.isqrt() / 6 }
  }

  cost
}

fn patch(q: Int) -> Hex { Hex { q, r: 0 } }

// A basin that's a single row of patches, each with 100 of rain.
fn row(heights: [Int]) -> Map<Hex, Survey> {
  Map.of_pairs(List.filled_by(heights.size, q => {
    (patch(q), Survey { mean_height: heights[q], lowest: heights[q], rain: 100 })
  }))
}

test "a river cuts through a ridge to reach the sea" {
  expect rivers(row([-5, 20, 900, 60, 300])) == Map.of_pairs([
    (patch(3), River { to: patch(2), level: 60, flow: 200 }),
    (patch(2), River { to: patch(1), level: 60, flow: 300 }),
    (patch(1), River { to: patch(0), level: 20, flow: 400 }),
  ])
}

test "a basin with no coast drains to its lowest patch" {
  expect rivers(row([500, 400, 90, 200, 300])) == Map.of_pairs([
    (patch(1), River { to: patch(2), level: 400, flow: 200 }),
    (patch(3), River { to: patch(2), level: 200, flow: 200 }),
  ])
}

test "no river dries up, rises or runs in a circle" (land: [(u8, i8)]) {
  surveys = Map.of(land, ((at, height)) => {
    survey = Survey { mean_height: height, lowest: Int(height) + 5, rain: 70 }
    (Hex { q: Int(at % 4), r: Int(at / 4 % 4) }, survey)
  })

  found = rivers(surveys)
  for from, river in found {
    expect from.distance(river.to) == 1 and not surveys[from].has_sea()
    if found.get(river.to) is some(next) {
      expect next.level <= river.level and next.flow > river.flow
    } else {
      end = surveys[river.to]
      around = river.to.neighbors().filter_map(next => surveys.get(next)?.mean_height)
      expect end.has_sea() or around.all(height => height >= end.mean_height)
    }
  }
}

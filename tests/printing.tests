// What a user sees in a printed comparison.

import markettowns { Comparison, Region, Road, Service, Settlement }

fn rows_of(effect: Comparison) -> List<Text> { "{effect}".lines()[3..].map(line => "{line}") }

test "a wide catchment doesn't widen the other rows" {
  hamlets = List.filled_by(2_500, at => "H{at}")
  settlements = [
    Settlement { name: "Town", size: 5_000, demand: 1_000 },
    Settlement { name: "Gate", size: 100, demand: 0 },
  ] + hamlets.map(name => Settlement { name, size: 100, demand: 1 })
  roads = hamlets.map(from => Road { from, to: "Gate", cost: 6 })
  var region =
    Region.new(settlements, roads, [Service { name: "baker", threshold: 1_000, range: 11 }])
  region.play_round()

  effect = region.try_road(Road { from: "Town", to: "Gate", cost: 5 }, 1)
  expect "{effect}".size < 300_000

  rows = rows_of(effect)
  for (center, sign) in [("Town", "+"), ("Gate", "-")] {
    row = rows.first_where(each => each.starts_with(center)) else panic("it shifted")
    expect row.ends_with(hamlets.map(name => "{sign}{name}").join(", "))
  }

  expect rows.count(
    row => row.starts_with("H") and row.size < 100 and row.ends_with("Gate -> Town")
  ) == 2_500
}

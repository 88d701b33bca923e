// What a user sees in a printed comparison.

import markettowns { Comparison, Region, Road, Service, Settlement }

fn rows_of(effect: Comparison) -> List<Text> { "{effect}".lines()[3..].map(line => "{line}") }

test "a wide catchment doesn't widen the other rows" {
  hamlets = List.filled_by(2_500, at => "H{at}")
  settlements = [
    Settlement { name: "Town", size: 5_000, demand: 1_000 },
    Settlement { name: "Gate", size: 100, demand: 0 },
  ] + hamlets.map(name => Settlement { name, size: 100, demand: 1 })
  roads = hamlets.map(from => Road { from, to: "Gate", cost: 6 })
  var region =
    Region.new(settlements, roads, [Service { name: "baker", threshold: 1_000, range: 11 }])
  region.play_round()

  effect = region.try_road(Road { from: "Town", to: "Gate", cost: 5 }, 1)
  expect "{effect}".size < 300_000

  rows = rows_of(effect)
  for (center, sign) in [("Town", "+"), ("Gate", "-")] {
    row = rows.first_where(each => each.starts_with(center)) else panic("it shifted")
    expect row.ends_with(hamlets.map(name => "{sign}{name}").join(", "))
  }

  expect rows.count(
    row => row.starts_with("H") and row.size < 100 and row.ends_with("+Town, -Gate")
  ) == 2_500
}

test "a market town that's named none is printed like any other" {
  settlements = [
    Settlement { name: "none", size: 800, demand: 500 },
    Settlement { name: "Elm", size: 100, demand: 100 },
  ]
  var region = Region.new(settlements, [], [Service { name: "baker", threshold: 200, range: 3 }])
  region.run(100)
  expect region.is_settled

  expect rows_of(region.try_road(Road { from: "none", to: "Elm", cost: 3 }, 100)) == [
    "none  900 -> 920  1     village  0                                +Elm",
    "Elm   100         2     village  100 -> 0            +none",
  ]
}

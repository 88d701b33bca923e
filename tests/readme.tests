// The README's examples print what it says.

import markettowns { Region, Road, Service, Settlement }

test "the example without movers" {
  settlements = [
    Settlement { name: "Ash", size: 800, demand: 500 },
    Settlement { name: "Elm", size: 300, demand: 300 },
    Settlement { name: "Oak", size: 400, demand: 400 },
  ]
  roads = [Road { from: "Ash", to: "Elm", cost: 3 }]
  services = [
    Service { name: "baker", threshold: 200, range: 3 },
    Service { name: "bookbinder", threshold: 1_000, range: 10 },
  ]

  var region = Region.new(settlements, roads, services)
  region.run(max_rounds: 100)
  effect = region.try_road(Road { from: "Elm", to: "Oak", cost: 2 }, max_rounds: 100)
  expect effect.people_moved() == 0
  expect "{region.report()}\n\n{effect}" == """
    After 15 rounds (settled)
    Rank  Name  Tier     Size  Unserved  Services  Catchment
       1  Ash   village   905       500  baker     Elm
       2  Oak   village   480       400  baker
       3  Elm   village   354       300  baker

    Without the road, after 15 rounds (settled): 1200 unserved a round
    With the road, after 33 rounds (settled): 0 unserved a round
    Name  Size         Rank  Tier             Unserved  Services     Catchment  Market town
    Ash   905 -> 1147  1     village -> town  500 -> 0  +bookbinder  +Oak
    Oak   480          2     village          400 -> 0                          none -> Ash
    Elm   354 -> 352   3     village          300 -> 0
    """
}

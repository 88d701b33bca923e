// The README's examples print what it says.

import markettowns { Road }
import ./maps { first_map, pair_and_oak }

test "the example without movers" {
  var region = first_map()
  region.run(max_rounds: 100)
  effect = region.try_road(Road { from: "Elm", to: "Oak", cost: 2 }, max_rounds: 100)
  expect effect.people_moved() == 0
  expect "{region.report()}\n\n{effect}" == """
    After 15 rounds (settled)
    Rank  Name  Tier     Size  Unserved  Services  Catchment
       1  Ash   village   905       500  baker     Elm
       2  Oak   village   480       400  baker
       3  Elm   village   354       300  baker

    Without the road, after 15 rounds (settled): 1200 unserved a round
    With the road, after 33 rounds (settled): 0 unserved a round
    Name  Size         Rank  Tier             Unserved  Services     Market town  Catchment
    Ash   905 -> 1147  1     village -> town  500 -> 0  +bookbinder               +Oak
    Oak   480          2     village          400 -> 0               +Ash
    Elm   354 -> 352   3     village          300 -> 0
    """
}

test "the example with movers" {
  var region = pair_and_oak()
  region.run(max_rounds: 100)
  effect = region.try_road(Road { from: "Elm", to: "Oak", cost: 40 }, max_rounds: 100)
  expect "{region.report()}\n\n{effect}" == """
    After 15 rounds (settled)
    Rank  Name  Tier     Size  Moved  Unserved  Services  Catchment
       1  Ash   village   900   +100         0  baker     Elm
       2  Oak   village   300              300
       3  Elm   village   100   -100         0

    Without the road, after 15 rounds (settled): 300 unserved a round
    With the road, after 30 rounds (settled): 150 unserved a round
    People moved by the road: 150
    Name  Size         Rank  Tier             Unserved    Services  Market town  Catchment
    Ash   900 -> 1050  1     village -> town  0
    Oak   300 -> 150   2     village          300 -> 150
    """
}

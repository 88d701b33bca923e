# markettowns

A Stet package that grows a hierarchy of villages, towns and cities. You supply settlements, roads, local demand and services. Customers favor larger and nearer centers, and each service opens only where enough trade gathers, so bakers end up everywhere and bookbinders are rare. You get back sizes, ranks and catchment areas, and can ask what a new road would change.

## Use it
Add it with `stet add PATH/TO/THIS/FOLDER local/markettowns`. It needs no grants.

```stet
import local/markettowns { Region, Road, Service, Settlement }

fn main() {
  settlements = [
    Settlement { name: "Ash", size: 800, demand: 500 },
    Settlement { name: "Elm", size: 300, demand: 300 },
    Settlement { name: "Oak", size: 400, demand: 400 },
  ]
  roads = [Road { from: "Ash", to: "Elm", cost: 3 }]
  services = [
    Service { name: "baker", threshold: 200, range: 3 },
    Service { name: "bookbinder", threshold: 1_000, range: 10 },
  ]

  var region = Region.new(settlements, roads, services)
  region.run(max_rounds: 100)
  Console.print("{region.report()}\n")
  Console.print("{region.try_road(Road { from: "Elm", to: "Oak", cost: 2 }, max_rounds: 100)}")
}
```
```text
After 15 rounds (settled)
Rank  Name  Tier     Size  Unserved  Services  Catchment
   1  Ash   village   905       500  baker     Elm
   2  Oak   village   480       400  baker
   3  Elm   village   354       300  baker

Without the road, after 15 rounds (settled): 1200 unserved a round
With the road, after 33 rounds (settled): 0 unserved a round
Name  Size         Rank  Tier             Unserved  Services     Market town  Catchment
Ash   905 -> 1147  1     village -> town  500 -> 0  +bookbinder               +Oak
Oak   480          2     village          400 -> 0               +Ash
Elm   354 -> 352   3     village          300 -> 0
```

Two longer programs come with it:

    stet build demo/main.stet -o tmp/demo && tmp/demo    # twelve villages, a river and a bridge
    stet build examples/countryside.stet -o tmp/countryside && tmp/countryside 24 1 > tmp/map.svg

The second grows 24 by 24 villages from seed 1, and draws the towns and cities that emerge.

| Call | What it does |
|-|-|
| `Region.new(settlements, roads, services, rules)` | Starts a map with no services open. `rules` is optional. It fails with a `Problem`, as for an unknown or repeated name. |
| `play_round()` | Plays one round, and returns its openings and closings. |
| `run(max_rounds)` | The same, until nothing more would change or the rounds run out. `is_settled` says which. |
| `report()` | Returns a `Town` for each settlement, largest first: its size, rank, tier, shops, demand, unserved demand, market town and catchment. |
| `try_road(road, max_rounds)` | Runs one copy with the road and one without, and returns both reports and the `shifts` between them. |
| `add_road(road)` | Builds the road. |

A settlement's `demand` is the units that it wants of each service in each round, and `demand_by_service` overrides that by name. It may also have a [largest size](#largest-sizes). Sizes, demands and costs are whole numbers up to 2^32 - 1. A number outside its range is a panic, so check outside data with `Amount.of(n)`, `PositiveAmount.of(n)` or `MoverPercent.of(n)`.

**Count demand in small units,** such as loaves and not cartloads. Each settlement rounds to whole units by itself, so rounding adds up where settlements want only a few. 100 hamlets that each want one unit, between towns of 510 and 490, send all 100 to the larger.

There are two kinds of catchment. A shop's lists the units that each settlement brought it. A town's lists the settlements whose *market town* it is, which is the larger place that gets the most of their visits.

A printed comparison shows changes of services, market town and catchment in one way: "+Ash" for one gained, "-Ash" for one lost, "+Oak, -Ash" where Oak takes Ash's place, and a blank for no change.

## A round
1. **Centers grow or shrink** toward their starting size plus the people that their last round's trade supports, or toward their largest size if that's smaller. With [movers](#movers), people move instead.
2. **Services close.** A shop that has fallen short for `patience` rounds in a row (3 by default) closes, unless it now expects to meet its threshold. The smallest centers decide first.
3. **Services open** where the trade that they expect meets the threshold. The largest centers decide first, and each knows of those before it.
4. **Customers divide their visits** among the shops that roads reach within the service's `range` (any distance by default), in whole units, in proportion to each one's pull. With no such shop, their demand is unserved.

A center's pull is `size^size_exponent / (local_trip_cost + cheapest cost by road)^distance_exponent`.

| Field of `Rules` | Default | Meaning |
|-|-|-|
| `size_exponent` | 1 | From 0 to 10. Higher values make fewer, larger centers. |
| `distance_exponent` | 2 | From 0 to 10. Higher values keep customers near home. |
| `local_trip_cost` | 1 | What shopping at home costs, in your roads' unit. Try half a typical road. |
| `people_per_100_trade` | 20 | The people that 100 units of trade a round support. |
| `growth_percent` | 25 | How much of the gap to its supported size a center closes in a round. With movers, how much of its excess leaves. |
| `town_size`, `city_size` | 1,000 and 5,000 | The sizes at which those tiers begin. |
| `mover_percent` | none | From 0 to 99. How much of each settlement's starting size is free to move. |

The same inputs always give the same history. A few maps never settle: an odd unit may go back and forth between two centers, or a shop at the edge of its threshold may keep opening and closing.

**Give every service a range on a map of more than a few hundred settlements.** Memory grows with the pairs of settlements that are within range of each other, and a round's time with those pairs times the shops that each settlement can reach. With no ranges, that's the cube of the number of settlements: 100 rounds of four services take about 3 s for 400, and nearly 4 minutes for 1,600. The countryside example has ranges, and takes about 3 s for 2,500 villages, and 20 s and 110 MB for 10,000. These times are for one core.

## Movers
By default, a center's new people come from nowhere and buy nothing. Set `mover_percent`, and they come from other settlements and bring their demand with them.

```stet
import local/markettowns { Region, Road, Rules, Service, Settlement }

fn main() {
  settlements = [
    Settlement { name: "Ash", size: 800, demand: 800 },
    Settlement { name: "Elm", size: 200, demand: 200 },
    Settlement { name: "Oak", size: 300, demand: 300 },
  ]
  roads = [Road { from: "Ash", to: "Elm", cost: 3 }]
  services = [Service { name: "baker", threshold: 600, range: 5 }]

  var region = Region.new(settlements, roads, services, Rules { mover_percent: 50 })
  region.run(max_rounds: 100)
  Console.print("{region.report()}\n")
  Console.print("{region.try_road(Road { from: "Elm", to: "Oak", cost: 40 }, max_rounds: 100)}")
}
```
```text
After 15 rounds (settled)
Rank  Name  Tier     Size  Moved  Unserved  Services  Catchment
   1  Ash   village   900   +100         0  baker     Elm
   2  Oak   village   300              300
   3  Elm   village   100   -100         0

Without the road, after 15 rounds (settled): 300 unserved a round
With the road, after 30 rounds (settled): 150 unserved a round
People moved by the road: 150
Name  Size         Rank  Tier             Unserved    Services  Market town  Catchment
Ash   900 -> 1050  1     village -> town  0
Oak   300 -> 150   2     village          300 -> 150
```

That percentage of each settlement's starting size, rounded down, are *movers*, and the rest stay for good. Sizes then change only by moving, so `people_per_100_trade` plays no part in growth. People move within a *district*, which is all the settlements that roads join, at any cost and whatever the services' ranges. A new road counts from the next round.

Moving is a round's first step. In each district:
1. All its movers are shared among its settlements, in proportion to their trade in the last round, all services together. That's each one's *due*, unless some would pass their [largest sizes](#largest-sizes). If the district had no trade, nobody moves.
2. A settlement with more movers than its due loses `growth_percent` of the excess, rounded up.
3. Those who left are shared among the settlements with fewer than their due, in proportion to how many each lacks.

Both sharings are by largest remainder, and exact at any size. A tie goes to the settlement that was given earlier. A region isn't settled while anyone would move.

**Demand follows people.** After the moving, a settlement's demand for each service is the demand that you gave, times its size, over its starting size, rounded to the nearest unit with a half going up. The rest of the round uses that demand. If one such demand would pass 2^32 - 1 with every mover on the map living there, `Region.new` fails with `too_much_demand_with_movers(settlement, service)`: "movers could take Inn's demand for smith past 2^32 - 1". It holds the names of the first such settlement and of its first such service, each in the order that you gave.

| To find | Read | Without movers |
|-|-|-|
| The people that a settlement has gained since the start, which is negative for a loss | `town.moved` | 0 |
| Its demand in the latest round | `town.demand`, or `town.demand_for(service)` | As you gave it |
| The people who moved in the latest round | `report.people_moved` | 0 |
| The people that a road moves, which is the sum of its shifts' gains in size | `comparison.people_moved()` | 0 |

A round takes about as long with movers as without, though a map may need more rounds to settle.

## Largest sizes
Some places can't keep growing, such as a walled town or an island. Give one a `largest_size`, from 1 to 2^32 - 1, and it's never larger than that. By default there's no limit.

```stet
Settlement { name: "Ash", size: 800, demand: 500, largest_size: 850 }
```

With that change, the first example settles after 14 rounds, with Ash at 850 and not 905. If a largest size is below the starting size, `Region.new` fails with `starts_above_largest_size`, which names the first such settlement: "Ash starts above its largest size".

**Without movers,** a center takes its usual step toward the size that its trade supports, or toward its largest size if that's smaller.

**With movers,** a settlement's *room* is its largest size less those who stay for good. It's *over* its room when its exact share of the district's movers, before any rounding, is more than that.
1. Each settlement that's over gets just its room as its due.
2. All the other movers are shared afresh among the remaining settlements, by their trade. If none of those had trade, they're shared by the movers that each has now, so that people leave only to fill the places with trade.
3. This repeats until none is over. Only that last sharing is rounded, by largest remainder, with a tie going to the earlier. It's exact at any size. Leaving and arriving then follow from these dues.

A full settlement still trades, and opens and closes services, like any other. `try_road` keeps the largest sizes in both futures. Reports don't show them, and the limits on demand ignore them.

Largest sizes add at most a tenth of a second to a round for 10,000 settlements, whatever their sizes and trade. On the maps that were timed, sharing afresh added under 1 ms. A grid of 10,000 full villages, with one service of range 0, plays 25 rounds in about 50 ms.

## What's proved
These hold for every map that `Region.new` accepts, in every call that finishes. The claims are in markettowns.stet and model/.

They're about a `Region`, its events and its `report()`. **What `try_road` returns is only tested,** though it can't change the region. So are the printed text, and the methods that read a report, a comparison or a shift, such as `town` and `unserved`.

| About | What's proved | What's only tested |
|-|-|-|
| Demand | A round's demand is what you gave, or with movers, that amount scaled to the settlement's size. Every unit goes to one center or is unserved. A center's trade is exactly the units that went to it, and a report accounts for every unit. | How many units each shop gets. That includes the formula for pull, and that a center which is at least as large and as near gets at least as many, apart from the odd unit in a tie. |
| Reach | Customers only visit open shops that your roads lead to within the service's range, and go unserved only if there are none. A trip costs what its cheapest route does. | |
| Opening | A shop opens only when its expected trade meets the threshold. Expected trade is what it would really get beside the shops that are open when it decides. | That a shop does open when it could, and the order in which centers decide. |
| Closing | A shop closes only after its trade was below the threshold for `patience` rounds in a row, and only if its expected trade is below it too. | That a failing shop does close. |
| Growth | Without movers, each round takes a center toward its target, and not past it. The target is the size that its last trade supports, or its largest size if that's smaller. No settlement is ever smaller than it started. | The size of the step. |
| Moving | With movers, each district always has exactly the people that its settlements started with, even as you add roads. A settlement gains people only after a round in which it had trade, and never has fewer than those who stay for good. A round's count of people moved is the sum of the settlements' losses. | That anyone does move, how many and where to, including those that a full settlement can't hold. |
| Largest sizes | No settlement is ever larger than its largest size, with or without movers. A map that starts above one is never accepted. | Which settlement the refusal names. |
| Events | Each shop that opens or closes in a round has exactly one event, and there are no others. An opening gives its true expected trade. | The order of a round's events. |
| Running | `run` returns the events of all its rounds, and stops early only if `is_settled`. | That `is_settled` is true just when nothing more would change. |
| Reports | Each settlement is listed once, largest first, with its own size, gain or loss by moving, rank, tier, shops, demand and unserved demand. If it visits any larger places, its market town is the one that it visits most. It's then in that town's catchment and no other town's. | How ties are broken, and that a settlement which visits no larger place has no market town. |
| Roads | `add_road` adds just that road, and the region then isn't settled. It refuses a road only for an unknown name, and then changes nothing. No call changes your settlements, services or rules. | |

Shares of visits are worked out in floats. So "every unit goes to one center" also rests on a check that's made each time demand is divided, and that would panic if the rounding were too far off.

## What else is only tested
- That `Region.new` accepts every valid map, and gives the right `Problem` for the others. tests/refusals.tests compares the refusals of generated maps with a plain version of the limits.
- How long calls take. test/speed.stet times maps of 10,000 settlements with movers, with and without largest sizes.
- That calls finish. This is proved only for finding routes and for working out movers' dues.
- That calls don't panic. Indexes and arithmetic that the compiler can't prove safe are checked at run time. The tests include the largest amounts, a center of size 2^56, and a map of 2,500 settlements, with and without movers and largest sizes.

Generated maps of five settlements and two services are compared round by round with a plain version of the rules, in tests/plain.tests. They have whole and fractional exponents, with and without movers and largest sizes, and cover both of `try_road`'s futures and the shifts between them. Shares and their ties are also compared with exact whole-number ones, in tests/visits.tests for visits and in model/moving.tests for movers.

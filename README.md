# markettowns

This Stet package grows a hierarchy of villages, towns and cities. You supply settlements, roads, local demand and services. Customers favor larger and nearer centers, and each service opens only where enough trade gathers, so bakers end up everywhere and bookbinders are rare. You get back sizes, ranks and catchment areas, and you can ask what a new road would change.

## Run a map
Create a program, and add the package to it. It needs no grants.

    stet new towns tool empty
    cd towns
    stet add PATH/TO/THIS/FOLDER local/markettowns

Put this in src/main.stet. It lets three villages grow until nothing more changes, and then tries a road.

```stet
import local/markettowns { Region, Road, Service, Settlement }

fn main() {
  settlements = [
    Settlement { name: "Ash", size: 800, demand: 500 },
    Settlement { name: "Elm", size: 300, demand: 300 },
    Settlement { name: "Oak", size: 400, demand: 400 },
  ]
  roads = [Road { from: "Ash", to: "Elm", cost: 3 }]
  services = [
    Service { name: "baker", threshold: 200, range: 3 },
    Service { name: "bookbinder", threshold: 1_000, range: 10 },
  ]

  var region = Region.new(settlements, roads, services)
  region.run(max_rounds: 100)
  Console.print("{region.report()}\n")
  Console.print("{region.try_road(Road { from: "Elm", to: "Oak", cost: 2 }, max_rounds: 100)}")
}
```

`stet run` then prints this:

```text
After 15 rounds (settled)
Rank  Name  Tier     Size  Unserved  Services  Catchment
   1  Ash   village   905       500  baker     Elm
   2  Oak   village   480       400  baker
   3  Elm   village   354       300  baker

Without the road, after 15 rounds (settled): 1200 unserved a round
With the road, after 33 rounds (settled): 0 unserved a round
Name  Size         Rank  Tier             Unserved  Services     Market town  Catchment
Ash   905 -> 1147  1     village -> town  500 -> 0  +bookbinder               +Oak
Oak   480          2     village          400 -> 0               +Ash
Elm   354 -> 352   3     village          300 -> 0
```

A settlement's `demand` is the units that it wants of each service in each round, unless its `demand_by_service` gives another figure. A service's `threshold` is the trade that a shop needs, and its `range` is the most that a customer will pay to travel there.

Demand with no shop in reach is *unserved*. A settlement's *market town* is the larger place that gets the most of its visits, and a town's *catchment* is the settlements whose market town it is. In a comparison, "+" marks a name that the road adds, and "-" one that it takes away.

| Call | What it does |
|-|-|
| `Region.new(settlements, roads, services, rules)` | It starts a map with no shops, or fails with a `Problem` that says what to mend. `rules` is optional. |
| `play_round()` | It plays one round, and returns the openings and closings. |
| `run(max_rounds)` | It plays until nothing more would change or the rounds run out, and `is_settled` says which. |
| `report()` | It describes each settlement, largest first. model/report.stet explains the fields. |
| `try_road(road, max_rounds)` | It runs one copy with the road and one without, and returns both reports and the `shifts` between them. |
| `add_road(road)` | It builds the road, which counts from the next round. |

Two longer programs run from this folder. The first tries a bridge between twelve villages. The second grows 24 by 24 villages from seed 1, and draws them.

    stet build demo/main.stet -o tmp/demo && tmp/demo
    stet build examples/countryside.stet -o tmp/countryside && tmp/countryside 24 1 > tmp/map.svg

## How a round works
1. **Centers grow or shrink** toward their starting size plus the people that their last round's trade supports. The new people come from nowhere and buy nothing.
2. **Shops close,** in the smallest centers first. A shop closes once it has fallen short for its service's `patience` (3 rounds in a row by default), unless it now expects to meet its threshold.
3. **Shops open** where the trade that they expect meets the threshold. The largest centers decide first, and each knows of those before it.
4. **Customers divide their visits** among the shops that roads reach within range (any distance by default), in whole units and in proportion to each one's pull.

A center's pull is `size^size_exponent / (local_trip_cost + cheapest cost by road)^distance_exponent`. The same inputs always give the same history.

| Field of `Rules` | Default | Meaning |
|-|-|-|
| `size_exponent` | 1 | It runs from 0 to 10, and higher values make fewer, larger centers. |
| `distance_exponent` | 2 | It runs from 0 to 10, and higher values keep customers near home. |
| `local_trip_cost` | 1 | Shopping at home costs this much. Try half a typical road. |
| `people_per_100_trade` | 20 | 100 units of trade a round support this many people. |
| `growth_percent` | 25 | A center closes this much of the gap to its target in a round. |
| `town_size`, `city_size` | 1,000 and 5,000 | Those tiers begin at these sizes. |
| `mover_percent` | none | This much of each starting size, from 0 to 99 percent, is free to move. |

**Movers.** If you set `mover_percent`, sizes change only by moving, and people bring their demand with them. They move toward trade within their *district*, which is all the settlements that roads join, at any cost and whatever the ranges.

**Largest sizes.** If you give a settlement a `largest_size`, as for a walled town, it never grows past that. Movers that it can't hold go elsewhere.

[NOTES.md](NOTES.md) has the fine points of moving, rounding, ties and refusals.

## What is proved, and what is only tested
The proofs cover a `Region`, its events and its `report()`, for every map that `Region.new` accepts and every call that finishes.

- **Demand.** A round's demand is what you gave, scaled to the settlement's size if there are movers. Every unit goes to one center or is unserved, a center's trade is just the units that went to it, and a report accounts for them all. Shares are worked out in floats, so this also rests on a check of their rounding, which is made on every call. How many units each shop gets is only tested.
- **Reach.** Customers only visit open shops that roads lead to within range, and go unserved only if there are none. A trip costs what its cheapest route does.
- **Opening and closing.** A shop opens only when its expected trade meets the threshold, and that's what it would really get beside the shops that are open when it decides. It closes only after falling short for `patience` rounds in a row, and only if it expects to again. That shops do open and close when they should, and in what order, is only tested.
- **Growth.** Without movers, each round takes a center toward its target and not past it, and it's never smaller than it started. The size of the step is only tested.
- **Moving.** With movers, each district always has just the people that its settlements started with. A settlement gains people only after a round in which it had trade, and keeps those who aren't free to move. A round's count of people moved is the sum of the losses. That anyone does move, how many and where to, is only tested.
- **Largest sizes.** No settlement is ever larger than its largest size.
- **Events.** Each opening or closing has one event, and there are no others. An opening gives its true expected trade. `run` returns the events of all its rounds, and stops early only if `is_settled`. That `is_settled` is true just when nothing more would change is only tested.
- **Reports.** Each settlement is listed once, largest first, with its own figures and shops. If it visits larger places, its market town is the one that it visits most, and it's in that town's catchment alone. Ties are only tested, as is having no market town otherwise.
- **Roads.** `add_road` adds just that road, and the region then isn't settled. It refuses only an unknown name, and then changes nothing. No call changes your settlements, services or rules.

**What `try_road` returns is only tested,** though it can't change the region. So are printed text, the methods that read a report or a comparison, which maps are refused and why, and speed. It's also only tested that calls don't panic, and that they finish, which is proved just for finding routes and sharing out movers.

The tests include generated maps that are compared round by round with a plain version of the rules, and a map of 2,500 settlements with amounts near the largest allowed.

## Limits
- Sizes, demands and costs are whole numbers up to 2^32 - 1, and a size is at least 1. A number outside its range is a panic, so check outside data with `Amount.of(n)`, `PositiveAmount.of(n)` or `MoverPercent.of(n)`.
- Count demand in small units, such as loaves and not cartloads, since each settlement rounds by itself. 100 hamlets that each want one unit, between towns of 510 and 490, send all 100 to the larger.
- Some maps never settle. An odd unit may go back and forth, or a shop may keep opening and closing. A very long `patience` also keeps a map from settling, for as long as a failing shop stays open.
- Give every service a range on a map of more than a few hundred settlements. Without ranges, memory grows with the square of their number and time with its cube, so 100 rounds of four services take about 3 s for 400 and nearly 4 minutes for 1,600. With ranges, the countryside example takes about 20 s for 10,000.
- Each `add_road` or `try_road` finds all the routes again, so give `Region.new` the roads that you already know.

## How the code is laid out
| Where | What's there |
|-|-|
| markettowns.stet | It has `Region` and every public type. Start here. |
| model/ | It has a module for each job. `inputs` and `checks` take the map in, and `land`, `routes`, `travel` and `districts` hold it. `growth` and `moving` change sizes. `market`, `competition`, `pull` and `shares` play a service's round. `news`, `towns`, `report` and `comparison` tell what happened. |
| model/printing/ | It turns reports and comparisons into text. |
| model/terms/ | It defines the terms that claims use, in a file named for their module. Read these to see just what's proved. |
| model/proofs/ | It has the lemmas, filed the same way. Only the prover needs them. |
| tests/ | It has the tests of what a user sees, by subject, and the helpers and maps that they share. A module's own tests are beside it in model/. |
| test/ | It has two scripts that play large maps and time them. `stet test --scripts` looks for scripts under this name, and runs them as built programs, which is why they aren't in tests/. |
| proofs/ | `stet prove` saves its longer searches here. |

To check a change, run `stet prove --thorough` and then `stet test --thorough --scripts`.

// What a user sees in a printed report or comparison.

import markettowns {
  Comparison, Region, Report, Road, Rules, Service, Settlement, Shift, Shop, Shortage, Town,
}
import /model/comparison { compare }
import ./helpers { settle }
import ./maps { ash_to_elm, baker, bridge, first_map, pair, pair_and_oak, two_banks, valley }
import ./towns { bakery, report_of, village }

test "the README's example" {
  var region = first_map()
  region.run(max_rounds: 100)
  effect = region.try_road(Road { from: "Elm", to: "Oak", cost: 2 }, max_rounds: 100)
  expect effect.people_moved() == 0
  expect "{region.report()}\n\n{effect}" == """
    After 15 rounds (settled)
    Rank  Name  Tier     Size  Unserved  Services  Catchment
       1  Ash   village   905       500  baker     Elm
       2  Oak   village   480       400  baker
       3  Elm   village   354       300  baker

    Without the road, after 15 rounds (settled): 1200 unserved a round
    With the road, after 33 rounds (settled): 0 unserved a round
    Name  Size         Rank  Tier             Unserved  Services     Market town  Catchment
    Ash   905 -> 1147  1     village -> town  500 -> 0  +bookbinder               +Oak
    Oak   480          2     village          400 -> 0               +Ash
    Elm   354 -> 352   3     village          300 -> 0
    """
}

test "a report and a comparison with movers" {
  var region = pair_and_oak()
  region.run(max_rounds: 100)
  effect = region.try_road(Road { from: "Elm", to: "Oak", cost: 40 }, max_rounds: 100)
  expect "{region.report()}\n\n{effect}" == """
    After 15 rounds (settled)
    Rank  Name  Tier     Size  Moved  Unserved  Services  Catchment
       1  Ash   village   900   +100         0  baker     Elm
       2  Oak   village   300              300
       3  Elm   village   100   -100         0

    Without the road, after 15 rounds (settled): 300 unserved a round
    With the road, after 30 rounds (settled): 150 unserved a round
    People moved by the road: 150
    Name  Size         Rank  Tier             Unserved    Services  Market town  Catchment
    Ash   900 -> 1050  1     village -> town  0
    Oak   300 -> 150   2     village          300 -> 150
    """
}

test "a report gives sizes, ranks and catchment areas" {
  var region = valley(Rules { town_size: 200 })
  region.run(100)
  expect "{region.report()}" == """
    After 14 rounds (settled)
    Rank  Name  Tier     Size  Unserved  Services           Catchment
       1  Elm   town      200         0  baker, bookbinder  Ash, Oak
       2  Ash   village   120         0  baker
       2  Oak   village   120         0  baker
    """
}

test "with movers, a report shows each gain and loss" {
  var region = pair([baker], Rules { mover_percent: 50, people_per_100_trade: each(0, 20, 5_000) })
  report = settle(edit region)
  expect "{report}" == """
    After 15 rounds (settled)
    Rank  Name  Tier     Size  Moved  Unserved  Services  Catchment
       1  Ash   village   900   +100         0  baker     Elm
       2  Elm   village   100   -100         0
    """
}

test "Moved is printed even at 0 percent, and is blank for no gain or loss" {
  report = pair([baker], Rules { mover_percent: each(0, 50) }).report()
  expect "{report}" == """
    After 0 rounds (still changing)
    Rank  Name  Tier     Size  Moved  Unserved  Services  Catchment
       1  Ash   village   800              800
       2  Elm   village   200              200
    """
}

test "a comparison has a row for each shift" {
  var region = two_banks()
  region.run(100)
  effect = region.try_road(bridge, 100)
  expect "{effect}".lines()[2..] == [
    "Name  Size         Rank  Tier             Unserved  Services  Market town  Catchment",
    "Ash   925 -> 1000  1     village -> town  100 -> 0  +mint                  +Oak",
    "Oak   125 -> 100   2     village          100 -> 0  -smith    +Ash",
  ]
  expect "{effect}".lines()[1].ends_with("(settled): 20 unserved a round")
}

test "a comparison with no shifts says so" {
  effect = valley().try_road(Road { from: "Ash", to: "Oak", cost: 4 }, each(0, 3, 100))
  expect "{effect}".ends_with("No settlement shifts.")
}

test "the people moved by a road are printed even with no shifts" {
  effect = pair([baker]).try_road(ash_to_elm, each(0, 3, 100))
  expect "{effect}".lines()[2..] == ["People moved by the road: 0", "No settlement shifts."]
}

// The rows of a comparison without movers, which come after its two lines and its headings.
fn rows_of(effect: Comparison) -> List<Text> { "{effect}".lines()[3..].map(line => "{line}") }

// One settlement's row, without the padding between its columns.
fn row_of(effect: Comparison, name: Str) -> Text {
  row = rows_of(effect).first_where(each => each.starts_with(name)) else panic("it shifted")
  row.words().list().join(" ")
}

// Nobody grows here, so a road only changes where Yew shops.
fn still_country(services: [Service]) -> Region {
  settlements = [
    Settlement { name: "Ash", size: 900, demand: 100 },
    Settlement { name: "Oak", size: 100, demand: 100 },
    Settlement { name: "Yew", size: 50, demand: 10 },
  ]
  roads = [Road { from: "Yew", to: "Oak", cost: 1 }]
  var region = Region.new(settlements, roads, services, Rules { people_per_100_trade: 0 })
  region.run(100)
  region
}

test "a comparison shows a change of market town" {
  region = still_country([Service { name: "smith", threshold: 50, range: 1 }])
  effect = region.try_road(Road { from: "Yew", to: "Ash", cost: 1 }, 100)
  expect row_of(effect, "Yew") == "Yew 50 3 village 0 +Ash, -Oak"
}

test "a comparison shows that one service came within reach and another left it" {
  smith = Service { name: "smith", threshold: 100, range: 1 }
  effect = still_country([smith, Service { name: "mint", threshold: 200 }]).try_road(bridge, 100)
  expect row_of(effect, "Yew") == "Yew 50 3 village mint 10 -> smith 10 +Ash, -Oak"
}

test "a wide catchment doesn't widen the other rows" {
  hamlets = List.filled_by(2_500, at => "H{at}")
  settlements = [
    Settlement { name: "Town", size: 5_000, demand: 1_000 },
    Settlement { name: "Gate", size: 100, demand: 0 },
  ] + hamlets.map(name => Settlement { name, size: 100, demand: 1 })
  roads = hamlets.map(from => Road { from, to: "Gate", cost: 6 })
  var region =
    Region.new(settlements, roads, [Service { name: "baker", threshold: 1_000, range: 11 }])
  region.play_round()

  effect = region.try_road(Road { from: "Town", to: "Gate", cost: 5 }, 1)
  expect "{effect}".size < 300_000

  for (center, sign) in [("Town", "+"), ("Gate", "-")] {
    expect row_of(effect, center).ends_with(hamlets.map(name => "{sign}{name}").join(", "))
  }

  expect rows_of(effect)
      .count(row => row.starts_with("H") and row.size < 100 and row.ends_with("+Town, -Gate"))
    == 2_500
}

test "a market town that's named none is printed like any other" {
  settlements = [
    Settlement { name: "none", size: 800, demand: 500 },
    Settlement { name: "Elm", size: 100, demand: 100 },
  ]
  var region = Region.new(settlements, [], [Service { name: "baker", threshold: 200, range: 3 }])
  region.run(100)
  expect region.is_settled

  expect rows_of(region.try_road(Road { from: "none", to: "Elm", cost: 3 }, 100)) == [
    "none  900 -> 920  1     village  0                                +Elm",
    "Elm   100         2     village  100 -> 0            +none",
  ]
}

test "a row shows a change in every column" {
  before = Town {
    ..village("Ash"),
    shops: [bakery, Shop { ..bakery, service: "draper" }],
    catchment: ["Elm", "Fir", "Yew"],
  }

  after = Town {
    ..village("Ash", 1_200),
    rank: 1,
    tier: :town,
    shops: [bakery, Shop { ..bakery, service: "smith" }],
    unserved: [],
    market_town: none,
    catchment: ["Elm", "Oak"],
  }

  effect = compare(report_of([before]), Report { round: 1, is_settled: false, towns: [after] })
  expect "{effect}" == """
    Without the road, after 9 rounds (settled): 5 unserved a round
    With the road, after 1 round (still changing): 0 unserved a round
    Name  Size         Rank    Tier             Unserved  Services         Market town  Catchment
    Ash   100 -> 1200  2 -> 1  village -> town  5 -> 0    +smith, -draper  -Oak         +Oak, -Fir, -Yew
    """
}

type Few = Int where 0 <= it <= 2

// What can differ about a town, with few enough values that two towns often share one.
data Sketch {
  size: Few,
  rank: Few,
  has_shops: [Bool; 2],
  unserved: [Few; 2],
  market_town: Few?,
  is_in_catchment: [Bool; 2],
}

// Names that could be mistaken for having no name there.
const odd_names = ["none", "", "-"]

fn Sketch.town(self) -> Town {
  Town {
    ..village("Ash", @size),
    rank: @rank,
    shops: [0, 1].filter(at => @has_shops[at]).map(at => Shop { ..bakery, service: odd_names[at] }),
    unserved: [0, 1]
      .filter(at => @unserved[at] > 0)
      .map(at => Shortage { service: odd_names[at], units: @unserved[at] }),
    market_town: @market_town.map(at => "{odd_names[at]}"),
    catchment: [0, 1].filter(at => @is_in_catchment[at]).map(at => "{odd_names[at]}"),
  }
}

// The table of a comparison that lists this one shift.
fn printed(before: Town, after: Town) -> Text {
  shift = Shift { name: before.name, without_road: before, with_road: after }
  "{Comparison { without_road: report_of([]), with_road: report_of([]), shifts: [shift] }}"
}

test "whatever makes a shift can be seen in its row" (sketch: Sketch, other: Sketch) {
  before = sketch.town()
  after = each(
    other,
    Sketch { ..sketch, size: other.size },
    Sketch { ..sketch, rank: other.rank },
    Sketch { ..sketch, has_shops: other.has_shops },
    Sketch { ..sketch, unserved: other.unserved },
    Sketch { ..sketch, market_town: other.market_town },
    Sketch { ..sketch, is_in_catchment: other.is_in_catchment },
  ).town()

  is_shift = not compare(report_of([before]), report_of([after])).shifts.is_empty()
  expect is_shift == (printed(before, after) != printed(before, before))
  expect is_shift == (printed(before, after) != printed(after, after))

  // The row also shows which way the change went.
  expect is_shift == (printed(before, after) != printed(after, before))
}

// The lines of a comparison in which Ash gains this catchment, beside one other shift.
fn lines_beside(shift: (Sketch, Sketch), catchment: [Text]) -> List<Text> {
  ash = Town { ..village("Ash"), catchment: [] }
  shifts: List<Shift> = [
    Shift { name: "Ash", without_road: ash, with_road: Town { ..ash, catchment } },
    Shift { name: "Elm", without_road: shift.0.town(), with_road: shift.1.town() },
  ]

  effect = Comparison { without_road: report_of([]), with_road: report_of([]), shifts }
  "{effect}".lines().map(line => "{line}")
}

test "a catchment takes up no room on any other line" (shift: (Sketch, Sketch), names: List<Text>) {
  expect lines_beside(shift, names).filter(line => not line.starts_with("Ash"))
    == lines_beside(shift, []).filter(line => not line.starts_with("Ash"))
}

test "no line ends in a space, even if a name does" (shift: (Sketch, Sketch), name: Text) {
  expect not lines_beside(shift, [name + each("", " ")]).any(line => line.ends_with(" "))
}

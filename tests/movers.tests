// Follows small maps whose people are free to move, as a user would see them.

import markettowns {
  Amount, Demand, PositiveAmount, Problem, Region, Report, Road, Rules, Service, Settlement,
}
import ./helpers { play, play_for_sizes, settle, sizes }
import ./maps { ash_to_elm, baker, elm_to_oak, half_move, pair, pair_and_oak, place }

fn demands(report: Report, service: Str) -> List<Amount?> {
  report.towns.sorted_by(town => town.name).map(town => town.demand_for(service))
}

test "a village feeds a town" {
  var region = pair([baker], Rules { ..half_move, people_per_100_trade: each(0, 20, 5_000) })
  expect play(edit region) == ["round 1: Ash's baker opens, expecting 1000"]
  expect sizes(region.report()) == [800, 200] and region.report().people_moved == 0
  expect play_for_sizes(edit region) == [825, 175] and region.report().people_moved == 25
  expect demands(region.report(), "baker") == [825, 175]
  expect play_for_sizes(edit region) == [844, 156] and region.report().people_moved == 19
  expect demands(region.report(), "baker") == [844, 156]

  report = settle(edit region)
  expect report.round == 15 and sizes(report) == [900, 100]
  expect report.towns.map(town => town.moved) == [100, -100]
  expect "{report}" == """
    After 15 rounds (settled)
    Rank  Name  Tier     Size  Moved  Unserved  Services  Catchment
       1  Ash   village   900   +100         0  baker     Elm
       2  Elm   village   100   -100         0
    """
}

test "before any round, a report has the demand that was given, and Moved is blank" {
  report = pair([baker], Rules { mover_percent: each(0, 50) }).report()
  expect report.towns[1].demand == [Demand { service: "baker", units: 200 }]
  expect demands(report, "smith") == [none, none] and report.people_moved == 0
  expect "{report}" == """
    After 0 rounds (still changing)
    Rank  Name  Tier     Size  Moved  Unserved  Services  Catchment
       1  Ash   village   800              800
       2  Elm   village   200              200
    """
}

test "without the rule, growth isn't reported as moving, and demand stays as it was given" {
  var region = pair([baker], Rules {})
  expect play_for_sizes(edit region) == [800, 200] and play_for_sizes(edit region) == [850, 200]

  report = region.report()
  expect report.people_moved == 0 and report.towns.all(town => town.moved == 0)
  expect demands(report, "baker") == [800, 200]
}

test "a village loses its baker" {
  var region = pair([
    Service { name: "baker", threshold: 180, range: 0 },
    Service { name: "smith", threshold: 600 },
  ])
  expect play(edit region) == [
    "round 1: Ash's baker opens, expecting 800",
    "round 1: Elm's baker opens, expecting 200",
    "round 1: Ash's smith opens, expecting 1000",
  ]
  for size in [187, 177, 168, 161] {
    expect play(edit region).is_empty() and sizes(region.report())[1] == size
  }

  expect play(edit region) == ["round 6: Elm's baker closes"]
  expect sizes(region.report())[1] == 155 and region.report().unserved() == 155

  report = settle(edit region)
  expect report.round == 18 and sizes(report) == [900, 100] and report.unserved() == 100
}

test "half a unit of demand rounds up" {
  settlements = [("Ash", 800, 4), ("Elm", 200, 1)].map(((name, size, units)) => {
    Settlement { ..place(name, size), demand_by_service: Map.of_pairs([("bookbinder", units)]) }
  })

  services = [baker, Service { name: "bookbinder", threshold: 4 }]
  rules = Rules { ..half_move, growth_percent: 100 }
  var region = Region.new(settlements, [ash_to_elm], services, rules)
  expect play(edit region).has("round 1: Ash's bookbinder opens, expecting 5")
  expect play_for_sizes(edit region) == [900, 100] and region.report().people_moved == 100
  expect demands(region.report(), "bookbinder") == [5, 1]
  expect region.report().town("Ash")?.shop("bookbinder")?.trade == 6
}

test "trying a road plays both futures with moving, and says how many it moves" {
  var region = pair_and_oak()
  report = settle(edit region)
  effect = region.try_road(elm_to_oak, 100)
  expect sizes(effect.with_road) == [1_050, 100, 150] and effect.people_moved() == 150
  expect effect.without_road == report and region.report() == report
  expect "{effect}" == """
    Without the road, after 15 rounds (settled): 300 unserved a round
    With the road, after 30 rounds (settled): 150 unserved a round
    People moved by the road: 150
    Name  Size         Rank  Tier             Unserved    Services  Market town  Catchment
    Ash   900 -> 1050  1     village -> town  0
    Oak   300 -> 150   2     village          300 -> 150
    """
}

test "people who would have moved anyway aren't put down to a road" {
  effect = pair([baker]).try_road(ash_to_elm, each(0, 3, 100))
  expect "{effect}".lines()[2..] == ["People moved by the road: 0", "No settlement shifts."]
}

test "a road that's built joins two districts from the next round" {
  var region = pair_and_oak()
  report = settle(edit region)
  expect report.round == 15 and sizes(report) == [900, 100, 300]

  region.add_road(elm_to_oak)
  expect region.report() == Report { ..report, is_settled: false }
  expect play_for_sizes(edit region) == [938, 100, 262]
  expect region.round == 16 and region.report().people_moved == 38
}

test "ties go to the settlement that was given earlier" {
  settlements = [place("Ash", 100), place("Elm", 100), place("Oak", 10)]
  roads = each(["Ash", "Elm"], ["Elm", "Ash"]).map(to => Road { from: "Oak", to, cost: 5 })
  services = [Service { name: "baker", threshold: 50, range: 0 }]
  var region = Region.new(settlements, roads, services, half_move)
  region.play_round()
  for expected in [[101, 101, 8], [102, 101, 7], [103, 101, 6], [103, 102, 5]] {
    expect not region.is_settled
    expect play_for_sizes(edit region) == expected.map(size => Size(size))
  }

  expect region.is_settled
}

// The round after which the pair and a hamlet are settled, and their sizes.
fn settled_with(mover_percent: Int) -> (Size, List<Size>) {
  settlements = [place("Ash", 800), place("Elm", 200), place("Oak", 1)]
  roads = [ash_to_elm, Road { from: "Oak", to: "Ash", cost: 3 }]
  var region = Region.new(settlements, roads, [baker], Rules { mover_percent })
  report = settle(edit region)
  (report.round, sizes(report))
}

test settled_with {
  99 => (17, [998, 2, 1])
  0  => (2, [800, 200, 1])
}

test "a map with no settlements, or no services, settles at once" {
  var region = each(Region.new([], [], [baker], half_move), pair([]))
  before = region.report()
  after = settle(edit region)
  expect after.round == 1 and after.towns == before.towns
}

// Ash would have three people if both of Elm's movers lived there.
fn crowded(ash: Settlement, rules: Rules = half_move) -> Region {
  Region.new([ash, Settlement { name: "Elm", size: 4, demand: 0 }], [], [baker], rules)
}

test "a map is refused if all its movers could take one demand past 2^32 - 1" {
  fits = Settlement { name: "Ash", size: 1, demand: 1_431_655_765 }
  too_much = Settlement { ..fits, demand: 1_431_655_766 }
  expect crowded(fits) succeeds
  expect crowded(too_much) fails :too_much_demand_with_movers("Ash", "baker")
  expect crowded(each(fits, too_much), Rules {}) succeeds
}

test "a map that's just within the limit can be played up to it" {
  var region = crowded(Settlement { name: "Ash", size: 1, demand: 1_431_655_765 })
  region.play_round()
  region.add_road(ash_to_elm)
  report = settle(edit region)

  // The road also brings Elm enough of Ash's trade for a baker.
  expect sizes(report) == [3, 2]
  expect report.towns.sum(town => Int(town.shops[0].trade)) == 0xffff_ffff
}

test "the limit is on the demand for each service, and not on a default that none uses" {
  ash = Settlement { name: "Ash", size: 1, demand: 0xffff_ffff }
  expect crowded(Settlement { ..ash, demand_by_service: Map.of_pairs([("baker", 1)]) }) succeeds

  demand_by_service: Map<Text, Amount> = Map.of_pairs([("baker", 1_431_655_766)])
  hungry = Settlement { ..ash, demand: 0, demand_by_service }
  expect crowded(hungry) fails :too_much_demand_with_movers("Ash", "baker")
}

test "the limit counts a settlement's own movers once, and is on the rounded demand" {
  // These would grow by 2/11 and 2/12, to 2^32 - 1 and 3/11, and to 2^32 - 1 and a half.
  expect crowded(Settlement { name: "Ash", size: 11, demand: 3_634_203_096 }) succeeds

  too_much = Settlement { name: "Ash", size: 12, demand: 3_681_400_539 }
  expect crowded(too_much) fails :too_much_demand_with_movers("Ash", "baker")
}

test "a demand that would pass 2^63 is refused too" {
  ash = Settlement { name: "Ash", size: 1, demand: 0xffff_ffff }
  elm = Settlement { name: "Elm", size: 0xffff_ffff, demand: 0 }
  rules = Rules { mover_percent: 99 }
  expect Region.new([ash, elm], [], [baker], rules) fails :too_much_demand_with_movers(
    "Ash",
    "baker",
  )
}

// With every mover on the map, Inn or Mill would have 500,001 people.
fn city_and_inn(smith_units: Amount, others: [Settlement]) -> Region {
  demand_by_service: Map<Text, Amount> = Map.of_pairs([("smith", smith_units)])
  inn = Settlement { name: "Inn", size: 1, demand: 0, demand_by_service, largest_size: 1 }
  services = ["baker", "smith"].map(name => Service { name, threshold: 200 })
  Region.new([place("City", 1_000_000), inn] + others, [], services, half_move)
}

fn refusal_of(start: fn() -> Region fails Problem) -> Text? {
  _ = start() catch problem { return "{problem}" }
  none
}

test "the movers' limit names the first settlement that passes it, and its first such service" {
  mill = Settlement { name: "Mill", size: 1, demand: 9_000 }
  expect refusal_of(() => city_and_inn(8_590, [mill]))
    == "movers could take Inn's demand for smith past 2^32 - 1"
  expect refusal_of(() => city_and_inn(8_589, [mill]))
    == "movers could take Mill's demand for baker past 2^32 - 1"
  expect city_and_inn(8_589, []) succeeds

  // A program can read both names without the text.
  expect city_and_inn(8_590, [mill]) fails :too_much_demand_with_movers("Inn", "smith")
}

fn refusal_of_hungry_map(people_per_100_trade: Amount, largest_size: PositiveAmount?) -> Text? {
  settlements = [
    Settlement { name: "Ash", size: 2, demand: 0xffff_ffff, largest_size },
    Settlement { name: "Elm", size: 400, demand: 0 },
  ]
  rules = Rules { ..half_move, people_per_100_trade }
  refusal_of(() => Region.new(settlements, [], [Service { ..baker, threshold: 200 }], rules))
}

test "a map is refused first for a largest size, then for 2^56, and then for the movers' limit" {
  expect refusal_of_hungry_map(each(20, 0xffff_ffff), 1) == "Ash starts above its largest size"
  expect refusal_of_hungry_map(0xffff_ffff, none)
    == "this much demand could take a center's trade or size past 2^56"
  expect refusal_of_hungry_map(20, none) == "movers could take Ash's demand for baker past 2^32 - 1"
}

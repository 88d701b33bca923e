// Follows small maps whose people are free to move, as a user would see them.

import markettowns { Amount, Demand, Region, Report, Road, Rules, Service, Settlement }
import ./helpers { play, play_for_sizes, settle, sizes }
import ./maps { ash_to_elm, baker, elm_to_oak, half_move, pair, pair_and_oak, place }

fn demands(report: Report, service: Str) -> List<Amount?> {
  report.towns.sorted_by(town => town.name).map(town => town.demand_for(service))
}

test "a village feeds a town" {
  var region = pair([baker], Rules { ..half_move, people_per_100_trade: each(0, 20, 5_000) })
  expect play(edit region) == ["round 1: Ash's baker opens, expecting 1000"]
  expect sizes(region.report()) == [800, 200] and region.report().people_moved == 0
  expect play_for_sizes(edit region) == [825, 175] and region.report().people_moved == 25
  expect demands(region.report(), "baker") == [825, 175]
  expect play_for_sizes(edit region) == [844, 156] and region.report().people_moved == 19
  expect demands(region.report(), "baker") == [844, 156]

  report = settle(edit region)
  expect report.round == 15 and sizes(report) == [900, 100]
  expect report.towns.map(town => town.moved) == [100, -100]
}

test "before any round, a report has the demand that was given" {
  report = pair([baker], Rules { mover_percent: each(0, 50) }).report()
  expect report.towns[1].demand == [Demand { service: "baker", units: 200 }]
  expect demands(report, "smith") == [none, none] and report.people_moved == 0
}

test "without the rule, growth isn't reported as moving, and demand stays as it was given" {
  var region = pair([baker], Rules {})
  expect play_for_sizes(edit region) == [800, 200] and play_for_sizes(edit region) == [850, 200]

  report = region.report()
  expect report.people_moved == 0 and report.towns.all(town => town.moved == 0)
  expect demands(report, "baker") == [800, 200]
}

test "a village loses its baker" {
  var region = pair([
    Service { name: "baker", threshold: 180, range: 0 },
    Service { name: "smith", threshold: 600 },
  ])
  expect play(edit region) == [
    "round 1: Ash's baker opens, expecting 800",
    "round 1: Elm's baker opens, expecting 200",
    "round 1: Ash's smith opens, expecting 1000",
  ]
  for size in [187, 177, 168, 161] {
    expect play(edit region).is_empty() and sizes(region.report())[1] == size
  }

  expect play(edit region) == ["round 6: Elm's baker closes"]
  expect sizes(region.report())[1] == 155 and region.report().unserved() == 155

  report = settle(edit region)
  expect report.round == 18 and sizes(report) == [900, 100] and report.unserved() == 100
}

test "half a unit of demand rounds up" {
  settlements = [("Ash", 800, 4), ("Elm", 200, 1)].map(((name, size, units)) => {
    Settlement { ..place(name, size), demand_by_service: Map.of_pairs([("bookbinder", units)]) }
  })

  services = [baker, Service { name: "bookbinder", threshold: 4 }]
  rules = Rules { ..half_move, growth_percent: 100 }
  var region = Region.new(settlements, [ash_to_elm], services, rules)
  expect play(edit region).has("round 1: Ash's bookbinder opens, expecting 5")
  expect play_for_sizes(edit region) == [900, 100] and region.report().people_moved == 100
  expect demands(region.report(), "bookbinder") == [5, 1]
  expect region.report().town("Ash")?.shop("bookbinder")?.trade == 6
}

test "trying a road plays both futures with moving, and says how many it moves" {
  var region = pair_and_oak()
  report = settle(edit region)
  effect = region.try_road(elm_to_oak, 100)
  expect sizes(effect.with_road) == [1_050, 100, 150] and effect.people_moved() == 150
  expect effect.without_road == report and region.report() == report
}

test "people who would have moved anyway aren't put down to a road" {
  effect = pair([baker]).try_road(ash_to_elm, each(0, 3, 100))
  expect effect.shifts.is_empty() and effect.people_moved() == 0
}

test "a road that's built joins two districts from the next round" {
  var region = pair_and_oak()
  report = settle(edit region)
  expect report.round == 15 and sizes(report) == [900, 100, 300]

  region.add_road(elm_to_oak)
  expect region.report() == Report { ..report, is_settled: false }
  expect play_for_sizes(edit region) == [938, 100, 262]
  expect region.round == 16 and region.report().people_moved == 38
}

test "ties go to the settlement that was given earlier" {
  settlements = [place("Ash", 100), place("Elm", 100), place("Oak", 10)]
  roads = each(["Ash", "Elm"], ["Elm", "Ash"]).map(to => Road { from: "Oak", to, cost: 5 })
  services = [Service { name: "baker", threshold: 50, range: 0 }]
  var region = Region.new(settlements, roads, services, half_move)
  region.play_round()
  for expected in [[101, 101, 8], [102, 101, 7], [103, 101, 6], [103, 102, 5]] {
    expect not region.is_settled
    expect play_for_sizes(edit region) == expected.map(size => Size(size))
  }

  expect region.is_settled
}

// The round after which the pair and a hamlet are settled, and their sizes.
fn settled_with(mover_percent: Int) -> (Size, List<Size>) {
  settlements = [place("Ash", 800), place("Elm", 200), place("Oak", 1)]
  roads = [ash_to_elm, Road { from: "Oak", to: "Ash", cost: 3 }]
  var region = Region.new(settlements, roads, [baker], Rules { mover_percent })
  report = settle(edit region)
  (report.round, sizes(report))
}

test settled_with {
  99 => (17, [998, 2, 1])
  0  => (2, [800, 200, 1])
}

test "a map with no settlements, or no services, settles at once" {
  var region = each(Region.new([], [], [baker], half_move), pair([]))
  before = region.report()
  after = settle(edit region)
  expect after.round == 1 and after.towns == before.towns
}

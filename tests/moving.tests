// How people move, and where they go when a settlement is full.

import markettowns { Amount, Percent, PositiveAmount, Region, Road, Rules, Service, Settlement }
import ./helpers { demands, play, play_for_sizes, settle, sizes }
import ./maps { ash_to_elm, baker, half_move, pair, place }

test "a village feeds a town" {
  var region = pair([baker], Rules { ..half_move, people_per_100_trade: each(0, 20, 5_000) })
  expect play(edit region) == ["round 1: Ash's baker opens, expecting 1000"]
  expect sizes(region.report()) == [800, 200] and region.report().people_moved == 0
  expect play_for_sizes(edit region) == [825, 175] and region.report().people_moved == 25
  expect demands(region.report(), "baker") == [825, 175]
  expect play_for_sizes(edit region) == [844, 156] and region.report().people_moved == 19
  expect demands(region.report(), "baker") == [844, 156]

  report = settle(edit region)
  expect report.round == 15 and sizes(report) == [900, 100]
  expect report.towns.map(town => town.moved) == [100, -100]
}

test "a village loses its baker" {
  var region = pair([
    Service { name: "baker", threshold: 180, range: 0 },
    Service { name: "smith", threshold: 600 },
  ])
  expect play(edit region) == [
    "round 1: Ash's baker opens, expecting 800",
    "round 1: Elm's baker opens, expecting 200",
    "round 1: Ash's smith opens, expecting 1000",
  ]
  for size in [187, 177, 168, 161] {
    expect play(edit region).is_empty() and sizes(region.report())[1] == size
  }

  expect play(edit region) == ["round 6: Elm's baker closes"]
  expect sizes(region.report())[1] == 155 and region.report().unserved() == 155

  report = settle(edit region)
  expect report.round == 18 and sizes(report) == [900, 100] and report.unserved() == 100
}

test "half a unit of demand rounds up" {
  settlements = [("Ash", 800, 4), ("Elm", 200, 1)].map(((name, size, units)) => {
    Settlement { ..place(name, size), demand_by_service: Map.of_pairs([("bookbinder", units)]) }
  })

  services = [baker, Service { name: "bookbinder", threshold: 4 }]
  rules = Rules { ..half_move, growth_percent: 100 }
  var region = Region.new(settlements, [ash_to_elm], services, rules)
  expect play(edit region).has("round 1: Ash's bookbinder opens, expecting 5")
  expect play_for_sizes(edit region) == [900, 100] and region.report().people_moved == 100
  expect demands(region.report(), "bookbinder") == [5, 1]
  expect region.report().town("Ash")?.shop("bookbinder")?.trade == 6
}

test "ties go to the settlement that was given earlier" {
  settlements = [place("Ash", 100), place("Elm", 100), place("Oak", 10)]
  roads = each(["Ash", "Elm"], ["Elm", "Ash"]).map(to => Road { from: "Oak", to, cost: 5 })
  services = [Service { name: "baker", threshold: 50, range: 0 }]
  var region = Region.new(settlements, roads, services, half_move)
  region.play_round()
  for expected in [[101, 101, 8], [102, 101, 7], [103, 101, 6], [103, 102, 5]] {
    expect not region.is_settled
    expect play_for_sizes(edit region) == expected.map(size => Size(size))
  }

  expect region.is_settled
}

// The round after which the pair and a hamlet are settled, and their sizes.
fn settled_with(mover_percent: Int) -> (Size, List<Size>) {
  settlements = [place("Ash", 800), place("Elm", 200), place("Oak", 1)]
  roads = [ash_to_elm, Road { from: "Oak", to: "Ash", cost: 3 }]
  var region = Region.new(settlements, roads, [baker], Rules { mover_percent })
  report = settle(edit region)
  (report.round, sizes(report))
}

test settled_with {
  99 => (17, [998, 2, 1])
  0  => (2, [800, 200, 1])
}

// Ash, Elm, Fir and Oak along one road, with these largest sizes. All but Oak open a baker.
fn row(at_most: [PositiveAmount?], growth_percent: Percent = 25) -> Region {
  names = ["Ash", "Elm", "Fir", "Oak"]
  starts = [800, 400, 300, 200]
  settlements = List.filled_by(4, at => {
    Settlement { name: names[at], size: starts[at], demand: starts[at], largest_size: at_most[at] }
  })

  roads = List.filled_by(3, at => Road { from: names[at], to: names[at + 1], cost: 3 })
  services = [Service { name: "baker", threshold: 250, range: 0 }]
  Region.new(settlements, roads, services, Rules { mover_percent: 50, growth_percent })
}

test "movers go to the other towns" {
  var region = row([820, none, none, none])
  expect region.play_round().map(event => "{event}") == [
    "round 1: Ash's baker opens, expecting 800",
    "round 1: Elm's baker opens, expecting 400",
    "round 1: Fir's baker opens, expecting 300",
  ]
  expect play_for_sizes(edit region) == [805, 412, 308, 175]
  expect sizes(settle(edit region)) == [820, 446, 334, 100] and region.round == 15
}

test "a second town fills" {
  var region = row([820, 440, none, none])
  region.play_round()
  expect play_for_sizes(edit region) == [805, 410, 310, 175]
  expect sizes(settle(edit region)) == [820, 440, 340, 100] and region.round == 15

  var hasty = row([820, 440, none, none], growth_percent: 100)
  expect sizes(settle(edit hasty)) == [820, 440, 340, 100] and hasty.round == 2
}

test "a largest size that plays no part changes nothing" {
  var region = row([none, none, none, 200]), unlimited = row([none, none, none, none])
  for _ in 1..=15 {
    expect region.play_round() == unlimited.play_round() and region.report() == unlimited.report()
  }

  expect sizes(settle(edit region)) == [854, 426, 320, 100] and region.round == 15
}

test "when every town with trade is full, the other movers stay where they are" {
  var region = row([820, 410, 310, each(none, some(200))])
  region.play_round()
  expect play_for_sizes(edit region) == [805, 403, 302, 190]
  expect sizes(settle(edit region)) == [820, 410, 310, 160]
}

test "nobody moves if every settlement starts full" {
  var region = row([800, 400, 300, 200])
  expect sizes(settle(edit region)) == [800, 400, 300, 200]
    and region.round == 2
    and region.report().people_moved == 0
}

test "a settlement is over its room by even a fraction of a mover" {
  settlements = [
    Settlement { name: "Ash", size: 950, demand: 950 },
    Settlement { name: "Elm", size: 600, demand: 600 },
    Settlement { name: "Fir", size: 400, demand: 400, largest_size: 410 },
    Settlement { name: "Oak", size: 100, demand: 100 },
  ]
  roads = List.filled_by(3, at => Road {
    from: settlements[at].name,
    to: settlements[at + 1].name,
    cost: 3,
  })

  services = [Service { name: "baker", threshold: 250, range: 0 }]
  rules = Rules { mover_percent: 50, growth_percent: 100 }
  var region = Region.new(settlements, roads, services, rules)
  expect sizes(settle(edit region)) == [975, 615, 410, 50] and region.round == 2
}

// Only the hut can have both trade and room.
fn full_town_and_hut(hut_demand: Amount) -> Region {
  settlements = [
    Settlement { ..place("Ash", 1_000), largest_size: 1_000 },
    Settlement { name: "Elm", size: 1_000, demand: 0 },
    Settlement { name: "Hut", size: 10, demand: hut_demand },
  ]
  roads = [ash_to_elm, Road { from: "Elm", to: "Hut", cost: 3 }]
  services = [Service { name: "baker", threshold: 1, range: 0 }]
  Region.new(settlements, roads, services, Rules { mover_percent: 80 })
}

test "one unit of trade draws all the movers that a full town can't hold" {
  var region = full_town_and_hut(1)
  report = settle(edit region)
  expect report.round == 22 and sizes(report) == [1_000, 200, 810] and report.people_moved == 1

  var idle = full_town_and_hut(0)
  expect settle(edit idle).towns.all(town => town.moved == 0) and idle.round == 2
}

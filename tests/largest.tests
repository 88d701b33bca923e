// Follows small maps whose settlements have largest sizes, as a user would see them.

import markettowns { Percent, PositiveAmount, Region, Road, Rules, Service, Settlement }
import ./helpers { play_for_sizes, settle, sizes }
import ./maps { first_map }

test "a walled town takes its usual step toward its largest size" {
  var region = first_map(850)
  for size in [800, 813, 823, 830] { expect play_for_sizes(edit region)[0] == size }

  expect sizes(settle(edit region)) == [850, 354, 480] and region.round == 14
  expect region.report().town("Ash")?.shop("baker")?.trade == 526
}

test "a town that starts full never grows, and still trades" {
  var region = first_map(800)
  expect region.play_round().any(event => "{event}".starts_with("round 1: Ash's baker opens"))
  for _ in 2..=14 {
    expect not region.is_settled and sizes(region.report())[0] == 800
    region.play_round()
  }

  expect region.is_settled and sizes(region.report()) == [800, 355, 480]
}

test "trying a road keeps the largest sizes" {
  var region = first_map(999)
  expect sizes(settle(edit region)) == [905, 354, 480] and region.round == 15

  future = region.try_road(Road { from: "Elm", to: "Oak", cost: 2 }, 100).with_road
  expect future.is_settled and future.round == 30 and sizes(future) == [999, 353, 480]
  expect future.towns[0].tier == :village and future.towns[0].services() == ["baker", "bookbinder"]
}

test "the future without the road keeps them too" {
  effect = first_map(850).try_road(Road { from: "Elm", to: "Oak", cost: 2 }, 100)
  expect sizes(effect.without_road) == [850, 354, 480] and sizes(effect.with_road)[0] == 850
}

// Ash, Elm, Fir and Oak along one road, with these largest sizes. All but Oak open a baker.
fn row(at_most: [PositiveAmount?], growth_percent: Percent = 25) -> Region {
  names = ["Ash", "Elm", "Fir", "Oak"]
  starts = [800, 400, 300, 200]
  settlements = List.filled_by(4, at => {
    Settlement { name: names[at], size: starts[at], demand: starts[at], largest_size: at_most[at] }
  })

  roads = List.filled_by(3, at => Road { from: names[at], to: names[at + 1], cost: 3 })
  services = [Service { name: "baker", threshold: 250, range: 0 }]
  Region.new(settlements, roads, services, Rules { mover_percent: 50, growth_percent })
}

test "movers go to the other towns" {
  var region = row([820, none, none, none])
  expect region.play_round().map(event => "{event}") == [
    "round 1: Ash's baker opens, expecting 800",
    "round 1: Elm's baker opens, expecting 400",
    "round 1: Fir's baker opens, expecting 300",
  ]
  expect play_for_sizes(edit region) == [805, 412, 308, 175]
  expect sizes(settle(edit region)) == [820, 446, 334, 100] and region.round == 15
}

test "a second town fills" {
  var region = row([820, 440, none, none])
  region.play_round()
  expect play_for_sizes(edit region) == [805, 410, 310, 175]
  expect sizes(settle(edit region)) == [820, 440, 340, 100] and region.round == 15

  var hasty = row([820, 440, none, none], growth_percent: 100)
  expect sizes(settle(edit hasty)) == [820, 440, 340, 100] and hasty.round == 2
}

test "a largest size that plays no part changes nothing" {
  var region = row([none, none, none, 200]), unlimited = row([none, none, none, none])
  for _ in 1..=15 {
    expect region.play_round() == unlimited.play_round() and region.report() == unlimited.report()
  }

  expect sizes(settle(edit region)) == [854, 426, 320, 100] and region.round == 15
}

test "when every town with trade is full, the other movers stay where they are" {
  var region = row([820, 410, 310, each(none, some(200))])
  region.play_round()
  expect play_for_sizes(edit region) == [805, 403, 302, 190]
  expect sizes(settle(edit region)) == [820, 410, 310, 160]
}

test "nobody moves if every settlement starts full" {
  var region = row([800, 400, 300, 200])
  expect sizes(settle(edit region)) == [800, 400, 300, 200]
    and region.round == 2
    and region.report().people_moved == 0
}

test "a settlement is over its room by even a fraction of a mover" {
  settlements = [
    Settlement { name: "Ash", size: 950, demand: 950 },
    Settlement { name: "Elm", size: 600, demand: 600 },
    Settlement { name: "Fir", size: 400, demand: 400, largest_size: 410 },
    Settlement { name: "Oak", size: 100, demand: 100 },
  ]
  roads = List.filled_by(3, at => Road {
    from: settlements[at].name,
    to: settlements[at + 1].name,
    cost: 3,
  })

  services = [Service { name: "baker", threshold: 250, range: 0 }]
  rules = Rules { mover_percent: 50, growth_percent: 100 }
  var region = Region.new(settlements, roads, services, rules)
  expect sizes(settle(edit region)) == [975, 615, 410, 50] and region.round == 2
}

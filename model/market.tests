import ./routes { Link }

// Two neighbors, whose customers mind the journey so little that only attraction counts.
fn pair() -> Travel {
  Travel.new(2, [Link { from: 0, to: 1, cost: 1 }], none, _ => 1.0)
}

fn bakers(threshold: Size) -> Market {
  Market.new(Service { name: "baker", threshold, patience: 3 }, [50, 50])
}

fn Market.play(edit self, first: F64, second: F64) -> Turnover {
  order: List<Size> = if first >= second { [0, 1] } else { [1, 0] }
  @play_round([50, 50], pair(), [first, second], order)
}

const quiet = Turnover { closed: [], opened: [] }

test "where there's trade for one shop, the larger center gets it" {
  var market = bakers(60)
  expect market.play(2.0, 3.0).opened == [Opening { center: 1, expected_trade: 100 }]
  expect market.trade == [0, 100]
  expect market.play(2.0, 3.0) == quiet
}

test "where there's trade for none, all of it is unserved" {
  var market = bakers(101)
  expect market.play(1.0, 1.0) == quiet
  expect market.spending.map(each => each.unserved) == [50, 50]
}

test "a shop closes after three short rounds, and not two" {
  var market = bakers(40)
  expect market.play(1.0, 1.0).opened.size == 2
  for _ in 0..3 {
    expect market.play(4.0, 1.0) == quiet and market.trade == [80, 20]
  }

  expect market.play(4.0, 1.0).closed == [1]
  expect market.trade == [100, 0] and market.short_rounds == [0, 0]
}

test "one good round starts the count again" {
  var market = bakers(40)
  _ = market.play(1.0, 1.0)
  for first in [4.0, 4.0, 1.5, 4.0, 4.0, 4.0] { expect market.play(first, 1.0) == quiet }
  expect market.play(4.0, 1.0).closed == [1]
}

test "of two failing shops, the one that closes saves the other" {
  var market = Market { ..bakers(60), is_open: [true, true] }
  for _ in 0..3 { expect market.play(1.0, 1.1) == quiet }
  expect market.short_rounds == [3, 3]
  expect market.play(1.0, 1.1) == Turnover { closed: [0], opened: [] }
  expect market.trade == [0, 100]
}

test "a shop that's spared keeps its count, and closes later if it's still short" {
  links = [Link { from: 0, to: 1, cost: 1 }, Link { from: 1, to: 2, cost: 1 }]
  roads = Travel.new(3, links, none, _ => 1.0)
  demand: List<Amount> = [100, 0, 0]
  var market = Market.new(Service { name: "baker", threshold: 40, patience: 1 }, demand)
  expect market.play_round(demand, roads, [1.0, 1.0, 0.1], [0, 1, 2]).opened.size == 2
  expect market.play_round(demand, roads, [4.0, 1.0, 0.1], [0, 1, 2]) == quiet
  expect market.short_rounds == [0, 1, 0]

  // The second shop expects half of the trade, but then a larger rival opens.
  expect market.play_round(demand, roads, [1.0, 1.0, 8.0], [2, 0, 1])
    == Turnover { closed: [], opened: [Opening { center: 2, expected_trade: 80 }] }
  expect market.short_rounds == [1, 2, 0]
  expect market.play_round(demand, roads, [1.0, 1.0, 8.0], [2, 0, 1]).closed == [1, 0]
}

test "openings, closings, visits and unserved units all use the round's own demand" {
  var market = Market.new(Service { name: "baker", threshold: 120, patience: 1 }, [50, 50])
  expect market.play_round([70, 50], pair(), [2.0, 1.0], [0, 1]).opened
    == [Opening { center: 0, expected_trade: 120 }]
  expect market.play_round([70, 49], pair(), [2.0, 1.0], [0, 1]) == quiet
  expect market.trade == [119, 0] and market.short_rounds == [1, 0]

  // Its round is up, so only the new demand can save it.
  var saved = copy market
  expect saved.play_round([70, 50], pair(), [2.0, 1.0], [0, 1]) == quiet
  expect market.play_round([70, 48], pair(), [2.0, 1.0], [0, 1]).closed == [0]
  expect market.spending.map(each => each.unserved) == [70, 48]
}

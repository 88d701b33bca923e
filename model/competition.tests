import ./shares { Visit }
import ./routes { Link }

// Four settlements in a row, one step apart. A trip of n steps divides a center's pull by n + 1.
fn row() -> Travel {
  links = List.filled_by(3, at => Link { from: at, to: at + 1, cost: 1 })
  Travel.new(4, links, none, cost => 1.0 / F64(cost + 1))
}

fn Competition.trade_of(self, center: Size) -> Int {
  visits = List.filled_by(4, origin => @spending(origin).visits).flat_map(each => each)
  visits.filter(visit => visit.center == center).sum(visit => visit.units)
}

const demand: List<Amount> = [60, 60, 60, 60]
const attraction: List<F64> = [1.0, 1.0, 1.0, 3.0]

test "customers weigh size against distance" {
  roads = row()
  conditions = Conditions { travel: roads, range: none, demand, attraction }
  rivals = Competition.new(conditions, [true, false, false, true])

  // From 1, the pulls are 1/2 and 3/3.
  expect rivals.spending(1).visits
    == [Visit { center: 0, units: 20 }, Visit { center: 3, units: 40 }]
}

test "customers out of range go unserved, as do those of a shop that has closed" {
  roads = row()
  conditions = Conditions { travel: roads, range: 1, demand, attraction }
  var rivals = Competition.new(conditions, [true, false, false, false])
  expect rivals.spending(1).unserved == 0 and rivals.spending(2).unserved == 60
  rivals.close(0)
  expect rivals.spending(1) == Spending { visits: [], unserved: 60 }
}

test "a shop opens at its threshold, and not a unit below" {
  roads = row()
  conditions = Conditions { travel: roads, range: 1, demand, attraction }
  var rivals = Competition.new(conditions, [false; 4])
  expect rivals.try_open(1, 181) is none and not rivals.is_open[1]
  expect rivals.try_open(1, 180) == 180 and rivals.is_open[1]
}

type Place = Int where 0 <= it < 4

test "a new shop gets exactly the trade that it expected" (
  wants: [u8; 4],
  sizes: [Place; 4],
  is_open: [Bool; 4],
  range: Place,
  center: Place,
  threshold: u8,
) {
  roads = row()
  demands = wants.map(units => Amount(units))
  attractions = sizes.map(size => F64(size + 1))
  conditions = Conditions {
    travel: roads,
    range: Size(range),
    demand: demands,
    attraction: attractions,
  }

  var rivals = Competition.new(conditions, is_open)
  rivals.close(center)

  var with_shop = is_open
  with_shop[center] = true
  trade = Competition.new(conditions, with_shop).trade_of(center)
  if rivals.try_open(center, threshold) is some(expected) {
    expect trade >= threshold and expected == trade and rivals.trade_of(center) == trade
  } else {
    expect trade < threshold and rivals.trade_of(center) == 0
  }
}

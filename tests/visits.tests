// How customers divide their visits, and who gets the odd unit in a tie.

import markettowns { Exponent, Region, Road, Rules, Service, Settlement }

// The units that Ash spends at home, in Elm and in Oak. Each of those is four times as large as the
// one before, and with the local cost of 1, four times as far.
fn visits_from_ash(size_exponent: Exponent, distance_exponent: Exponent) -> List<Size> {
  settlements = [
    Settlement { name: "Ash", size: 4, demand: 273 },
    Settlement { name: "Elm", size: 16, demand: 0 },
    Settlement { name: "Oak", size: 64, demand: 0 },
  ]
  roads = [Road { from: "Ash", to: "Elm", cost: 3 }, Road { from: "Elm", to: "Oak", cost: 12 }]
  services = [Service { name: "baker", threshold: 0 }]
  var region = Region.new(settlements, roads, services, Rules { size_exponent, distance_exponent })
  region.play_round()
  region.report().towns.reversed().map(town => town.shops[0].trade)
}

test visits_from_ash {
  0.0, 0.0  => [91, 91, 91]
  1.0, 1.0  => [91, 91, 91]
  1.0, 2.0  => [208, 52, 13]
  1.5, 1.0  => [39, 78, 156]
  1.0, 1.5  => [156, 78, 39]
  0.5, 0.0  => [39, 78, 156]
  0.0, 0.5  => [156, 78, 39]
  2.5, 0.5  => [1, 16, 256]
  10.0, 9.5 => [39, 78, 156]
  9.5, 10.0 => [156, 78, 39]
}

// The units that a farm spends at each center, given their sizes and the costs of its roads to
// them. The farm is the first center, so the first cost has to be 0.
fn visits(demand: Int, sizes: [Int], costs: [Int], rules: Rules = Rules {}) -> List<Size> {
  settlements = List.filled_by(sizes.size, at => {
    Settlement { name: "{at}", size: sizes[at], demand: if at == 0 { demand } else { 0 } }
  })

  roads = List.filled_by(sizes.size, at => Road { from: "0", to: "{at}", cost: costs[at] })
  var region = Region.new(settlements, roads, [Service { name: "baker", threshold: 0 }], rules)
  region.play_round()
  report = region.report()
  settlements.map(settlement => {
    report.town(settlement.name)?.shop("baker")?.trade else panic("bakers open everywhere")
  })
}

test "of a large, far center and a small, near one of equal pull, the earlier gets the odd unit" {
  // 4,900 / 7^2 and 400 / 2^2 are both 100.
  expect visits(50, [563, 4_900, 400], [0, 6, 1]) == [37, 7, 6]
  expect visits(50, [563, 400, 4_900], [0, 1, 6]) == [37, 7, 6]
}

test "of two centers that are each owed half a unit, the earlier gets it" {
  expect visits(10, [100, 300], [0, 0]) == [3, 7]
  expect visits(10, [300, 100], [0, 0]) == [8, 2]
}

test "small demands all round one way" {
  hamlets = List.filled_by(100, at => "H{at}")
  settlements = [
    Settlement { name: "Ash", size: 510, demand: 0 },
    Settlement { name: "Elm", size: 490, demand: 0 },
  ] + hamlets.map(name => Settlement { name, size: 1, demand: 1 })
  roads = hamlets.flat_map(from => ["Ash", "Elm"].map(to => Road { from, to, cost: 3 }))
  var region = Region.new(settlements, roads, [Service { name: "baker", threshold: 0, range: 3 }])
  region.play_round()

  report = region.report()
  expect ["Ash", "Elm"].map(name => report.town(name)?.shop("baker")?.trade) == [100, 0]
  expect report.town("Ash")?.catchment == hamlets
}

// Each unit goes to the center that's furthest below its exact share, or the earliest of those.
fn exact_visits(demand: Int, pulls: [Int]) -> List<Size> {
  var units = pulls.map(pull => Size(demand * pull / pulls.sum()))
  for _ in units.sum()..demand {
    owed = List.filled_by(pulls.size, at => demand * pulls[at] - units[at] * pulls.sum())
    units[owed.find_min_by(each => -each) else panic("there are centers")] += 1
  }

  units
}

type Pull = Int where 1 <= it <= 12
type Cost = Int where 0 <= it <= 7
type Unit = Int where 1 <= it <= 1_000
data Center { pull: Pull, cost: Cost }
type Rivals = List<Center> where 1 <= it.size <= 5

// The pairs of exponents that are tried.
table Law | size_exponent: F64 | distance_exponent: F64 {
  linear  | 1.0                | 1.0
  squared | 1.0                | 2.0
  cubed   | 1.0                | 3.0
  roots   | 0.5                | 0.5
}

// A size that gives a center its pull from that far away.
fn Law.size_for(self, center: Center) -> Int {
  distance = center.cost + 1
  match self {
    :linear => center.pull * distance
    :squared => center.pull * distance.pow(2)
    :cubed => center.pull * distance.pow(3)
    :roots => center.pull.pow(2) * distance
  }
}

// The map is built from whole pulls, so the right answer needs no floats.
test "shares are exact, ties and all, in any units of size and cost" (
  home_pull: Pull,
  rivals: Rivals,
  law: Law,
  size_unit: Unit,
  cost_unit: Unit,
) {
  centers = [Center { pull: home_pull, cost: 0 }] + rivals
  pulls = centers.map(center => Int(center.pull))
  sizes = centers.map(center => law.size_for(center) * size_unit)
  costs = centers.map(center => center.cost * cost_unit)
  rules = Rules {
    size_exponent: law.size_exponent,
    distance_exponent: law.distance_exponent,
    local_trip_cost: cost_unit,
  }

  // Remainders repeat after `pulls.sum()` units, so this meets every tie that the map can have.
  for offset in 0..pulls.sum() {
    for demand in [offset, 0xffff_ffff - offset] {
      expect visits(demand, sizes, costs, rules) == exact_visits(demand, pulls)
    }
  }
}

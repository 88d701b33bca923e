// Checks who gets the odd unit in a tie, against shares that are worked out in whole numbers.

import markettowns { Region, Road, Rules, Service, Settlement }

// The units that a farm spends at each center, given their sizes and the costs of its roads to
// them. The farm is the first center, so the first cost has to be 0.
fn visits(demand: Int, sizes: [Int], costs: [Int], rules: Rules = Rules {}) -> List<Size> {
  settlements = List.filled_by(sizes.size, at => {
    Settlement { name: "{at}", size: sizes[at], demand: if at == 0 { demand } else { 0 } }
  })

  roads = List.filled_by(sizes.size, at => Road { from: "0", to: "{at}", cost: costs[at] })
  var region = Region.new(settlements, roads, [Service { name: "baker", threshold: 0 }], rules)
  region.play_round()
  report = region.report()
  settlements.map(settlement => {
    report.town(settlement.name)?.shop("baker")?.trade else panic("bakers open everywhere")
  })
}

test "of a large, far center and a small, near one of equal pull, the earlier gets the odd unit" {
  // 4,900 / 7^2 and 400 / 2^2 are both 100.
  expect visits(50, [563, 4_900, 400], [0, 6, 1]) == [37, 7, 6]
  expect visits(50, [563, 400, 4_900], [0, 1, 6]) == [37, 7, 6]
}

test "of two centers that are each owed half a unit, the earlier gets it" {
  expect visits(10, [100, 300], [0, 0]) == [3, 7]
  expect visits(10, [300, 100], [0, 0]) == [8, 2]
}

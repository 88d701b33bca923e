import ./report { Custom, Shop, Shortage }
import /tests/towns { bakery, report_of, village }

test "any one difference is a shift" {
  ash = village("Ash")
  changed = each(
    Town { ..ash, size: 101 },
    Town { ..ash, rank: 3 },
    Town { ..ash, shops: [] },
    Town { ..ash, shops: [Shop { ..bakery, service: "draper" }] },
    Town { ..ash, unserved: [Shortage { service: "smith", units: 6 }] },
    Town { ..ash, unserved: [Shortage { service: "draper", units: 5 }] },
    Town { ..ash, market_town: "Yew" },
    Town { ..ash, market_town: none },
    Town { ..ash, catchment: [] },
    Town { ..ash, catchment: ["Yew"] },
  )

  (before, after) = each((ash, changed), (changed, ash))
  expect compare(report_of([before, village("Elm")]), report_of([village("Elm"), after])).shifts
    == [Shift { name: "Ash", without_road: before, with_road: after }]
}

test "a shop's trade alone isn't a shift" {
  busier = Shop { ..bakery, trade: 11, catchment: [Custom { from: "Elm", units: 11 }] }
  changed = Town { ..village("Ash"), shops: [busier] }
  expect compare(report_of([village("Ash")]), report_of([changed])).shifts.is_empty()
}

test "shifts run from the greatest gain to the greatest loss, and ties keep the new order" {
  before = [village("Ash", 900), village("Elm", 500), village("Oak", 100), village("Yew", 90)]
  after = [village("Ash", 600), village("Elm", 510), village("Yew", 200), village("Oak", 110)]
  shifts = compare(report_of(before), report_of(after)).shifts
  expect shifts.map(shift => "{shift.name} {shift.size_change()}")
    == ["Yew 110", "Elm 10", "Oak 10", "Ash -300"]
}

test "the people that a road moves are the sum of the gains, if there are movers" {
  (has_movers, expected) = each((true, 130), (false, 0))
  before = [village("Ash", 900), village("Elm", 500), village("Oak", 100)]
  after = [village("Ash", 770), village("Elm", 510), village("Oak", 220)]
  effect =
    compare(Report { ..report_of(before), has_movers }, Report { ..report_of(after), has_movers })
  expect effect.people_moved() == expected
}

test "a shift names what was gained and what was lost, and not what was kept" {
  before = Town {
    ..village("Ash"),
    shops: [bakery, Shop { ..bakery, service: "draper" }],
    catchment: ["Elm", "Fir", "Yew"],
  }

  after = Town {
    ..village("Ash", 1_200),
    rank: 1,
    tier: :town,
    shops: [bakery, Shop { ..bakery, service: "smith" }],
    unserved: [],
    market_town: none,
    catchment: ["Elm", "Oak"],
  }

  effect = compare(report_of([before]), report_of([after]))
  shift = effect.shifts[0]
  expect shift.services_gained() == ["smith"] and shift.services_lost() == ["draper"]
  expect shift.catchment_gained() == ["Oak"] and shift.catchment_lost() == ["Fir", "Yew"]
}

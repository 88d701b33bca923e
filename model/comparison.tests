import ./report { Custom, Shop, Shortage }

const baker = Shop { service: "baker", trade: 10, short_rounds: 0, catchment: [] }

fn village(name: Str, size: Size = 100) -> Town {
  Town {
    name,
    size,
    rank: 2,
    tier: :village,
    shops: [baker],
    unserved: [Shortage { service: "smith", units: 5 }],
    market_town: "Oak",
    catchment: ["Elm"],
  }
}

fn report_of(towns: [Town]) -> Report { Report { round: 9, is_settled: true, towns } }

test "any one difference is a shift" {
  ash = village("Ash")
  changed = each(
    Town { ..ash, size: 101 },
    Town { ..ash, rank: 3 },
    Town { ..ash, shops: [] },
    Town { ..ash, shops: [Shop { ..baker, service: "draper" }] },
    Town { ..ash, unserved: [Shortage { service: "smith", units: 6 }] },
    Town { ..ash, unserved: [Shortage { service: "draper", units: 5 }] },
    Town { ..ash, market_town: "Yew" },
    Town { ..ash, market_town: none },
    Town { ..ash, catchment: [] },
    Town { ..ash, catchment: ["Yew"] },
  )

  (before, after) = each((ash, changed), (changed, ash))
  expect compare(report_of([before, village("Elm")]), report_of([village("Elm"), after])).shifts
    == [Shift { name: "Ash", without_road: before, with_road: after }]
}

test "a shop's trade alone isn't a shift" {
  busier = Shop { ..baker, trade: 11, catchment: [Custom { from: "Elm", units: 11 }] }
  changed = Town { ..village("Ash"), shops: [busier] }
  expect compare(report_of([village("Ash")]), report_of([changed])).shifts.is_empty()
}

test "shifts run from the greatest gain to the greatest loss, and ties keep the new order" {
  before = [village("Ash", 900), village("Elm", 500), village("Oak", 100), village("Yew", 90)]
  after = [village("Ash", 600), village("Elm", 510), village("Yew", 200), village("Oak", 110)]
  shifts = compare(report_of(before), report_of(after)).shifts
  expect shifts.map(shift => "{shift.name} {shift.size_change()}")
    == ["Yew 110", "Elm 10", "Oak 10", "Ash -300"]
}

test "a shift names what was gained and what was lost, and not what was kept" {
  before = Town {
    ..village("Ash"),
    shops: [baker, Shop { ..baker, service: "draper" }],
    catchment: ["Elm", "Fir", "Yew"],
  }

  after = Town {
    ..village("Ash", 1_200),
    rank: 1,
    tier: :town,
    shops: [baker, Shop { ..baker, service: "smith" }],
    unserved: [],
    market_town: none,
    catchment: ["Elm", "Oak"],
  }

  effect = compare(report_of([before]), Report { round: 1, is_settled: false, towns: [after] })
  shift = effect.shifts[0]
  expect shift.services_gained() == ["smith"] and shift.services_lost() == ["draper"]
  expect shift.catchment_gained() == ["Oak"] and shift.catchment_lost() == ["Fir", "Yew"]
  expect "{effect}" == """
    Without the road, after 9 rounds (settled): 5 unserved a round
    With the road, after 1 round (still changing): 0 unserved a round
    Name  Size         Rank    Tier             Unserved  Services         Catchment
    Ash   100 -> 1200  2 -> 1  village -> town  5 -> 0    +smith, -draper  +Oak, -Fir, -Yew
    """
}

import ./report { Custom, Shop, Shortage }

const baker = Shop { service: "baker", trade: 10, short_rounds: 0, catchment: [] }

fn village(name: Str, size: Size = 100) -> Town {
  Town {
    name,
    size,
    rank: 2,
    tier: :village,
    shops: [baker],
    unserved: [Shortage { service: "smith", units: 5 }],
    market_town: "Oak",
    catchment: ["Elm"],
  }
}

fn report_of(towns: [Town]) -> Report { Report { round: 9, is_settled: true, towns } }

test "any one difference is a shift" {
  ash = village("Ash")
  changed = each(
    Town { ..ash, size: 101 },
    Town { ..ash, rank: 3 },
    Town { ..ash, shops: [] },
    Town { ..ash, shops: [Shop { ..baker, service: "draper" }] },
    Town { ..ash, unserved: [Shortage { service: "smith", units: 6 }] },
    Town { ..ash, unserved: [Shortage { service: "draper", units: 5 }] },
    Town { ..ash, market_town: "Yew" },
    Town { ..ash, market_town: none },
    Town { ..ash, catchment: [] },
    Town { ..ash, catchment: ["Yew"] },
  )

  (before, after) = each((ash, changed), (changed, ash))
  expect compare(report_of([before, village("Elm")]), report_of([village("Elm"), after])).shifts
    == [Shift { name: "Ash", without_road: before, with_road: after }]
}

test "a shop's trade alone isn't a shift" {
  busier = Shop { ..baker, trade: 11, catchment: [Custom { from: "Elm", units: 11 }] }
  changed = Town { ..village("Ash"), shops: [busier] }
  expect compare(report_of([village("Ash")]), report_of([changed])).shifts.is_empty()
}

test "shifts run from the greatest gain to the greatest loss, and ties keep the new order" {
  before = [village("Ash", 900), village("Elm", 500), village("Oak", 100), village("Yew", 90)]
  after = [village("Ash", 600), village("Elm", 510), village("Yew", 200), village("Oak", 110)]
  shifts = compare(report_of(before), report_of(after)).shifts
  expect shifts.map(shift => "{shift.name} {shift.size_change()}")
    == ["Yew 110", "Elm 10", "Oak 10", "Ash -300"]
}

test "the people that a road moves are the sum of the gains, if there are movers" {
  (has_movers, expected) = each((true, 130), (false, 0))
  before = [village("Ash", 900), village("Elm", 500), village("Oak", 100)]
  after = [village("Ash", 770), village("Elm", 510), village("Oak", 220)]
  effect =
    compare(Report { ..report_of(before), has_movers }, Report { ..report_of(after), has_movers })
  expect effect.people_moved() == expected
}

test "a shift names what was gained and what was lost, and not what was kept" {
  before = Town {
    ..village("Ash"),
    shops: [baker, Shop { ..baker, service: "draper" }],
    catchment: ["Elm", "Fir", "Yew"],
  }

  after = Town {
    ..village("Ash", 1_200),
    rank: 1,
    tier: :town,
    shops: [baker, Shop { ..baker, service: "smith" }],
    unserved: [],
    market_town: none,
    catchment: ["Elm", "Oak"],
  }

  effect = compare(report_of([before]), Report { round: 1, is_settled: false, towns: [after] })
  shift = effect.shifts[0]
  expect shift.services_gained() == ["smith"] and shift.services_lost() == ["draper"]
  expect shift.catchment_gained() == ["Oak"] and shift.catchment_lost() == ["Fir", "Yew"]
  expect "{effect}" == """
    Without the road, after 9 rounds (settled): 5 unserved a round
    With the road, after 1 round (still changing): 0 unserved a round
    Name  Size         Rank    Tier             Unserved  Services         Market town  Catchment
    Ash   100 -> 1200  2 -> 1  village -> town  5 -> 0    +smith, -draper  -Oak         +Oak, -Fir, -Yew
    """
}

type Few = Int where 0 <= it <= 2

// What can differ about a town, with few enough values that two towns often share one.
data Sketch {
  size: Few,
  rank: Few,
  has_shops: [Bool; 2],
  unserved: [Few; 2],
  market_town: Few?,
  is_in_catchment: [Bool; 2],
}

// Names that could be mistaken for having no name there.
const odd_names = ["none", "", "-"]

fn Sketch.town(self) -> Town {
  Town {
    ..village("Ash", @size),
    rank: @rank,
    shops: [0, 1].filter(at => @has_shops[at]).map(at => Shop { ..baker, service: odd_names[at] }),
    unserved: [0, 1]
      .filter(at => @unserved[at] > 0)
      .map(at => Shortage { service: odd_names[at], units: @unserved[at] }),
    market_town: @market_town.map(at => "{odd_names[at]}"),
    catchment: [0, 1].filter(at => @is_in_catchment[at]).map(at => "{odd_names[at]}"),
  }
}

// The table of a comparison that lists this one shift.
fn printed(before: Town, after: Town) -> Text {
  shift = Shift { name: before.name, without_road: before, with_road: after }
  "{Comparison { without_road: report_of([]), with_road: report_of([]), shifts: [shift] }}"
}

test "whatever makes a shift can be seen in its row" (sketch: Sketch, other: Sketch) {
  before = sketch.town()
  after = each(
    other,
    Sketch { ..sketch, size: other.size },
    Sketch { ..sketch, rank: other.rank },
    Sketch { ..sketch, has_shops: other.has_shops },
    Sketch { ..sketch, unserved: other.unserved },
    Sketch { ..sketch, market_town: other.market_town },
    Sketch { ..sketch, is_in_catchment: other.is_in_catchment },
  ).town()

  is_shift = not compare(report_of([before]), report_of([after])).shifts.is_empty()
  expect is_shift == (printed(before, after) != printed(before, before))
  expect is_shift == (printed(before, after) != printed(after, after))

  // The row also shows which way the change went.
  expect is_shift == (printed(before, after) != printed(after, before))
}

// The lines of a comparison in which Ash gains this catchment, beside one other shift.
fn lines_beside(shift: (Sketch, Sketch), catchment: [Text]) -> List<Text> {
  ash = Town { ..village("Ash"), catchment: [] }
  shifts: List<Shift> = [
    Shift { name: "Ash", without_road: ash, with_road: Town { ..ash, catchment } },
    Shift { name: "Elm", without_road: shift.0.town(), with_road: shift.1.town() },
  ]

  effect = Comparison { without_road: report_of([]), with_road: report_of([]), shifts }
  "{effect}".lines().map(line => "{line}")
}

test "a catchment takes up no room on any other line" (shift: (Sketch, Sketch), names: List<Text>) {
  expect lines_beside(shift, names).filter(line => not line.starts_with("Ash"))
    == lines_beside(shift, []).filter(line => not line.starts_with("Ash"))
}

test "no line ends in a space, even if a name does" (shift: (Sketch, Sketch), name: Text) {
  expect not lines_beside(shift, [name + each("", " ")]).any(line => line.ends_with(" "))
}

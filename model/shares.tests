fn choices_with(pulls: [F64]) -> List<Choice> {
  List.filled_by(pulls.size, center => Choice { center, pull: pulls[center] })
}

// The units that each choice gets, including the zeros.
fn units(demand: Size, pulls: [F64]) -> List<Int> {
  var result = List.filled(pulls.size, 0)
  for visit in divide(demand, choices_with(pulls)).visits { result[visit.center] = visit.units }
  result
}

test "demand is divided in proportion to pull" {
  expect units(100, [3.0, 1.0]) == [75, 25]
  expect units(10, [1.0, 2.0, 4.0]) == [1, 3, 6]
}

test "the odd unit in a tie goes to the earlier choice" {
  expect units(100, [1.0, 1.0, 1.0]) == [34, 33, 33]
}

test "a single unit goes to the strongest pull" {
  expect divide(1, choices_with([1.0, 1.5, 1.0])).visits == [Visit { center: 1, units: 1 }]
}

test "with nowhere to go, all of it is unserved" {
  expect divide(7, []) == Spending { visits: [], unserved: 7 }
}

test "pulls may be of any magnitude" {
  expect units(0xffff_ffff, [1e-200, 1e200]) == [0, 0xffff_ffff]
  expect units(9, [1e-200, 2e-200]) == [3, 6]
}

test "a share is within a unit of exact, and follows pull" (demand: u32, strengths: List<u16>) {
  pulls = strengths.map(strength => F64(strength) + 1.0)
  shares = units(demand, pulls)
  for at, pull in pulls {
    expect (F64(shares[at]) - F64(demand) * pull / pulls.sum()).abs() < 1.01
    for other, other_pull in pulls {
      if pull > other_pull { expect shares[at] >= shares[other] }
      if pull == other_pull { expect (shares[at] - shares[other]).abs() <= 1 }
    }
  }
}

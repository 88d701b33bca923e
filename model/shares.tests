fn choices_with(pulls: [F64]) -> List<Choice> {
  List.filled_by(pulls.size, center => Choice { center, pull: pulls[center] })
}

// The units that each choice gets, including the zeros.
fn units(demand: Amount, pulls: [F64]) -> List<Int> {
  var result = List.filled(pulls.size, 0)
  for visit in divide(demand, choices_with(pulls)).visits { result[visit.center] = visit.units }
  result
}

test "demand is divided in proportion to pull" {
  expect units(100, [3.0, 1.0]) == [75, 25]
  expect units(10, [1.0, 2.0, 4.0]) == [1, 3, 6]
}

test "the odd unit in a tie goes to the earlier choice" {
  expect units(100, [1.0, 1.0, 1.0]) == [34, 33, 33]
}

test "a tie among thousands of choices goes to the earlier too" {
  // The large choice is owed 1,500.5 units, and each small one half a unit.
  small = List.filled(3_001, each(0.1, 1.0 / 3.0))
  large = [small[0] * 3_001.0]
  expect units(3_001, large + small) == [1_501] + List.filled(1_500, 1) + List.filled(1_501, 0)
  expect units(3_001, small + large) == List.filled(1_501, 1) + List.filled(1_500, 0) + [1_500]
}

test "pulls that differ by one part in 2^46 aren't tied, however many there are" {
  weaker = List.filled(each(1, 4_000), F64(1 << 46))
  expect units(1, weaker + [F64((1 << 46) + 1)]).last() == 1
}

test "a single unit goes to the strongest pull" {
  expect divide(1, choices_with([1.0, 1.5, 1.0])).visits == [Visit { center: 1, units: 1 }]
}

test "with nowhere to go, all of it is unserved" {
  expect divide(7, []) == Spending { visits: [], unserved: 7 }
}

test "pulls may be of any magnitude" {
  expect units(0xffff_ffff, [1e-200, 1e200]) == [0, 0xffff_ffff]
  expect units(9, [1e-200, 2e-200]) == [3, 6]
}

test "a share is within a unit of exact, and follows pull" (demand: u32, strengths: List<u16>) {
  pulls = strengths.map(strength => F64(strength) + 1.0)
  shares = units(demand, pulls)
  for at, pull in pulls {
    expect (F64(shares[at]) - F64(demand) * pull / pulls.sum()).abs() < 1.01
    for other, other_pull in pulls {
      if pull > other_pull { expect shares[at] >= shares[other] }
      if pull == other_pull { expect (shares[at] - shares[other]).abs() <= 1 }
    }
  }
}

// The units that a newcomer gets if it wins every tie, and if it loses every tie.
fn newcomer_units(demand: Amount, rivals: [F64], pull: F64) -> [Int; 2] {
  [units(demand, [pull] + rivals)[0], units(demand, rivals + [pull])[rivals.size]]
}

test "the quick bound is never too low" (demand: u32, strengths: List<u8>, strength: u8) {
  scale = each(1.0, 1.0 / 3.0, 1e-150)
  rivals = strengths.map(each_one => (F64(each_one) + 1.0) * scale)
  pull = (F64(strength) + 1.0) * scale
  most = most_units(demand, choices_with(rivals), pull)
  expect newcomer_units(demand, rivals, pull).all(share => share <= most <= share + 2)
}

test "the quick bound allows for every small tie" {
  for demand in 0..25 {
    for code in 0..216 {
      pulls = [code % 6, code / 6 % 6, code / 36].map(digit => F64(digit + 1) / 7.0)
      most = most_units(demand, choices_with(pulls[1..]), pulls[0])
      expect newcomer_units(demand, pulls[1..], pulls[0]).all(share => share <= most)
    }
  }
}

test "the quick bound is exact away from ties" {
  expect most_units(10, choices_with([2.0, 4.0]), 1.0) == 1
  expect most_units(10, choices_with([1.0, 2.0]), 4.0) == 6
  expect most_units(10, choices_with([1e200]), 1e-200) == 0
}

test "the quick bound stays close with thousands of rivals and the largest demand" {
  demand = each(302_455_508, 0xffff_ffff)
  rivals = List.filled_by(4_334, at => [144.0, 72.0, 50.0, 102.0, 31.0][at % 5])
  most = most_units(demand, choices_with(rivals), 50.0)
  expect newcomer_units(demand, rivals, 50.0).all(share => share <= most <= share + 1)
}

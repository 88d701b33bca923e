// Divides one settlement's demand among the centers that it can choose from, in whole units.

part terms/shares

import math
import sorted
import ./inputs { Amount }

// A center that customers can go to. Only the ratios between pulls matter, and each is positive.
pub data Choice { center: Size, pull: F64 }

// The units of demand that go to one center.
pub data Visit { center: Size, units: Size }

// What became of one settlement's demand for one service. Centers that got nothing are left out.
pub data Spending { visits: List<Visit>, unserved: Size }

// Rounding in the floats moves two shares apart by less than this part of the largest share. So
// remainders that are any closer count as equal, or that rounding would decide ties.
const precision = 1.0 / F64(1 << 48)

// Each choice gets its exact share rounded down, and the units that are left go to those that lost
// the most by that, or to the earlier of two that lost the same.
pub fn divide(demand: Amount, choices: [Choice]) -> Spending {
  claim result.total() == demand
  claim result.unserved == if choices.is_empty() { demand } else { 0 }
  claim every visit in result.visits { choices.any(choice => choice.center == visit.center) }

  if choices.is_empty() { return Spending { visits: [], unserved: demand } }

  shares = split(demand, choices.map(choice => choice.pull))
  var visits = List<Visit>()
  for at, units in shares {
    invariant visits.sum(visit => visit.units) == shares[..at].sum()

    if units > 0 { visits.push(Visit { center: choices[at].center, units }) }
  }

  Spending { visits, unserved: 0 }
}

fn split(demand: Amount, pulls: [F64]) -> List<Int> {
  claim result.size == pulls.size and result.sum() == demand
  claim every units in result { units >= 0 }

  // A plain sum's error grows with the number of pulls, and would outgrow `precision`.
  units_per_pull = F64(demand) / math.exact_sum(pulls)
  var shares = pulls.map(pull => {
    (pull * units_per_pull).to_int(0, demand) else panic("every pull is positive and finite")
  })

  remainders = List.filled_by(pulls.size, at => pulls[at] * units_per_pull - F64(shares[at]))
  tolerance = (pulls.max() else panic("there's a choice")) * units_per_pull * precision
  for at in largest(demand - shares.sum(), remainders, tolerance) { shares[at] += 1 }
  shares
}

// The positions of the `count` largest remainders. Those within `tolerance` of the last one to make
// the cut are tied with it, and the earliest of them are taken.
fn largest(count: Size, remainders: [F64], tolerance: F64) -> List<Size> {
  claim result.size == count

  if count == 0 { return [] }

  var ranked = copy remainders
  sorted.select_nth(edit ranked, count - 1, (a, b) => a > b)
  cut = ranked[count - 1]

  var ahead = List<Size>(), tied = List<Size>()
  for at, remainder in remainders {
    lead = remainder - cut
    if lead > tolerance { ahead.push(at) } else if lead >= -tolerance { tied.push(at) }
  }

  ahead + tied[..count - ahead.size]
}

// The most units that `divide` could give a newcomer with this pull. It's nearly always exactly
// what it would give, and is far quicker to find, since nothing is sorted or allocated.
pub fn most_units(demand: Amount, rivals: [Choice], pull: F64) -> Int {
  var total_pull = pull
  for rival in rivals { total_pull += rival.pull }
  units_per_pull = F64(demand) / total_pull

  // This covers the remainders that `divide` counts as equal, and the rounding both there and here.
  margin = 2.0 * F64(demand) * F64(rivals.size + 2) * precision
  exact = pull * units_per_pull
  rounded_up = (exact + margin).floor() + 1.0

  // To round the newcomer up, `divide` has to round up every rival that needs less of a lift.
  lift = rounded_up - exact - margin
  var needed = rounded_up
  for rival in rivals { needed += (rival.pull * units_per_pull + lift).floor() }

  most = if needed > F64(demand) { rounded_up - 1.0 } else { rounded_up }
  most.to_int() else panic("every pull is positive and finite")
}

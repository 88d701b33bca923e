// Divides one settlement's demand among the centers that it can choose from, in whole units.

// A center that customers can go to. Only the ratios between pulls matter, and each is positive.
pub data Choice { center: Size, pull: F64 }

// The units of demand that go to one center.
pub data Visit { center: Size, units: Size }

// What became of one settlement's demand for one service. Centers that got nothing are left out.
pub data Spending { visits: List<Visit>, unserved: Size }

pub spec fn Spending.served(self) -> Int { @visits.sum(visit => visit.units) }
pub spec fn Spending.total(self) -> Int { @served() + @unserved }

pub spec fn units_to(visits: [Visit], center: Int) -> Int {
  visits.sum(visit => if visit.center == center { visit.units } else { 0 })
}

type Whole = Decimal(0)

// Pulls become whole weights, of which the largest is this. It's far above any demand, so rounding
// a weight changes a share by a small fraction of a unit.
const full_weight = 1 << 48

// Each choice gets its exact share rounded down, and the units that are left go to those that lost
// the most by that, or to the earlier of two that lost the same.
pub fn divide(demand: Size, choices: [Choice]) -> Spending {
  claim result.total() == demand
  claim result.unserved == if choices.is_empty() { demand } else { 0 }
  claim every visit in result.visits { choices.any(choice => choice.center == visit.center) }

  if choices.is_empty() { return Spending { visits: [], unserved: demand } }

  shares = split(demand, choices)
  var visits = List<Visit>()
  for at, share in shares {
    invariant visits.sum(visit => visit.units) == shares[..at].sum(each => each.units)

    if share.units > 0 {
      visits.push(Visit { center: choices[at].center, units: share.units })
    }
  }

  Spending { visits, unserved: 0 }
}

// Claims call `divide` through this, which a proof takes to be none if that would panic.
pub fn division(demand: Size, choices: [Choice]) -> Spending? { divide(demand, choices) }

fn split(demand: Size, choices: [Choice]) -> List<Whole> {
  claim result.size == choices.size and result.sum(share => share.units) == demand
  claim every share in result { share.units >= 0 }

  var strongest = 0.0
  for choice in choices { strongest = max(strongest, choice.pull) }
  weights = choices.map(choice => {
    (choice.pull / strongest * F64(full_weight)).round().to_int(0, full_weight)
      else panic("every pull is positive and finite")
  })

  Whole.units(demand).split_by_weights(weights) else panic("the strongest choice has a weight")
}

// The most units that `divide` could give a newcomer with this pull. It's nearly always exactly
// what it would give, and is far quicker to find, since nothing is sorted or allocated.
pub fn most_units(demand: Size, rivals: [Choice], pull: F64) -> Int {
  var total_pull = pull
  for rival in rivals { total_pull += rival.pull }
  units_per_pull = F64(demand) / total_pull

  // Twice as far as the rounding of weights can move two exact shares apart.
  margin = 2.0 * F64(demand) * F64(rivals.size + 2) / F64(full_weight)
  exact = pull * units_per_pull
  rounded_up = (exact + margin).floor() + 1.0

  // To round the newcomer up, `divide` has to round up every rival that needs less of a lift.
  lift = rounded_up - exact - margin
  var needed = rounded_up
  for rival in rivals { needed += (rival.pull * units_per_pull + lift).floor() }

  most = if needed > F64(demand) { rounded_up - 1.0 } else { rounded_up }
  most.to_int() else panic("every pull is positive and finite")
}

// Says what became of a settlement's demand.

part of shares

pub spec fn Spending.served(self) -> Int { @visits.sum(visit => visit.units) }
pub spec fn Spending.total(self) -> Int { @served() + @unserved }

pub spec fn units_to(visits: [Visit], center: Int) -> Int {
  visits.sum(visit => if visit.center == center { visit.units } else { 0 })
}

// Claims call `divide` through this, which a proof takes to be none if that would panic.
pub fn division(demand: Amount, choices: [Choice]) -> Spending? { divide(demand, choices) }

// Shows that the units spent at a center are the trade that the rules give it.

part of market

proof fn every_trade(conditions: Conditions, spending: [Spending], is_open: [Bool]) {
  require spending.size == conditions.demand.size
  require every origin, each in spending {
    identical(conditions.spending(origin, is_open), some(each))
  }

  claim every center in 0..spending.size {
    units_spent_at(spending, center) == conditions.trade(center, is_open)
  }
}

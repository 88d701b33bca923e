// Says what each settlement can choose from, and what trade that gives each center.

part of competition

// Whether customers from `origin` can get to `center` within the service's range.
pub spec fn Conditions.connects(self, origin: Int, center: Int) -> Bool {
  @travel.trip(origin, center, @range) is not none
}

// The open shops that customers from `origin` can reach, among the first `count` centers.
spec fn Conditions.choices(self, origin: Int, is_open: [Bool], count: Int) -> [Choice] {
  claim result.size <= max(count, 0)

  if count <= 0 or count > @demand.size { return [] }
  center = count - 1
  earlier = @choices(origin, is_open, center)
  trip = @travel.trip(origin, center, @range) else return earlier
  if is_open.get(center) != true { return earlier }
  earlier + [Choice { center, pull: @attraction[center] * trip.ease }]
}

// Where a settlement's demand goes if these shops are open.
pub spec fn Conditions.spending(self, origin: Int, is_open: [Bool]) -> Spending? {
  shares.division(try @demand.get(origin), @choices(origin, is_open, @demand.size))
}

spec fn Conditions.units(self, origin: Int, center: Int, is_open: [Bool]) -> Int {
  if @spending(origin, is_open) is some(spending) { units_to(spending.visits, center) } else { 0 }
}

// The trade that a center gets if these shops are open.
pub spec fn Conditions.trade(self, center: Int, is_open: [Bool]) -> Int {
  range_list(0, @demand.size).sum(origin => @units(origin, center, is_open))
}

// Customers only visit open shops that they can reach, and only go unserved if there are none.
pub spec fn Conditions.is_well_spent(
  self,
  origin: Int,
  spending: Spending,
  is_open: [Bool],
) -> Bool {
  (every visit in spending.visits {
    visit.center < is_open.size and is_open[visit.center] and @connects(origin, visit.center)
  })
    and (spending.unserved == 0
      or every center in 0..is_open.size { not (is_open[center] and @connects(origin, center)) })
}

spec fn Conditions.have_true_pulls(self, origin: Int, choices: [Choice]) -> Bool {
  every choice in choices { @is_pull(origin, choice) }
}

spec fn are_ordered_by_center(choices: [Choice]) -> Bool {
  every j in 0..choices.size {
    every i in 0..j { choices[i].center < choices[j].center }
  }
}

spec fn Conditions.is_pull(self, origin: Int, choice: Choice) -> Bool {
  choice.center < @attraction.size
    and @travel.trip(origin, choice.center, @range) is some(trip)
    and identical(choice.pull, @attraction[choice.center] * trip.ease)
}

spec fn offers(choices: [Choice], center: Int) -> Bool {
  any choice in choices { choice.center == center }
}

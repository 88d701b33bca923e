// How centers grow and shrink on their trade, when the rules have no movers.

import ./inputs { Percent, Rules, Settlement }
import ./market { TotalTrade }

// Every settlement's size after one round of growth. `trade` is its trade in the last round.
pub fn next_sizes(
  settlements: [Settlement],
  rules: Rules,
  sizes: [Size],
  trade: [TotalTrade],
) -> List<Size> {
  List.filled_by(sizes.size, at => {
    step_toward(sizes[at], target_size(settlements[at], trade[at], rules), rules.growth_percent)
  })
}

// The size that a center tends to if its trade stays the same. That's the size that the trade
// supports, or its largest size if that's smaller.
fn target_size(settlement: Settlement, trade: Size, rules: Rules) -> Size {
  supported = supported_size(settlement.size, trade, rules)
    else panic("check_map found that this size fits, even with all the trade on the map")
  min(supported, settlement.largest_size else supported)
}

// A starting size, plus the people that this trade supports. It's none if that's too large to
// count.
pub fn supported_size(starting_size: Size, trade: Size, rules: Rules) -> Size? {
  claim if result is some(size) {
    size == starting_size + trade * rules.people_per_100_trade / 100
  }

  people = try Size.of(try trade.mul_div(rules.people_per_100_trade, 100, :floor))
  Size.of(starting_size + people)
}

// Closes `percent` of the gap between a number of people and its goal. The step is rounded up, so
// that the goal is reached in the end.
pub fn step_toward(people: Size, goal: Size, percent: Percent) -> Size {
  claim min(people, goal) <= result <= max(people, goal)
  claim (result == people) == (goal == people)

  step = ((goal - people).abs() * percent).ceil_div(100)
  if goal > people { people + step } else { people - step }
}

// Says what rules a market's round has to meet, in its closings, openings and trade.

part of market

pub spec fn units_spent_at(spending: [Spending], center: Int) -> Int {
  spending.sum(each => units_to(each.visits, center))
}

// Whether one round with this market's demand leads from `before` to it, by the rules.
pub spec fn Market.follows(self, before: Market, travel: Travel, attraction: [F64]) -> Bool {
  if not identical(@service, before.service) or @demand.size != before.demand.size { return false }
  if travel.trips.size != @demand.size or attraction.size != @demand.size { return false }

  conditions = Conditions { travel, range: @service.range, demand: @demand, attraction }
  survivors = after_closings(before.is_open, @turnover.closed)
  @turnover.lists_changes(before.is_open, @is_open)
    and meet_closing_rule(
      @turnover.closed, before.is_open, before.short_rounds, @service, conditions,
    )
    and meet_opening_rule(@turnover.opened, survivors, @service, conditions)
    and @counts_short_rounds(before)
    and (every origin, spending in @spending {
      conditions.is_well_spent(origin, spending, @is_open)
    })
    and every center, trade in @trade { trade == conditions.trade(center, @is_open) }
}

// A short round adds one to a shop's count, and any other round starts it again.
spec fn Market.counts_short_rounds(self, before: Market) -> Bool {
  @short_rounds.size == before.short_rounds.size and every center, rounds in @short_rounds {
    is_short = @is_open[center] and @trade[center] < @service.threshold
    rounds == if is_short { before.short_rounds[center] + 1 } else { 0 }
  }
}

// Whether it lists just the shops that opened and those that closed.
pub spec fn Turnover.lists_changes(self, was_open: [Bool], is_open: [Bool]) -> Bool {
  was_open.size == is_open.size
    and (every opening in @opened { opening.center < is_open.size })
    and every center in 0..is_open.size {
      opens(@opened, center) == (is_open[center] and not was_open[center])
        and @closed.has(center) == (was_open[center] and not is_open[center])
    }
}

// The shops that are open once these have closed.
pub spec fn after_closings(is_open: [Bool], closed: [Size]) -> [Bool] {
  claim result.size == is_open.size
  claim every center in 0..is_open.size {
    result[center] == (is_open[center] and not closed.has(center))
  }

  range_list(0, is_open.size).map(center => is_open[center] and not closed.has(center))
}

// The shops that are open once these have opened.
pub spec fn after_openings(is_open: [Bool], opened: [Opening]) -> [Bool] {
  claim result.size == is_open.size
  claim every center in 0..is_open.size {
    result[center] == (is_open[center] or opens(opened, center))
  }

  range_list(0, is_open.size).map(center => is_open[center] or opens(opened, center))
}

pub spec fn opens(opened: [Opening], center: Int) -> Bool {
  any opening in opened { opening.center == center }
}

// Each of these shops was open, and closes once. It had fallen short for the stated number of
// rounds, and would again beside the shops that were still open when it decided.
pub spec fn meet_closing_rule(
  closed: [Size],
  was_open: [Bool],
  short_rounds: [Size],
  service: Service,
  conditions: Conditions,
) -> Bool {
  every at, center in closed {
    center < was_open.size
      and center < short_rounds.size
      and was_open[center]
      and not closed[..at].has(center)
      and short_rounds[center] >= service.patience
      and conditions.trade(center, after_closings(was_open, closed[..at])) < service.threshold
  }
}

// Each of these shops opens once. Its figure is the trade that it would get beside the survivors
// and the shops that opened before it, and that meets the threshold.
pub spec fn meet_opening_rule(
  opened: [Opening],
  survivors: [Bool],
  service: Service,
  conditions: Conditions,
) -> Bool {
  every at, opening in opened {
    not opens(opened[..at], opening.center)
      and opening.expected_trade
        == conditions.trade(opening.center, after_openings(survivors, opened[..at + 1]))
      and opening.expected_trade >= service.threshold
  }
}

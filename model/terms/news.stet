// Says what it means for a round's events to be true.

part of news

spec fn is_about(event: Event, settlement: Settlement, service: Service) -> Bool {
  event.settlement == settlement.name and event.service == service.name
}

// Whether this market's latest round did what the event says, and the rules allowed it.
pub spec fn is_true_of(
  event: Event,
  market: Market,
  before: Market,
  settlements: [Settlement],
) -> Bool {
  any center, settlement in settlements {
    is_about(event, settlement, market.service)
      and is_change_at(center, event.change, market, before)
  }
}

spec fn is_change_at(center: Int, change: Change, market: Market, before: Market) -> Bool {
  was_open = before.is_open.get(center) else return false
  if market.is_open.get(center) != (not was_open) { return false }

  match change {
    :closed => was_open and before.short_rounds[center] >= market.service.patience
    :opened(trade) => not was_open
      and trade >= market.service.threshold
      and any opening in market.turnover.opened {
        opening.center == center and opening.expected_trade == trade
      }
  }
}

// Whether there's an event for each of this market's shops that opened or closed.
pub spec fn tells_changes(
  events: [Event],
  market: Market,
  before: Market,
  settlements: [Settlement],
) -> Bool {
  every center, settlement in settlements {
    market.is_open.get(center) == before.is_open.get(center)
      or any event in events { is_about(event, settlement, market.service) }
  }
}

pub spec fn are_about_different_shops(events: [Event]) -> Bool {
  every j in 0..events.size {
    every i in 0..j {
      events[i].settlement != events[j].settlement or events[i].service != events[j].service
    }
  }
}

// The closings come first, and both keep their order.
pub spec fn are_events_of(
  events: [Event],
  turnover: Turnover,
  round: Size,
  service: Service,
  settlements: [Settlement],
) -> Bool {
  events.size == turnover.closed.size + turnover.opened.size and every at, event in events {
    (center, change) = change_at(turnover, at)
    center < settlements.size
      and is_about(event, settlements[center], service)
      and event.change == change
      and event.round == round
  }
}

spec fn change_at(turnover: Turnover, at: Int) -> (Size, Change) {
  require 0 <= at < turnover.closed.size + turnover.opened.size

  if at < turnover.closed.size { return (turnover.closed[at], :closed) }
  opening = turnover.opened[at - turnover.closed.size]
  (opening.center, :opened(opening.expected_trade))
}

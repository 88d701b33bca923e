// Shows that a round's events tell just what happened.

part of news

pub proof fn events_are_true(
  events: [Event],
  market: Market,
  before: Market,
  land: Land,
  attraction: [F64],
  round: Size,
) {
  require before.demand.size == land.settlements.size,
    market.follows(before, land.travel, attraction)
  require are_events_of(events, market.turnover, round, market.service, land.settlements)
  claim every event in events { is_true_of(event, market, before, land.settlements) }
  claim tells_changes(events, market, before, land.settlements)
  claim are_about_different_shops(events)

  turnover = market.turnover
  prove every at, center in turnover.closed {
    is_about(events[at], land.settlements[center], market.service)
  }

  prove every at, opening in turnover.opened {
    is_about(events[turnover.closed.size + at], land.settlements[opening.center], market.service)
  }
}

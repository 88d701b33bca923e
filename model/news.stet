// Tells a round's openings and closings by name.

part proofs/news, terms/news

import ./inputs { Service, Settlement }
import ./land { Land }
import ./market { Market, Turnover }

// A service opened or closed in a settlement.
pub data Event { round: Size, settlement: Text, service: Text, change: Change }

// An opening holds the trade that the shop expected.
pub type Change = opened(Size) | closed

Event is Shown {
  fn text(self) -> Text {
    what = match @change {
      :opened(expected_trade) => "opens, expecting {expected_trade}"
      :closed => "closes"
    }

    "round {@round}: {@settlement}'s {@service} {what}"
  }
}

pub fn events_in(
  turnover: Turnover,
  round: Size,
  service: Service,
  settlements: [Settlement],
) -> List<Event> {
  claim are_events_of(result, turnover, round, service, settlements)

  changes = turnover.closed.map(center => (center, Change.closed))
    + turnover.opened.map(opening => (opening.center, Change.opened(opening.expected_trade)))
  changes.map(((center, change)) => {
    Event { round, settlement: settlements[center].name, service: service.name, change }
  })
}

// One service across the whole map: where it's open, how it traded, and when it opens and closes.

part proofs/market, terms/market

import ./competition { Competition, Conditions }
import ./inputs { Amount, Service }
import ./shares { Spending, units_to }
import ./travel { Travel }

pub data Opening { center: Size, expected_trade: Size }

// What changed in one round.
pub data Turnover { closed: List<Size>, opened: List<Opening> }

// Every list has an item for each settlement, and describes the latest round.
pub type Market {
  pub readonly service: Service,
  pub readonly demand: List<Amount>,
  pub readonly spending: List<Spending>,
  pub readonly is_open: List<Bool>,
  pub readonly trade: List<Size>,

  // The rounds in a row, up to the latest, in which the shop there fell short.
  pub readonly short_rounds: List<Size>,
  pub readonly turnover: ProofOnly<Turnover> = proof_only(Turnover { closed: [], opened: [] }),
}
  claim @spending.size == @demand.size and @is_open.size == @demand.size
  claim @trade.size == @demand.size and @short_rounds.size == @demand.size
  // Each unit of a settlement's demand goes to one center, or is recorded as unserved.
  claim every origin, spending in @spending { spending.total() == @demand[origin] }
  // A center's trade is the units that went to it.
  claim every center, trade in @trade { trade == units_spent_at(@spending, center) }
  // So the totals agree too.
  claim @trade.sum() + @spending.sum(each => each.unserved) == @demand.sum()
  // Only open shops are visited.
  claim every spending in @spending {
    every visit in spending.visits { @is_open.get(visit.center) == true }
  }

// A market with no shops yet.
pub fn Market.new(take service: Service, take demand: List<Amount>) -> Market {
  claim identical(result.service, old service) and result.demand == old demand
  claim every is_open in result.is_open { not is_open }
  claim every rounds in result.short_rounds { rounds == 0 }

  count = demand.size
  spending = demand.map(units => Spending { visits: [], unserved: units })
  Market {
    service,
    demand,
    spending,
    is_open: List.filled(count, false),
    trade: List.filled(count, Size(0)),
    short_rounds: List.filled(count, Size(0)),
  }
}

// A center's trade in all services together. Unlike its trade in one, this may not fit in a Size,
// since movers can take the map's demand above the total that was given.
pub type TotalTrade = Int where it >= 0

pub fn total_trade(markets: [Market], center: Size) -> TotalTrade {
  markets.sum(market => Int(market.trade[center]))
}

// Closes shops, opens others, and then sends every customer out, all with this round's `demand`.
// `largest_first` lists all the centers, and sets the order in which they decide.
pub fn Market.play_round(
  edit self,
  demand: [Amount],
  travel: Travel,
  attraction: [F64],
  largest_first: [Size],
) -> Turnover {
  require demand.size == @demand.size
  require travel.trips.size == @demand.size, attraction.size == @demand.size

  claim @demand == demand and @follows(old self, travel, attraction) and result == @turnover

  // The last shop to open gets just what it expected.
  claim if result.opened.last() is some(last) { @trade[last.center] == last.expected_trade }

  @demand = demand
  conditions = Conditions { travel, range: @service.range, demand: @demand, attraction }
  var rivals = Competition.new(conditions, @is_open)
  closed = close_shops(edit rivals, @service, @short_rounds, largest_first)
  opened = open_shops(edit rivals, @service, @is_open, largest_first)

  spending = spending_of(rivals)
  trade = trade_from(spending)
  proof every_trade(conditions, spending, rivals.is_open)
  is_open = copy rivals.is_open
  short_rounds = List.filled_by(trade.size, center => {
    is_short = is_open[center] and trade[center] < @service.threshold
    if is_short { Size(@short_rounds[center] + 1) } else { Size(0) }
  })

  @spending = spending
  @trade = trade
  @is_open = is_open
  @short_rounds = short_rounds
  turnover = Turnover { closed, opened }
  @turnover = proof_only(turnover)
  turnover
}

// The smallest centers give up first, and each shop that closes may save a rival. If they all
// closed together, two shops that had trade enough for one would leave none.
fn close_shops(
  edit rivals: Competition,
  service: Service,
  short_rounds: [Size],
  largest_first: [Size],
) -> List<Size> {
  require short_rounds.size == rivals.is_open.size

  claim identical(rivals.conditions, old rivals.conditions)
  claim rivals.is_open == after_closings(old rivals.is_open, result)
  claim meet_closing_rule(result, old rivals.is_open, short_rounds, service, rivals.conditions)

  var closed = List<Size>()
  for center in reverse largest_first {
    if not rivals.is_open[center] or short_rounds[center] < service.patience { continue }
    rivals.close(center)
    if rivals.try_open(center, service.threshold) is none { closed.push(center) }
  }

  closed
}

// Each center decides in turn, knowing of those that opened before it. A shop that has just closed
// waits for the next round.
fn open_shops(
  edit rivals: Competition,
  service: Service,
  was_open: [Bool],
  largest_first: [Size],
) -> List<Opening> {
  claim identical(rivals.conditions, old rivals.conditions)
  claim rivals.is_open == after_openings(old rivals.is_open, result)
  claim meet_opening_rule(result, old rivals.is_open, service, rivals.conditions)
  claim every opening in result { was_open.get(opening.center) == false }

  var opened = List<Opening>()
  for center in largest_first {
    invariant rivals.is_open == after_openings(old rivals.is_open, opened)
    invariant meet_opening_rule(opened, old rivals.is_open, service, rivals.conditions)

    // Most centers have no chance in most rounds, and the bound finds that out far sooner.
    if was_open[center] or rivals.most_trade(center) < service.threshold { continue }
    if rivals.try_open(center, service.threshold) is some(expected_trade) {
      opened.push(Opening { center, expected_trade })
    }
  }

  opened
}

fn spending_of(rivals: Competition) -> List<Spending> {
  claim result.size == rivals.is_open.size
  claim every origin, spending in result {
    spending.total() == rivals.conditions.demand[origin]
      and rivals.conditions.is_well_spent(origin, spending, rivals.is_open)
      and identical(rivals.conditions.spending(origin, rivals.is_open), some(spending))
  }

  List.filled_by(rivals.is_open.size, origin => rivals.spending(origin))
}

fn trade_from(spending: [Spending]) -> List<Size> {
  claim result.size == spending.size
  claim result.sum() + spending.sum(each => each.unserved) == spending.sum(each => each.total())
  claim every center, trade in result { trade == units_spent_at(spending, center) }

  var trade = List.filled(spending.size, Size(0))
  for origin, each in spending {
    invariant trade.sum() == spending[..origin].sum(done => done.served())
    invariant every center, units in trade { units == units_spent_at(spending[..origin], center) }

    for at, visit in each.visits {
      invariant trade.sum()
        == spending[..origin].sum(done => done.served()) + each.visits[..at].sum(done => done.units)
      invariant every center, units in trade {
        units == units_spent_at(spending[..origin], center) + units_to(each.visits[..at], center)
      }

      trade[visit.center] += visit.units
    }
  }

  trade
}
